// A scanner's mistakes, and how to find them by comparing a word with its correction.
import unicode

// The scanner wrote `seen` where the page had `meant`. Either may be empty.
pub data Confusion { seen: Text, meant: Text }

// What most scanners mix up, in lower case. Each group is what's seen, and what it may stand for.
const look_alike_groups = """
  rn:m in:m ni:m nn:m iii:m m:rn,in ri:n ii:u,n,h li:h,b cl:d d:cl vv:w
  b:h,8 h:b c:e,o e:c,o o:c,e,0 n:u u:n i:l,1 l:i,t,1 t:l,f f:t,s v:y y:v s:5 z:2
  1:l,i 0:o 5:s 8:b |:l,i !:l,i ſ:s ﬁ:fi ﬂ:fl ﬀ:ff
  """

pub const look_alikes: List<Confusion> = look_alike_groups.words().list().flat_map(group => {
  (seen, meanings) = group.cut(':')
  (meanings else panic("a group has a colon")).split(',').map(meant => Confusion { seen, meant })
})

// Comparing two texts takes time in proportion to both lengths. No real word is longer than this.
pub const max_compared_chars = 48

// The ways that a few characters can be misread as a few others. The costs make "rn" for "m" one
// mistake, and not a wrong letter beside an extra one.
table Shape     | seen: Size | meant: Size | cost: Int {
  one_for_one   | 1          | 1           | 10
  extra         | 1          | 0           | 10
  missing       | 0          | 1           | 10
  two_for_one   | 2          | 1           | 14
  one_for_two   | 1          | 2           | 14
  three_for_one | 3          | 1           | 21
  one_for_three | 1          | 3           | 21
}

// This settles ties, so that "rnc" for "me" is rn → m and c → e, and not r → m and nc → e.
const look_alike_discount = 5

// Returns the mistakes that turn `meant` into `seen`, once for each place that they were made.
// Returns none of them for a different word altogether, which says nothing about the scanner.
pub fn confusions_between(seen: Str, meant: Str) -> List<Confusion> {
  mistakes_in(align(seen, meant))
}

// The same for a compound, whose halves are given without its hyphen. No mistake takes in a part of
// both of the meant halves, though the scanned ones may have been parted in the wrong place.
pub fn confusions_between_halves(seen: (Text, Text), meant: (Text, Text)) -> List<Confusion> {
  steps = align(seen.0 + seen.1, meant.0 + meant.1)
  var passed = 0
  for step in steps {
    if passed < meant.0.size { passed += step.meant.size }
  }

  if passed == meant.0.size { return mistakes_in(steps) }
  mistakes_in(align(seen.0, meant.0) + align(seen.1, meant.1))
}

fn mistakes_in(steps: [Confusion]) -> List<Confusion> {
  meant_chars = steps.sum(step => step.meant.char_count())
  longest = max(steps.sum(step => step.seen.char_count()), meant_chars)
  if meant_chars == 0 or longest > max_compared_chars { return [] }

  mistakes = steps.filter(step => step.seen != step.meant)
  unchanged = steps.size - mistakes.size
  if mistakes.size > 1 and make_another_word(mistakes, unchanged, longest) { [] } else { mistakes }
}

// Whether the mistakes that are no look-alikes outweigh the rest of the word. Each goes by its
// longer side, so it doesn't matter which word was scanned.
fn make_another_word(mistakes: [Confusion], unchanged: Int, longest: Size) -> Bool {
  widths = mistakes
    .filter(step => not look_alikes.has(step))
    .map(step => max(step.seen.char_count(), step.meant.char_count()))
  if widths.size * 2 > longest { return true }

  // Two letters for one weigh no more than one for one, so "lciclc" is still "kick". A light change
  // needs no letter to stay, if look-alikes make up half of the word, as in "0r" for "of".
  weight = widths.sum(width => max(width - 1, 1))
  weight > unchanged and (weight > 2 or widths.sum() * 2 > longest)
}

// Cuts both texts into steps that match up, in order. Where they agree, a step's sides are equal.
pub fn align(seen: Str, meant: Str) -> List<Confusion> {
  (left, right) = (seen.char_list(), meant.char_list())
  shortest = min(left.size, right.size)
  var before = 0, after = 0
  while before < shortest and left[before] == right[before] { before += 1 }
  while before + after < shortest and left[left.size - 1 - after] == right[right.size - 1 - after] {
    after += 1
  }

  unchanged_start = left[..before].map(char => step_of([char], [char]))
  unchanged_end = left[left.size - after..].map(char => step_of([char], [char]))
  unchanged_start
    + cheapest_steps(left[before..left.size - after], right[before..right.size - after])
    + unchanged_end
}

// The same, but letters match up whatever their capitals. The steps still have those.
pub fn align_any_case(seen: Str, meant: Str) -> List<Confusion> {
  (seen_chars, meant_chars) = (seen.char_list(), meant.char_list())
  var left = seen_chars[..], right = meant_chars[..], steps = List<Confusion>()
  for step in align(unicode.lower_simple(seen), unicode.lower_simple(meant)) {
    (from_left, from_right) = (step.seen.char_count(), step.meant.char_count())
    steps.push(step_of(left[..from_left], right[..from_right]))
    (left, right) = (left[from_left..], right[from_right..])
  }

  steps
}

fn step_of(seen: [Char], meant: [Char]) -> Confusion {
  Confusion {
    seen: seen.map(char => "{char}").join(""),
    meant: meant.map(char => "{char}").join(""),
  }
}

fn cheapest_steps(seen: [Char], meant: [Char]) -> List<Confusion> {
  if max(seen.size, meant.size) > max_compared_chars { return [step_of(seen, meant)] }

  // best[i][j] is the cost of matching seen[..i] with meant[..j], and the last step's shape.
  var best = List.filled(seen.size + 1, List.filled(meant.size + 1, (0, Shape.one_for_one)))
  for i in 0..=seen.size {
    for j in 0..=meant.size {
      choices = Shape.all.filter(shape => shape.seen <= i and shape.meant <= j).map(shape => {
        step = step_of(seen[i - shape.seen..i], meant[j - shape.meant..j])
        (best[i - shape.seen][j - shape.meant].0 + step_cost(step, shape), shape)
      })

      if choices.min_by(choice => choice.0) is some(cheapest) { best[i][j] = cheapest }
    }
  }

  var steps = List<Confusion>(), i = seen.size, j = meant.size
  while i > 0 or j > 0 {
    shape = best[i][j].1
    steps.push(step_of(seen[i - shape.seen..i], meant[j - shape.meant..j]))
    (i, j) = (i - shape.seen, j - shape.meant)
  }

  steps.reversed()
}

fn step_cost(step: Confusion, shape: Shape) -> Int {
  if step.seen == step.meant { return 0 }
  if look_alikes.has(step) { shape.cost - look_alike_discount } else { shape.cost }
}
