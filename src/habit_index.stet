// Finds what habits could have made a word from. Every spelling goes through this at every
// decision, and a notebook can bring thousands of habits, so they're looked up by what's seen.
import unicode
import ./confusion { Confusion }
import ./habits { Habit }
import ./sieve { weight_of }

// `meanings` has what each seen part may stand for, with its weight, and `widest` is the size of
// the longest part.
pub type HabitIndex { meanings: Map<Text, List<(Text, u64)>>, widest: Size }

pub fn HabitIndex.new(habits: [Habit]) -> HabitIndex {
  var index = HabitIndex { meanings: Map(), widest: 0 }
  for habit in habits {
    Confusion { seen, meant } = habit.confusion
    index.meanings.get_or_insert(seen, []).push((meant, weight_of(meant)))
    index.widest = max(index.widest, seen.size)
  }

  index
}

// Where a habit is put right. `apart` is as for `Habit.repairs_of`. `anywhere` adds the places
// where two overlap, as for "ii" in "iii", and wherever a letter may be missing.
pub type Places = apart | anywhere

// Returns the wanted ones of the words that come of putting a habit right in one place, or in all.
// `may_be_wanted` is asked first, with just the word's weight.
pub fn HabitIndex.repairs_of(
  self,
  word: Str,
  places: Places,
  may_be_wanted: fn(u64) -> Bool,
  is_wanted: fn(Str) -> Bool,
) -> List<Text> {
  var found = List<Text>()
  weight = weight_of(word)
  cuts = unicode.char_indices(word).map(((at, _)) => at) + [word.size]
  for first, start in cuts {
    for end in cuts[first..] {
      if end - start > @widest { break }

      (before, seen, after) = (word[..start], word[start..end], word[end..])
      meanings = @meanings.get(seen) else continue
      rank = rank_of_last(word[..end], seen)
      if rank is none and places is :apart { continue }

      seen_weight = weight_of(seen)
      times = if rank == 2 { u64(word.count(seen)) } else { 0 }
      for (meant, meant_weight) in meanings {
        change = meant_weight -% seen_weight
        if may_be_wanted(weight +% change) {
          repair = "{before}{meant}{after}"
          if is_wanted(repair) { found.push(repair) }
        }

        // The repair of every place is tried once, at the second.
        if rank == 2 and may_be_wanted(weight +% change *% times) {
          repair = word.replace(seen, meant)
          if is_wanted(repair) { found.push(repair) }
        }
      }
    }
  }

  found
}

// Counts from the left to the `part` that ends this text. Returns none if that overlaps the one
// before it, or is empty.
fn rank_of_last(text: Str, part: Str) -> Int? {
  if part.is_empty() { return none }

  var rest = text, rank = 0
  while not rest.is_empty() { (rest, rank) = (try rest.cut_text(part).1, rank + 1) }
  rank
}
