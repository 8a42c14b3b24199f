// Finds what habits could have made a word from. Every spelling goes through this at every
// decision, and a notebook can bring thousands of habits, so they're looked up by what's seen.
import unicode
import ./confusion { Confusion }
import ./habits { Habit }

// `meanings` has what each seen part may stand for, and `widest` is the size of the longest part.
pub type HabitIndex { meanings: Map<Text, List<Text>>, widest: Size }

pub fn HabitIndex.new(habits: [Habit]) -> HabitIndex {
  var index = HabitIndex { meanings: Map(), widest: 0 }
  for habit in habits {
    Confusion { seen, meant } = habit.confusion
    index.meanings.get_or_insert(seen, []).push(meant)
    index.widest = max(index.widest, seen.size)
  }

  index
}

// Where a habit is put right. `apart` is as for `Habit.repairs_of`. `anywhere` adds the places
// where two overlap, as for "ii" in "iii", and wherever a letter may be missing.
pub type Places = apart | anywhere

// Returns the wanted ones of the words that come of putting a habit right in one place, or in all.
pub fn HabitIndex.repairs_of(
  self,
  word: Str,
  places: Places,
  is_wanted: fn(Str) -> Bool,
) -> List<Text> {
  var found = List<Text>(), repair = Text()
  cuts = unicode.char_indices(word).map(((at, _)) => at) + [word.size]
  for first, start in cuts {
    for end in cuts[first..] {
      if end - start > @widest { break }

      (before, seen, after) = (word[..start], word[start..end], word[end..])
      meanings = @meanings.get(seen) else continue
      rank = rank_of_last(word[..end], seen)
      if rank is none and places is :apart { continue }

      for meant in meanings {
        repair.clear()
        for part in [before, meant, after] { repair.add(part) }
        if is_wanted(repair) { found.push(repair) }
        if rank == 2 {
          everywhere = word.replace(seen, meant)
          if is_wanted(everywhere) { found.push(everywhere) }
        }
      }
    }
  }

  found
}

// Counts from the left to the `part` that ends this text. Returns none if that overlaps the one
// before it, or is empty.
fn rank_of_last(text: Str, part: Str) -> Int? {
  if part.is_empty() { return none }

  var rest = text, rank = 0
  while not rest.is_empty() { (rest, rank) = (try rest.cut_text(part).1, rank + 1) }
  rank
}
