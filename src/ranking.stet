// Puts suggestions in order, and keeps the best.
import unicode
import ./lessons { Correction }

pub const max_suggestions = 5

// `times_chosen` is how often the reader has already made this very fix here, and `times_brought`
// how often in other texts. A lower score is better.
// `key` is what was compared with the scanned word to get that score, and an earlier fix has none.
pub data Suggestion {
  text: Correction,
  times_chosen: Size = 0,
  times_brought: Size = 0,
  score: Int,
  key: Text? = none,
}

pub spec fn outranks(one: Suggestion, other: Suggestion) -> Bool {
  if one.times_chosen != other.times_chosen { return one.times_chosen > other.times_chosen }
  if one.times_brought != other.times_brought { return one.times_brought > other.times_brought }
  one.score < other.score
}

// Whether the list has this suggestion's text ahead of all that it outranks. It may only be left
// out of a list that's full.
pub spec fn gives_its_due(list: [Suggestion], due: Suggestion) -> Bool {
  (list.size == max_suggestions or any each in list { each.text == due.text })
    and every at, each in list {
      if outranks(due, each) {
        any earlier in 0..at { list[earlier].text == due.text }
      }
    }
}

// Whether nothing but the reader's own choices come before this text, or crowd it out.
pub spec fn puts_first(list: [Suggestion], text: [u8]) -> Bool {
  (list.size == max_suggestions or any each in list { each.text == text })
    and every at, each in list {
      each.times_chosen > 0 or any earlier in 0..at { list[earlier].text == text }
    }
}

// Returns the best of these, the best first. No text is there twice, and `scanned` isn't there.
pub fn best_of(found: [Suggestion], scanned: Str) -> List<Suggestion> {
  claim every each in found { each.text == scanned or gives_its_due(result, each) }
  claim every each in result { found.has(each) and each.text != scanned }
  claim result.size <= max_suggestions
  claim every at, each in result {
    every earlier in 0..at { result[earlier].text != each.text }
  }

  // A capital doesn't win a tie, since it may only have come from a heading.
  ranked = found.sorted_by(
    each => (
      -each.times_chosen,
      -each.times_brought,
      each.score,
      unicode.lower(each.text),
      each.text[..],
    )
  )

  var best = List<Suggestion>()
  for done, next in ranked {
    invariant best.size <= max_suggestions
    invariant every each in best { ranked[..done].has(each) and each.text != scanned }
    invariant every each in ranked[..done] { each.text == scanned or gives_its_due(best, each) }

    if best.size < max_suggestions
        and next.text != scanned
        and not best.any(each => each.text == next.text) {
      best.push(next)
    }
  }

  best
}

test "a text keeps its best rank, and ties go by the alphabet" {
  found = [("tbe", 0), ("to", 9), ("she", 9), ("the", 20), ("the", 1)].map(
    ((text, score)) => Suggestion { text, score }
  )
  expect best_of(found, "tbe").map(each => each.text) == ["the", "she", "to"]
}
