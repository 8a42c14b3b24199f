// Puts suggestions in order, and keeps the best.
import unicode
import ./lessons { Correction }

pub const max_suggestions = 5

// How a suggestion ranks behind the reader's own choices. A decade comes before any score. One
// that's assured goes by its score, but takes the last place if likelier words would leave it out.
pub type Standing = decade | assured | by_score

// `times_chosen` is how often the reader has already made this very fix here, and `times_brought`
// how often in other texts. A lower score is better.
// `key` is what was compared with the scanned word to get that score, and an earlier fix has none.
pub data Suggestion {
  text: Correction,
  times_chosen: Size = 0,
  times_brought: Size = 0,
  standing: Standing = :by_score,
  score: Int,
  key: Text? = none,
}

pub spec fn outranks(one: Suggestion, other: Suggestion) -> Bool {
  if one.times_chosen != other.times_chosen { return one.times_chosen > other.times_chosen }
  if one.times_brought != other.times_brought { return one.times_brought > other.times_brought }
  if (one.standing is :decade) != (other.standing is :decade) { return one.standing is :decade }
  one.score < other.score
}

// Whether `due` has to leave this position to the suggestion that's there, though it outranks that.
spec fn yields_to(there: Suggestion, at: Int, due: Suggestion) -> Bool {
  there.standing is :assured
    and at == max_suggestions - 1
    and due.times_chosen == 0
    and due.times_brought == 0
}

// Whether the list has this suggestion's text ahead of all that it outranks. It may only be left
// out of a list that's full.
pub spec fn gives_its_due(list: [Suggestion], due: Suggestion) -> Bool {
  (list.size == max_suggestions or any each in list { each.text == due.text })
    and every at, each in list {
      if outranks(due, each) and not yields_to(each, at, due) {
        any earlier in 0..at { list[earlier].text == due.text }
      }
    }
}

// Whether nothing but the reader's own choices come before this text, or crowd it out.
pub spec fn puts_first(list: [Suggestion], text: [u8]) -> Bool {
  (list.size == max_suggestions or any each in list { each.text == text })
    and every at, each in list {
      each.times_chosen > 0 or any earlier in 0..at { list[earlier].text == text }
    }
}

// Returns the best of these, the best first. No text is there twice, and `scanned` isn't there.
pub fn best_of(found: [Suggestion], scanned: Str) -> List<Suggestion> {
  claim every each in found { each.text == scanned or gives_its_due(result, each) }
  claim every each in result { found.has(each) and each.text != scanned }
  claim result.size <= max_suggestions
  claim every at, each in result {
    every earlier in 0..at { result[earlier].text != each.text }
  }

  // A capital doesn't win a tie, since it may only have come from a heading.
  ranked = found.sorted_by(
    each => (
      -each.times_chosen,
      -each.times_brought,
      each.standing is not :decade,
      each.score,
      unicode.lower(each.text),
      each.text[..],
    )
  )

  assured = found.first_where(each => each.standing is :assured and each.text != scanned)
  var best = List<Suggestion>()
  for done, next in ranked {
    invariant best.size <= max_suggestions
    invariant every each in best { ranked[..done].has(each) and each.text != scanned }
    invariant every each in ranked[..done] {
      each.text == scanned
        or gives_its_due(best, each)
        or (is_held_from(each, best, assured) and every other in best { not outranks(each, other) })
    }

    if best.size < max_suggestions
        and next.text != scanned
        and not best.any(each => each.text == next.text)
        and not is_held_from(next, best, assured) {
      best.push(next)
    }
  }

  best
}

// Whether the only place that's left in `best` is kept for the assured suggestion, and so `next`
// can't have it. It's never kept from a choice of the reader's.
fn is_held_from(next: Suggestion, best: [Suggestion], assured: Suggestion?) -> Bool {
  best.size == max_suggestions - 1
    and next.times_chosen == 0
    and next.times_brought == 0
    and next.standing is not :assured
    and assured is some(waiting)
    and not best.any(each => each.text == waiting.text)
}

test "a text keeps its best rank, and ties go by the alphabet" {
  found = [("tbe", 0), ("to", 9), ("she", 9), ("the", 20), ("the", 1)].map(
    ((text, score)) => Suggestion { text, score }
  )
  expect best_of(found, "tbe").map(each => each.text) == ["the", "she", "to"]
}

test "a decade comes before any score, and an assured number only gives way to choices" {
  (times_chosen, last) = each((0, "111"), (1, "e"))
  words = "a b c d e".words().list().map(text => Suggestion { text, times_chosen, score: 1 })
  number = Suggestion { text: "111", score: 2, standing: :assured }
  expect best_of(words + [number], "x").map(each => each.text) == ["a", "b", "c", "d", last]

  decade = Suggestion { text: "1860s", score: 9, standing: :decade }
  expect best_of([words[0], decade], "x")[0].text == if times_chosen == 0 { "1860s" } else { "a" }
}
