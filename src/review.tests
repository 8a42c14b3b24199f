// Decisions, undo and the corrected text.
import ./choices { Repair }
import ./helpers/reviews { flagged, review_of }
import ./helpers/scraps { Scraps, gap_bytes, scanned_text }

test "undo takes back one decision at a time, the last first" {
  var review = review_of("Pruitt met Wetherby")
  review.decide(:keep(0))
  review.decide(:keep(2))
  expect review.undo() == :keep(2) and flagged(review) == ["Wetherby"]
  expect review.undo() == :keep(0) and flagged(review) == ["Pruitt", "Wetherby"]
  expect review.undo() is none
}

test "a fix changes one word, and a later fix of that word overrules it" {
  var review = review_of("the rnill and the rnill")
  review.decide(:fix([1], "hill"))
  review.decide(:fix([1], "mill"))
  expect review.text_of(1) == "mill" and review.text_of(4) == "rnill"
  expect flagged(review) == ["rnill"] and review.flagged_count() == 1
  expect review.lessons.here.choices.repairs["rnill"]
    == Map.of_pairs([(Repair { seen: "rnill", meant: "mill" }, 1)])

  review.decide(:fix([1], "rnill"))
  expect review.lessons == Lessons {}
}

test "the corrected text differs only in the words that were fixed" {
  gaps: List<List<u8>> = [
    [0xef, 0xbb, 0xbf, '\t'],
    copy ",  \r\n\r\n".bytes,
    [' ', 0x93],
    [0, '\r'],
  ]
  var review = review_of(concat([gaps[0], "tbe", gaps[1], "tbe", gaps[2], "rnill", gaps[3]]))
  review.decide(:fix([2], "mill"))
  review.decide(:keep(1))
  review.decide(:fix([0], "the"))
  expect review.corrected() == concat([gaps[0], "the", gaps[1], "tbe", gaps[2], "mill", gaps[3]])
}

// A number picks a word. `retype` puts a word back as it was scanned.
type Step = fix(u8) | retype(u8) | keep(u8) | undo
type Steps = List<Step> where it.size <= 12

// Returns whether the last of these steps that changed this word fixed it.
fn is_fixed_after(steps: [Step], word: Size, word_count: Size) -> Bool {
  last = steps.last_where(step => step is :fix(pick) | :retype(pick) and pick % word_count == word)
  last is some(:fix(_))
}

test "the copy and the confusions follow the decisions that stand" (scraps: Scraps, steps: Steps) {
  var review = review_of(scanned_text(scraps)), standing = List<Step>()
  for step in steps {
    match step {
      :fix(pick) => review.decide(:fix([pick % scraps.size], scraps[pick % scraps.size].0.meant))
      :retype(pick) =>
        review.decide(:fix([pick % scraps.size], review.scan.text_of(pick % scraps.size)))
      :keep(pick) => review.decide(:keep(pick % scraps.size))
      :undo => _ = review.undo()
    }

    if step is :undo { _ = standing.pop() } else { standing.push(step) }
  }

  var expected = List<u8>(), lessons = Map<Text, Int>()
  for word, (scrap, gap) in scraps {
    is_fixed = is_fixed_after(standing, word, scraps.size)
    expected.extend(concat([if is_fixed { scrap.fixed } else { scrap.scanned }, gap_bytes(gap)]))
    if is_fixed {
      for lesson in scrap.lessons.words() { lessons.increment(lesson.replace("_", " ")) }
    }

    is_kept = standing.any(step => step is :keep(pick) and scraps[pick % scraps.size].0 == scrap)
    if is_kept or is_fixed { expect review.doubt_at(word) is none }
  }

  expect review.corrected() == expected
  expect Map.of_pairs(
    review.lessons.confusions.map((each, times) => ("{each.seen}>{each.meant}", Int(times)))
  ) == lessons
  expect review.flagged_count() == flagged(review).size
}

test "undo puts back every flag and every suggestion" (scraps: Scraps, pick: u8, text: Correction) {
  var review = review_of(scanned_text(scraps))
  review.decide(:fix([0], scraps[0].0.meant))
  before = List.filled_by(scraps.size, word => (review.doubt_at(word), review.suggestions_at(word)))
  review.decide(:fix([pick % scraps.size], text))
  _ = List.filled_by(scraps.size, word => review.suggestions_at(word))
  _ = review.corrected()
  _ = review.undo()
  expect List.filled_by(scraps.size, word => (review.doubt_at(word), review.suggestions_at(word)))
    == before
}
