fn review_of(text: Str) -> Review { Review.new(Scan.new(copy text.bytes), []) }

fn Review.flagged(self) -> List<Text> {
  var flagged = List<Text>()
  for word in 0..@scan.words.size {
    if @doubt_at(word) is not none { flagged.push(@scan.text_of(word)) }
  }

  flagged
}

test "a surname that's kept stops being flagged, however it's written" {
  var review = review_of("McKay met Pruitt. McKay's son left.")
  expect review.flagged() == ["McKay", "Pruitt", "McKay's"]
  review.decide(:keep(0))
  expect review.flagged() == ["Pruitt"] and review.flagged_count() == 1
}

test "undo takes back one decision at a time, the last first" {
  var review = review_of("Pruitt met Wetherby")
  review.decide(:keep(0))
  review.decide(:keep(2))
  expect review.undo() == :keep(2) and review.flagged() == ["Wetherby"]
  expect review.undo() == :keep(0) and review.flagged() == ["Pruitt", "Wetherby"]
  expect review.undo() is none
}

test "a fix changes one word, and a later fix of that word overrules it" {
  var review = review_of("the rnill and the rnill")
  review.decide(:fix([1], "hill"))
  review.decide(:fix([1], "mill"))
  expect review.text_of(1) == "mill" and review.text_of(4) == "rnill"
  expect review.flagged() == ["rnill"] and review.flagged_count() == 1
  expect review.lessons.repairs["rnill"] == Map.of_pairs([("mill", 1)])

  review.decide(:fix([1], "rnill"))
  expect review.lessons == Lessons {}
}

test "a frequent word is flagged once the reader has fixed it somewhere" {
  var review = review_of("Pruxtt Pruxtt Pruxtt and Pruitt")
  expect review.flagged() == ["Pruitt"]
  review.decide(:fix([0], "Pruitt"))
  expect review.flagged() == ["Pruxtt", "Pruxtt"]
}

test "fixing a common word doesn't put it in doubt elsewhere" {
  var review = review_of("be said it would be so")
  review.decide(:fix([0], "he"))
  expect review.flagged().is_empty()
}

test "the corrected text differs only in the words that were fixed" {
  gaps: List<List<u8>> = [
    [0xef, 0xbb, 0xbf, '\t'],
    copy ",  \r\n\r\n".bytes,
    [' ', 0x93],
    [0, '\r'],
  ]
  var review =
    Review.new(Scan.new(concat([gaps[0], "tbe", gaps[1], "tbe", gaps[2], "rnill", gaps[3]])), [])
  review.decide(:fix([2], "mill"))
  review.decide(:keep(1))
  review.decide(:fix([0], "the"))
  expect review.corrected() == concat([gaps[0], "the", gaps[1], "tbe", gaps[2], "mill", gaps[3]])
}

test "a confusion that's been fixed twice puts frequent words in doubt, until it's undone" {
  var review = review_of("loolc talce boolc boolc boolc")
  review.decide(:fix([0], "look"))
  expect review.flagged() == ["talce"]
  review.decide(:fix([1], "take"))
  expect review.flagged() == ["boolc", "boolc", "boolc"]
  _ = review.undo()
  expect review.flagged() == ["talce"]
}

test "a hyphenated word is fixed on both of its lines, and teaches like any other" {
  var review = review_of("the corn- \r\n  rnon.")
  review.decide(:fix([1], review.suggestions_at(1)[0].text))
  expect review.corrected() == "the com- \r\n  mon.".bytes
  expect review.lessons.confusions.values() == [2]
}

test "keeping a surname doesn't hide a misreading that has the same letters" {
  var review = review_of("Mr. Horne went horne to HORNE")
  review.decide(:keep(1))
  expect review.flagged() == ["horne"]
  expect review.suggestions_at(3).any(suggestion => suggestion.text == "home")
  review.restore([:keep(3)])
  expect review.flagged().is_empty()
}
