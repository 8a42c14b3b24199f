fn review_of(text: Str) -> Review { Review.new(Scan.new(copy text.bytes), []) }

fn Review.flagged(self) -> List<Text> {
  var flagged = List<Text>()
  for word in 0..@scan.words.size {
    if @doubt_at(word) is not none { flagged.push(@scan.text_of(word)) }
  }

  flagged
}

test "a surname that's kept stops being flagged, however it's written" {
  var review = review_of("McKay met Pruitt. McKay's son left.")
  expect review.flagged() == ["McKay", "Pruitt", "McKay's"]
  review.decide(:keep(0))
  expect review.flagged() == ["Pruitt"] and review.flagged_count() == 1
}

test "undo takes back one decision at a time, the last first" {
  var review = review_of("Pruitt met Wetherby")
  review.decide(:keep(0))
  review.decide(:keep(2))
  expect review.undo() == :keep(2) and review.flagged() == ["Wetherby"]
  expect review.undo() == :keep(0) and review.flagged() == ["Pruitt", "Wetherby"]
  expect review.undo() is none
}
