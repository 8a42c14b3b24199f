fn town() -> Scan { Scan.new(copy "tbe Pruitt rnill, tbe end".bytes) }

const example = Progress {
  decisions: [:keep(1), :fix([0, 3], "the"), :fix([2], "")],
  cursor: 4,
  copy_digest: "abc",
}

test "progress reads back as it was saved" {
  expect decode(example.encode(town(), "digest"), town(), "digest") == example
}

test "progress is refused for another text" {
  expect decode(example.encode(town(), "digest"), town(), "other") fails :other_text
}

test "progress that doesn't match the words, or would add a line break, is refused" {
  (was, now) = each(
    ("[4]", "[5]"),
    ("[4]", "[11]"),
    ("[4]", "[99]"),
    ("[4]", "[]"),
    (`"the"`, `"t\ne"`),
    ("}]", ""),
  )
  expect decode(example.encode(town(), "digest").replace(was, now), town(), "digest") fails :damaged
}
