// Which words are offered, and in what order.
import server/scenarios
import ./confusion { look_alikes }
import ./helpers/machine { on_machine, open_text, press }
import ./helpers/reviews { suggested }

test "suggestions come from the common words, the text and the reader's list" {
  expect suggested("rnill")[0] == "mill"
  expect suggested("Thackray Thackrav")[0] == "Thackray"
  expect suggested("gristrnill", word_list: "gristmill") == ["gristmill"]
  expect suggested("zzzzzzzz").is_empty() and suggested("a".repeat(1000)).is_empty()
}

test "a word that the text uses more is likelier" {
  expect suggested("hill hill hill xill")[0] == "hill"
    and suggested("mill mill mill xill")[0] == "mill"
}

test "a few fixes of rn to m lift similar repairs to the top" {
  text = "rnill tirne frorn {"learn ".repeat(300)} tearn"
  expect suggested(text)[..2] == ["learn", "team"]
  expect suggested(text, fixes: "mill time from")[..2] == ["team", "learn"]
}

test "a different reader's fixes lift different repairs" {
  expect suggested("mill mill rnat tirne rnay rnill", fixes: "mill mill hat tihe hay")[0] == "hill"
}

test "two letters for one are learned even if no look-alike has them" {
  text = "loolc booth boolc"
  expect suggested(text)[0] != "book" and suggested(text, fixes: "look")[0] == "book"
}

test "what the reader chose for this word comes first, the commonest choice before the others" {
  expect suggested("rnill rnill rnill Rnill", fixes: "forge shop shop")[..3]
    == ["Shop", "Forge", "Mill"]
}

test "a word that the reader typed is suggested elsewhere" {
  expect suggested("Pruxtt Pruitl", fixes: "Pruitt") == ["Pruitt", "Fruit", "Fruits"]
}

test "one of the scanner's mistakes isn't offered for another" {
  expect not suggested("t1me t1me t1me t1mc").has("t1me")
}

test "words that have run together are parted" {
  expect suggested("ofthe")[0] == "of the" and suggested("Itwas")[0] == "It was"
}

test "a well-worn habit is offered for a name that's in no vocabulary" {
  text = "rnill tirne frorn Harrnon"
  expect not suggested(text, fixes: "mill time").has("Harmon")
  expect suggested(text, fixes: "mill time from")[0] == "Harmon"
}

test "three fixes lift a name that the scanner has misread more often than not" {
  expect suggested("rnill tirne frorn Sams Sarns Sarns", fixes: "mill time from")[0] == "Sams"
}

test "three fixes of any look-alike lift its repair, however often the text has the misreading" {
  habit =
    each(look_alikes.filter(each => (each.seen + each.meant).bytes.all(byte => byte.is_letter())))
  (seen, meant) = ("Qa{habit.seen}j ", "Qa{habit.meant}j ")
  teaching = "xq{habit.seen}q ".repeat(3)
  text = teaching + meant.repeat(each(1, 3)) + seen.repeat(each(1, 2, 7))
  expect suggested(text, fixes: "xq{habit.meant}q ".repeat(3)).first() == meant.trim()
}

test "a right name that three fixes put in doubt is still offered first" with scenarios {
  text = "The rnan had sorne tirne. Varney and Varney and Varney met Vamey and Varnev."
  on_machine(() => {
    process = open_text(text)
    press(process, "\r\r\r", "Fixed tirne")
    press(process, "", " 5 doubtful")
    press(process, "nnnn", "Varnev looks like")
    press(process, "", "1 Varney")
    press(process, "p", "Vamey looks like")
    press(process, "", "1 Varney")
    press(process, "\r", " 1 doubtful")
    press(process, "", "Varnev looks like")
  })
}
