import ./lessons { Decision, learn }
import ./scan { Scan }

// Returns the suggestions for the last word of a text, after fixing its first words to these.
fn suggested(text: Str, fixes: Str = "", word_list: Str = "") -> List<Text> {
  scan = Scan.new(copy text.bytes)
  var decisions = List<Decision>()
  for fix in fixes.words() { decisions.push(:fix([decisions.size], fix)) }
  lexicon = Lexicon.new(scan, [copy word_list.bytes])
  found = suggestions_for(scan.spelling_of(scan.words.size - 1), lexicon, learn(scan, decisions))
  found.map(suggestion => suggestion.text)
}

test "suggestions come from the common words, the text and the reader's list" {
  expect suggested("rnill")[0] == "mill"
  expect suggested("Thackray Thackrav")[0] == "Thackray"
  expect suggested("gristrnill", word_list: "gristmill") == ["gristmill"]
  expect suggested("zzzzzzzz").is_empty() and suggested("a".repeat(1000)).is_empty()
}

test "a word that the text uses more is likelier" {
  expect suggested("hill hill hill xill")[0] == "hill"
    and suggested("mill mill mill xill")[0] == "mill"
}

test "a few fixes of rn to m lift similar repairs to the top" {
  text = "rnill tirne frorn {"learn ".repeat(300)} tearn"
  expect suggested(text)[..2] == ["learn", "team"]
  expect suggested(text, fixes: "mill time from")[..2] == ["team", "learn"]
}

test "a different reader's fixes lift different repairs" {
  expect suggested("mill mill rnat tirne rnay rnill", fixes: "mill mill hat tihe hay")[0] == "hill"
}

test "two letters for one are learned even if no look-alike has them" {
  text = "loolc booth boolc"
  expect suggested(text)[0] != "book" and suggested(text, fixes: "look")[0] == "book"
}

test "what the reader chose for this word comes first, the commonest choice before the others" {
  expect suggested("rnill rnill rnill Rnill", fixes: "forge shop shop")[..3]
    == ["Shop", "Forge", "Mill"]
}

test "a word that the reader typed is suggested elsewhere" {
  expect suggested("Pruxtt Pruitl", fixes: "Pruitt") == ["Pruitt", "Fruit", "Fruits"]
}

test "a suggestion has the word's capitals and its possessive" {
  expect suggested("Tirne")[0] == "Time" and suggested("TIRNE")[0] == "TIME"
  expect suggested("rniller’s")[0] == "miller’s" and suggested("tHe")[0] == "the"
  expect suggested("Iike")[0] == "like"
    and suggested("OId")[0] == "Old"
    and suggested("l")[0] == "I"
  expect suggested("McKay McKay McKay McKav")[0] == "McKay"
}

test "one of the scanner's mistakes isn't offered for another" {
  expect not suggested("t1me t1me t1me t1mc").has("t1me")
}

test "a number with letters in it is read as a number" {
  expect suggested(each("18O2", "l8o2", "I802"))[0] == "1802"
  expect suggested("18x2").is_empty() and suggested("1802").is_empty()
}

test "words that have run together are parted" {
  expect suggested("ofthe")[0] == "of the" and suggested("Itwas")[0] == "It was"
}

test "a well-worn habit is offered for a name that's in no vocabulary" {
  text = "rnill tirne frorn Harrnon"
  expect not suggested(text, fixes: "mill time").has("Harmon")
  expect suggested(text, fixes: "mill time from")[0] == "Harmon"
}

test "a fix that changed the capitals is offered again as it was typed" {
  expect suggested("Bnd Bnd", fixes: "and")[0] == "and"
    and suggested("IH IH", fixes: "in")[0] == "in"
}
