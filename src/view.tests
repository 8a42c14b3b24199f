// A Session runs the view with no terminal.
import ./helpers/reviews { review_of }
import ./helpers/scraps { Scraps, scanned_text }
import ./helpers/screens { correct_to, learned }

const up = "\x1b[A"
const down = "\x1b[B"
const right = "\x1b[C"
const left = "\x1b[D"
const home = "\x1b[H"
const end = "\x1b[F"
const page_up = "\x1b[5~"
const page_down = "\x1b[6~"
const escape = "\x1b"

// A reader at an 80 by 24 terminal.
type Reader { app: App, session: ui.Session }

fn Reader.new(text: [u8]) -> Reader {
  Reader {
    app: App.new("town.txt", "town.corrected.txt", review_of(text)),
    session: ui.Session.new((80, 24)),
  }
}

fn Reader.press(edit self, keys: Str) -> tui.Frame {
  @session.send_keys(keys)
  @session.render((edit provider) => with ui.View = edit provider { show(edit @app) })
}

fn frame_after(text: [u8], keys: Str) -> tui.Frame {
  var reader = Reader(text)
  reader.press(keys)
}

fn screen_after(text: [u8], keys: Str) -> Text { frame_after(text, keys).text() }

fn highlight_after(text: [u8], keys: Str) -> Text { ui.highlighted_text(frame_after(text, keys)) }

fn numbered_lines(count: Size) -> Text { List.filled_by(count, line => "{line + 1}").join("\n") }

test "Left and Right move by a word, and stop at the ends" {
  expect highlight_after("one\ntwo", left) == "one"
  expect highlight_after("one\ntwo", right + right) == "two"
  expect screen_after("one\ntwo", right).contains("town.txt, line 2")
}

test "Up and Down go to the nearest word in the next row that has one" {
  text = "one two three\nfour five six\n\n\nseven"
  expect highlight_after(text, right + down) == "five"
  expect highlight_after(text, down + down) == "seven"
  expect highlight_after(text, end + up) == "six"
}

test "the text fills the screen, and scrolls with the cursor" {
  text = numbered_lines(100)
  expect screen_after(text, "").contains("│ 15 ")
  expect screen_after(text, end).contains("│ 86 ")
  expect highlight_after(text, page_down + page_down + page_up) == highlight_after(text, page_down)
  expect highlight_after(text, page_down + page_down + home) == "1"
}

test "a long line wraps, and Down follows its rows" {
  text = numbered_lines(3000).replace("\n", " ")
  expect highlight_after(text, end) == "3000"
  expect highlight_after(text, down + up) == "1" and highlight_after(text, down) != "1"
}

test "control characters and stray bytes in the text don't reach the terminal" {
  expect screen_after(concat(["a\x1b[2J b", [0xff], " c"]), "").contains("a?[2J b\u{fffd} c")
}

test "any text can be drawn at any size" (text: List<u8>, columns: u8, rows: u8) {
  var reader = Reader(concat([text, " word"]))
  reader.session.resize((columns, rows))
  _ = reader.press(down + page_down + up + end + page_up)
}

test "it starts at the first doubtful word, and says why that's doubtful" {
  expect highlight_after("The old Pruitt farm", "") == "Pruitt"
  expect screen_after("The old Pruitt farm", "").contains("Pruitt is rare here")
}

test "n and p jump between doubtful words, and go round the ends" {
  text = "Pruitt and Wetherby met Thackray there"
  expect highlight_after(text, "n") == "Wetherby" and highlight_after(text, "n p") == "Wetherby"
  expect highlight_after(text, "nnn") == "Pruitt" and highlight_after(text, "p") == "Thackray"
  expect screen_after(text, "nnn").contains("Went round to the start.")
  expect screen_after(text, "").contains("3 doubtful")
  expect screen_after("all is well", "n").contains("No doubtful words are left.")
}

test "Tab and Shift-Tab pass over words that are only rare" {
  text = "Pruitt and Wetherby own 1and near Thackray and the r1ver"
  expect highlight_after(text, "\t") == "1and" and highlight_after(text, "\x1b[Z") == "r1ver"
}

test "k keeps a word and moves on, and u comes back to it" {
  text = "Pruitt and Pruitt met Wetherby"
  expect highlight_after(text, "k") == "Wetherby" and screen_after(text, "k").contains("1 doubtful")
  expect screen_after(text, "kk").contains("Kept Wetherby. No doubtful words are left.")
  expect highlight_after(text, "ku") == "Pruitt" and screen_after(text, "ku").contains("3 doubtful")
  expect screen_after(text, "u").contains("There's nothing to undo.")
}

test "e starts a hand correction, in which letters aren't commands" {
  text = "The qnnk dog, Pruitt."
  expect screen_after(text, "e").contains("Change it to: qnnk")
  expect screen_after(text, correct_to("quick")).contains("The quick dog, Pruitt.")
  expect highlight_after(text, correct_to("quick")) == "Pruitt"
  expect screen_after(text, correct_to("quick") + "u").contains("The qnnk dog, Pruitt.")
}

test "a correction that's canceled, or the same as before, decides nothing" {
  var reader = Reader("The qnnk dog")
  _ = reader.press(each("exyz{escape}", "e\r"))
  expect reader.app.review.decisions.is_empty() and reader.app.mode is :reading
}

test "a word can be removed, and k doesn't bring it back" {
  screen = screen_after("The ii mill", correct_to("") + "k")
  expect screen.contains("The ‸ mill") and screen.contains("You have already fixed this word.")
}

test "a correction with a control character in it is refused" {
  var reader = Reader("The qnnk dog")
  _ = reader.press("e")
  reader.app.draft = "a\nb"
  expect reader.press("\r").text().contains("can't have") and reader.app.review.decisions.is_empty()
}

test "the side panel counts the confusions, and undo takes them off again" {
  text = "rnill tbe Tirne"
  fixes = correct_to("mill") + correct_to("the") + correct_to("Time")
  expect learned(screen_after(text, "")) == "nothing"
  expect learned(screen_after(text, fixes)) == "rn→m×2 b→h×1"
  expect not screen_after(text, fixes + "uu").contains("b → h")
  expect learned(screen_after(text, fixes + "uuu")) == "nothing"
}

test "the side panel starts in its top row, with the counts at the right" {
  rows = screen_after("rnill tbe Tirne", "\r\r\r").lines()
  expect rows[1].ends_with("│ rn → m      ×2 │") and rows[2].ends_with("│ b → h       ×1 │")
}

test "Enter accepts the best suggestion, and a digit accepts another" {
  text = "The tearn went horne. We learn."
  expect screen_after(text, "").contains("1 learn   2 team")
  expect screen_after(text, "\r").contains("The learn went horne.")
  expect screen_after(text, "2\r").contains("The team went home.")
  expect screen_after("zzzzzz", "\r").contains("There's no suggestion 1.")
}

test "Enter never changes a word that isn't flagged, but a digit does" {
  expect screen_after("rnill", "\r\r\r").contains("│ mill ")
  expect screen_after("bad", "\r").contains("│ bad ")
    and screen_after("bad", "1").contains("│ had ")
}

test "fixes reorder the suggestions elsewhere, and undoing them puts the order back" {
  text = "rnill tirne frorn tearn. We learn and learn."
  taught = screen_after(text, "\r\r\r")
  expect taught.contains("1 team") and taught.contains("│   rn → m ")
  expect screen_after(text, "\r\r\ruuunnn").contains("1 learn   2 team")
}

test "both parts of a hyphenated word are highlighted, and both show its fix" {
  text = "the govern-\nrnent of it"
  expect highlight_after(text, "") == "govern\nrnent"
    and highlight_after(text, "\r") == "govern\nment"
  expect highlight_after(text, down) == "of" and highlight_after(text, end + up) == "govern\nrnent"
}

test "a repeats a fix wherever the same word is flagged, and one u takes that back" {
  text = "tbe mill, tbe dam, Tbe road, tbe end"
  expect screen_after(text, "\r").contains("the mill, tbe dam, Tbe road, tbe end")
  expect screen_after(text, "\r").contains("Press a to fix 2 more: tbe → the")
  expect screen_after(text, "\ra").contains("the mill, the dam, Tbe road, the end")
  expect screen_after(text, "\ra").contains("×3") and highlight_after(text, "\ra") == "Tbe"
  expect screen_after(text, "\raua").contains("the mill, tbe dam, Tbe road, tbe end")
}

test "a doesn't spread a fix to words that aren't in doubt" {
  expect screen_after("be said it would be so", correct_to("he") + "a")
    .contains("he said it would be so")
}

test "? lists the keys, and they do nothing until it's closed" {
  expect screen_after("rnill", "?").contains("correct the word by hand")
  expect screen_after("rnill", "?\r1k{escape}") == screen_after("rnill", "")
}

type Choices = List<u8> where it.size <= 12

test "no key changes the text but those that accept a fix" (scraps: Scraps, choices: Choices) {
  keys = [
    "n",
    "p",
    " ",
    "\t",
    "k",
    "u",
    "a",
    "?",
    "exy{escape}",
    up,
    down,
    left,
    right,
    home,
    end,
    page_down,
  ]
  var reader = Reader(scanned_text(scraps))
  for choice in choices { _ = reader.press(keys[choice % keys.size]) }
  expect reader.app.review.corrected() == scanned_text(scraps)
}

test "after any keys, undoing everything gives the text as it was scanned" (
  scraps: Scraps,
  choices: Choices,
) {
  keys: List<Text> = [
    "\r",
    "2",
    "a",
    "k",
    "u",
    "n",
    correct_to(""),
    correct_to("x-é y"),
    up,
    down,
    left,
  ]
  var reader = Reader(scanned_text(scraps))
  for choice in choices { _ = reader.press(keys[choice % keys.size]) }
  expect learned(reader.press("u".repeat(choices.size)).text()) == "nothing"
  expect reader.app.review.corrected() == scanned_text(scraps)
}

test "long suggestions can be told apart" {
  words = "construction constructions constriction constructive constructor "
  screen = screen_after("constructiom {words.repeat(3)}", "")
  expect screen.contains("1 construction ")
    and screen.contains(" constructions ")
    and screen.contains("5 constructive ")
}

test "on 80 columns, five suggestions of up to 21 letters are all shown whole" {
  stem = "Q" + "z".repeat(each(3..20))
  words = "aeiou".char_list().map(last => "{stem}{last} ").join("")

  // The first word's fix puts a confusion below one of the suggestions.
  var reader = Reader("zxzxzxzx {stem}x {words.repeat(3)}")
  screen = reader.press(each("n", correct_to("zazxzxzx"))).text()
  expect reader.app.suggestions.size == 5
  for position, suggestion in reader.app.suggestions {
    expect screen.contains("{position + 1} {suggestion.text} ")
  }
}

test "each fix, removal and undo is reported, and a removal teaches nothing" {
  var reader = Reader("The mill ofthe ii town.")
  expect reader.press("\r").text().contains("Fixed ofthe → of the.")
  removed = reader.press(correct_to("")).text()
  expect removed.contains("Removed ii.") and learned(removed) == "∅→␣×1"
  expect reader.press("u").text().contains("Undid your decision about ii.")
  _ = reader.press(correct_to(""))
  expect reader.app.review.corrected() == "The mill of the  town.".bytes
}

test "a key that goes round, or has nothing to do, says so" {
  var reader = Reader("Pruitt met Wetherby.")
  for (keys, notice) in [
    ("p", "Went round to the end."),
    ("\t", "No likely errors are left."),
    ("e\r", "Nothing was changed."),
  ] {
    frame = reader.press(keys)
    expect ui.highlighted_text(frame) == "Wetherby" and frame.text().contains(notice)
  }
}

test "the side panel needs 40 columns" {
  columns = each(39, 40)
  var reader = Reader("The rnill stood.")
  reader.session.resize((columns, 24))
  expect reader.press("").text().contains("Learned") == (columns == 40)
}
