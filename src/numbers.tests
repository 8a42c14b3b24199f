// The numbers and decades that are offered, and where they rank.
import server/scenarios
import ./helpers/machine {
  expect_copy, on_machine, open_text, press, quit, screen, start, with_notebook,
}
import ./helpers/reviews { suggested, suggested_after }
import ./helpers/screens { correct_to, learned, offers }

test "a number with letters in it is read as a number" {
  expect suggested(each("18O2", "l8o2", "I802"))[0] == "1802"
  expect suggested("18x2").is_empty() and suggested("1802").is_empty()
}

// Each digit, and the letters that it's misread as.
const digit_forms = ["0oO", "1lIi", "2zZ", "3", "4", "5sS", "6", "7", "8bB", "9"]

test "a decade comes first with its ending as scanned, whichever digits were misread" {
  (year, ending) = (each("1580", "1900", "2010"), each("s", "S"))
  misread = year.bytes.map(digit => "{each(digit_forms[digit - '0'].char_list())}").join("")
  if misread.bytes.count(byte => byte.is_letter()) is 1..=3 {
    expect suggested(misread + ending).first() == year + ending
  }
}

test "only the reader's own fix of the word comes before its decade" {
  expect suggested("l860s l860s", fixes: "18605")[..2] == ["18605", "1860s"]

  text = "17s 18s 19s {"18605 l860a 1860S ".repeat(300)} l860s"
  expect suggested(text, fixes: "175 185 195", word_list: "18605 l860a")[0] == "1860s"
}

test "nothing else is offered as a decade" {
  for word in [
    "l86s", "l865s", "l8600s", "l860ss", "l860x", "x860s", "o860s", "so1os", "lobos", "é860s",
  ] {
    expect not suggested(word).any(text => text.ends_with("0s"))
  }
}

test "a misread decade is offered as a decade" with scenarios {
  on_machine(() => {
    process = open_text("In the l860s, the 187Os and l86s.")
    expect_copy(process, "\r\r\r", "In the 1860s, the 1870s and 1865.")
  })
}

test "a misread year follows one fix, until that's undone" with scenarios {
  on_machine(() => {
    process = open_text("In 1S61, 1S62 and 1S63 he was here. He was born in 1S47.")
    press(process, "", "1 1561")
    press(process, correct_to("1861"), "1 1862")
    press(process, "u", "1 1561")
    press(process, correct_to("1861") + "\r\r\r", " 0 doubtful")
    expect learned(screen(process)) == "s→8×4"
    expect_copy(process, "", "In 1861, 1862 and 1863 he was here. He was born in 1847.")
  })
}

test "the reader's confusions make a decade, and work with the look-alikes" with scenarios {
  on_machine(() => {
    process = open_text("In 1S61, 1S62 and 1S63 came the 1S70s and 1S4l.")
    expect_copy(
      process,
      correct_to("1861") + correct_to("1862") + correct_to("1863") + "\r\r",
      "In 1861, 1862 and 1863 came the 1870s and 1841.",
    )
  })
}

test "of two digits for one letter, the one that was chosen more comes first" with scenarios {
  on_machine(() => {
    process = open_text("In 1S61, 1S62 and 1S63 came 1S47.")
    press(process, correct_to("1861") + correct_to("1562") + correct_to("1563"), "1 1547    2 1847")
  })
}

test "a letter that looks like no digit is read as the one that it was fixed to" with scenarios {
  on_machine(() => {
    process = open_text("In 1R61 and 1R47.")
    press(process, correct_to("1861"), "1 1847")
  })
}

// A letter in a number, and the digit that it's usually taken for.
table Smudge | letter: Str | usual: Text? {
  s          | "S"         | "5"
  l          | "l"         | "1"
  r          | "R"         | none
}

// A number picks the digit that the letter was fixed to.
type DigitFixes = List<(Smudge, u8)> where it.size <= 6

const fixed_digits: List<Text> = ["8", "5", "1"]

// Returns each digit that a letter may be read as, and how often it was fixed to that.
fn Smudge.digits(self, fixes: DigitFixes) -> Map<Text, Int> {
  var digits = Map<Text, Int>()
  if @usual is some(digit) { digits[digit] = 0 }
  for (smudge, pick) in fixes {
    if smudge == self { digits.increment(fixed_digits[pick % fixed_digits.size]) }
  }

  digits
}

test "numbers and decades that any fixes give come first, by those fixes, whatever else is known" (
  fixes: DigitFixes,
  one: Smudge,
  other: Smudge,
  frequent: u8,
  is_listed: Bool,
) {
  (last, ending) = each(("7", ""), ("0", ""), ("0", "s"), ("0", "S"), ("0", "’s"))
  known = "1{fixed_digits[frequent % 3]}{fixed_digits[frequent / 3 % 3]}{last}{ending} "
  teaching = fixes.map(((smudge, _)) => "33{smudge.letter}33 ").join("")
  found = suggested(
    "{teaching}{known.repeat(300)}1{one.letter}{other.letter}{last}{ending}",
    fixes.map(((_, pick)) => "33{fixed_digits[pick % fixed_digits.size]}33 ").join(""),
    if is_listed { known } else { "" },
  )

  var taught = Map<Text, (Int, Int)>()
  for first, first_times in one.digits(fixes) {
    for second, second_times in other.digits(fixes) {
      times = (first_times, second_times)
      if times != (0, 0) { taught["1{first}{second}{last}{ending}"] = times }
    }
  }

  expect found.size >= min(taught.size, max_suggestions)
  for at, text in found.first_items(taught.size) {
    times = taught.get(text) else panic("{text} comes before a number that the fixes give")
    for number, (first, second) in taught {
      if first >= times.0 and second >= times.1 and (first, second) != times {
        expect found[..at].has(number)
      }
    }
  }
}

test "one more fix decides between two digits, however many there have been" {
  (more, fewer) = each(("8", "5"), ("5", "8"))
  fixes = "1{more}61 ".repeat(201) + "1{fewer}61 ".repeat(200)
  expect suggested("{"1S61 ".repeat(401)}1S47", fixes)[..2] == ["1{more}47", "1{fewer}47"]
}

test "the text settles a tie between two digits, and the reader's fix of the word comes first" {
  expect suggested("1S61 1S62 1847 1S47", fixes: "1861 1562")[..2] == ["1847", "1547"]
  expect suggested("1S61 1S62 1S47 1S47", fixes: "1861 1862 1347")[..2] == ["1347", "1847"]
}

test "a confusion of any shape can make a number or a decade, of a word with a digit" {
  expect suggested("18li1 19li2", fixes: "1841")[0] == "1942"
  expect suggested("18^61 18^47", fixes: "1861")[0] == "1847"
  expect suggested("18U 19U", fixes: "1811")[0] == "1911"
  expect suggested("1860a l870a", fixes: "1860s")[0] == "1870s"
  expect suggested("1S61 lSS7", fixes: "1861")[0] == "1887"
  expect not suggested("1S61 lSSl", fixes: "1861").has("1881")
}

test "a fix of a digit, or of something missing, changes no other number" {
  expect suggested("1361 1S37", fixes: "1861")[0] == "1537"
  expect suggested("1860 1S70", fixes: each("1860s", "18602"))[0] == "1570"
}

test "a likelier word still comes before a number, and so does a decade" {
  expect suggested("1S61 1oss", fixes: "1861")[0] == "loss"
  expect suggested("1S61 l870s", fixes: "1861")[..2] == ["1870s", "18708"]
}

test "a letter that has been fixed to every digit neither hides a decade nor stalls a long word" {
  (teaching, fixes) = ("3R3 ".repeat(10), List.filled_by(10, digit => "3{digit}3").join(" "))
  expect suggested("{teaching}3R3 R86Rs", "{fixes} 393")[..2] == ["1860s", "2860s"]
  expect suggested("{teaching}3R3 1{"R".repeat(47)}", "{fixes} 393")[0] == "1{"9".repeat(47)}"
}

test "five likelier words don't crowd out the number that the reader's confusions give" {
  words = suggested("3ill")
  expect words.size == 5 and suggested("l861 3ill", fixes: "1861") == words[..4] + ["3111"]
  expect suggested("l861 {"3ill ".repeat(6)}", fixes: "1861 a b c d e") == ["a", "b", "c", "d", "e"]
}

test "a misread year follows another text's fix, until that's undone there" with scenarios {
  (text, other) = ("In 1S61 he came.", "In 1S47 he left.")
  on_machine(() => {
    quit(open_text(text, with_notebook), correct_to("1861") + "qn")
    sharing = open_text(other, with_notebook, "other.txt")
    expect learned(screen(sharing)) == "s→8×1" and offers(screen(sharing)) == "1 1847 2 1547"
    quit(sharing, "q")

    alone = start("other.txt")
    expect offers(screen(alone)) == "1 1547"
    quit(alone, "q")

    quit(open_text(text, with_notebook), "uqn")
    expect offers(screen(start("other.txt {with_notebook}"))) == "1 1547"
  })
}

test "before any fix, only a word that's half digits is read as a number" {
  text = "In l861 he paid lOO1"
  expect suggested(text) == ["LOOK", "TOOL"] and suggested("In l861")[0] == "1861"
  expect suggested_after(text, [:fix([1], "1861")]) == ["LOOK", "TOOL", "1001"]
  expect suggested("In l861 he paid lO01") == ["1001"]
}
