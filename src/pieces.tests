// Fixing a word that's hyphenated across lines. joins.tests has the flags of such words.
import unicode
import server/scenarios { write_file }
import ./helpers/machine {
  expect_copy, on_machine, open_text, press, quit, screen, start, with_notebook,
}
import ./helpers/reviews { review_of }
import ./helpers/screens { correct_to, learned }
import ./progress

test "a hyphenated word is fixed on both of its lines, and teaches like any other" {
  var review = review_of("the corn- \r\n  rnon.")
  review.decide(:fix([1], review.suggestions_at(1)[0].text))
  expect review.corrected() == "the com- \r\n  mon.".bytes
  expect review.lessons.confusions.values() == [2]
}

test "a compound's hyphen at the end of a line is part of no confusion" with scenarios {
  on_machine(() => {
    process = open_text("the farm-\nbouse, the school-\nbouse and the court-\nbouse. He went bome.")
    press(
      process,
      correct_to("farm-house") + correct_to("school-house") + correct_to("court-house"),
      " 1 doubtful",
    )
    expect learned(screen(process)) == "b→h×3"
    press(process, "\r", " 0 doubtful")
    expect_copy(
      process,
      "",
      "the farm-\nhouse, the school-\nhouse and the court-\nhouse. He went home.",
    )
  })
}

test "the line breaks at a compound's hyphen, though a letter was lost beside it" with scenarios {
  on_machine(() => {
    process = open_text("the nort-\neast side, a hal-\nmile from the saw-\nrnill")
    press(
      process,
      correct_to("north-east") + correct_to("half-mile") + correct_to("saw-mill"),
      " 0 doubtful",
    )
    expect learned(screen(process)) == "∅→h×1 ∅→f×1 rn→m×1"
    expect_copy(process, "", "the north-\neast side, a half-\nmile from the saw-\nmill")
  })
}

test "a hyphen that's typed elsewhere in the word is an addition" with scenarios {
  on_machine(() => {
    process = open_text("the sawmil-\nler came")
    press(process, correct_to("saw-miller"), " 0 doubtful")
    expect learned(screen(process)) == "∅→-×1"
    expect_copy(process, "", "the saw-mil-\nler came")
  })
}

test "a line's hyphen is part of no confusion in the notebook's other texts" with scenarios {
  on_machine(() => {
    quit(open_text("the farm-\nbouse", with_notebook, "a.txt"), correct_to("farm-house") + "qn")
    expect learned(screen(open_text("He went bome.", with_notebook, "b.txt"))) == "b→h×1"
  })
}

test "an earlier version's job on a compound resumes, and puts its notebook right" with scenarios {
  on_machine(() => {
    text = "the nort-\neast side"
    body = `{"texts":{"`
      + progress.digest(text)
      + `":{"keeps":[],"fixes":[{"word":"norteast","fix":"north-east","places":1}]}}}`
    write_file("town.notes", "proofread notebook {progress.digest(body)}\n{body}")
    write_file(
      "page.corrected.txt.progress",
      `{"text_digest":"`
        + progress.digest(text)
        + `","cursor":4,"decisions":[{"word":"norteast","at":[4],"fix":"north-east"}]}`,
    )
    expect_copy(open_text(text, with_notebook), "", "the north-\neast side")
    expect learned(screen(start("town.txt {with_notebook}"))) == "∅→h×1"
  })
}

// With so few letters, the two sides of a hyphen often look alike.
type Letter = a | l | m
type Half = List<Letter> where 2 <= it.size <= 5

// What the scanner made of the letter beside the hyphen.
table Damage | keeps_it: Bool | adds: Str {
  intact     | true           | ""
  lost       | false          | ""
  extra      | true           | "x"
  misread    | false          | "x"
  split      | false          | "xz"
}

// These have enough other letters that no damage makes them another word.
fn halves_of(first: Half, second: Half) -> (Text, Text) {
  ("ton{first.map(each => each.name).join("")}", "{second.map(each => each.name).join("")}ery")
}

test "however a compound is misread beside a line's hyphen, the typed one is that hyphen" (
  one: Half,
  other: Half,
  before: Damage,
  after: Damage,
) {
  (first, second) = halves_of(one, other)
  head = "{first[..first.size - if before.keeps_it { 0 } else { 1 }]}{before.adds}"
  tail = "{after.adds}{second[if after.keeps_it { 0 } else { 1 }..]}"
  (parting, hyphen) = each(("-\n", "-"), ("¬ \r\n  ", "-"), ("\u{2010}\n", "\u{2010}"))
  is_heading = each(true, false)
  scanned = if is_heading { unicode.upper(head + parting + tail) } else { head + parting + tail }
  var review = review_of(scanned)
  review.decide(:fix([0], first + hyphen + second))
  expect review.corrected() == (first + parting + second).bytes

  confusions = review.lessons.confusions
  expect not confusions.any((each, _) => each.meant.contains(hyphen))
  expect confusions.is_empty() == (head + tail == first + second)
  expect review_of("word", others: [review.notes()]).lessons.confusions == confusions
}

test "a hyphen that's typed across a letter from the line's is added, and learned" (
  one: Half,
  other: Half,
  pick: u8,
) {
  (first, second) = halves_of(one, other)
  word = first + second
  at = 1 + pick % (word.size - 1)
  if at == first.size { return }

  var review = review_of("{word[..at]}-\n{word[at..]}")
  review.decide(:fix([0], "{first}-{second}"))
  (typed, cut) = ("{first}-{second}", if at < first.size { at } else { at + 1 })
  expect review.corrected() == "{typed[..cut]}-\n{typed[cut..]}".bytes
  expect review.lessons.confusions.map((each, times) => "{each.seen}>{each.meant} {times}")
    == [">- 1"]
}

type Typing = List<u8> where it.size <= 10

test "whatever is typed, only the hyphens that it adds to the copy are learned" (
  one: Half,
  other: Half,
  typing: Typing,
) {
  (head, tail) = halves_of(one, other)
  typed = typing.map(pick => ["a", "l", "M", "-", "ton", "ery"][pick % 6]).join("")
  var review = review_of("{head}-\n{tail}")
  review.decide(:fix([0], typed))
  saved = review.corrected().utf8_lossy()
  learned = review.lessons.confusions.map((each, times) => each.meant.count("-") * times).sum()
  expect learned <= saved.count("-") - 1
  expect typed.contains("--") or not saved.replace("\n", "").contains("--")
}
