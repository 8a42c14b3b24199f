// What texts with one notebook teach each other.
import server/scenarios { read_file, read_file_bytes, remove_file, write_file }
import ./doubt { doubt_about }
import ./helpers/chapters { Picks, chapter_two, do_one, on_chapters, teachings_of }
import ./helpers/machine {
  expect_copy, on_machine, open_text, press, quit, screen, start, with_notebook,
}
import ./helpers/reviews { flagged, last_suggestions, notes_of, review_of }
import ./helpers/screens { correct_to, learned }
import ./lessons { NotedFix, Notes }
import ./lexicon { Lexicon }
import ./suggest { suggestions_for }

test "a text's notes have the decisions that stand there, and none that was brought" {
  var review =
    review_of("rnill Mc", "Pruitt rnill>hill tbe>the", others: [notes_of("Varney rnan>man")])
  review.decide(:fix([1, 3], "mill"))
  review.decide(:fix([2], "tbe"))
  review.decide(:keep(4))
  _ = review.undo()
  expect review.notes()
    == Notes { keeps: ["Pruitt"], fixes: [NotedFix { word: "rnill", fix: "mill", places: 2 }] }
}

test "a word that's kept in one text is kept here, even if another fixed it" {
  others = [notes_of("Harrnon McKay Horne"), notes_of("Harrnon>Harmon")]
  text = "HARRNON'S Har-\nrnon met Mc-\nKay at horne with Pruitt"
  expect flagged(review_of(text, others: each(others, [others[1], others[0]])))
    == ["horne", "Pruitt"]
}

test "another text's undecided words play no part, however frequent" {
  other = review_of("Pruitt Pruitt Pruitt", "Varney").notes()
  review = review_of("Pruitl", others: [other])
  expect review.suggestions_at(0) == review_of("Pruitl").suggestions_at(0)
  expect flagged(review_of("Pruitt", others: [other])) == ["Pruitt"]
}

// These words show each kind of lesson that `teachings_of` can give.
const taught_words = """
  horne Mc-
  Kay MacDonalcl WEISS Harrnon harrnon HARRNON Harmon Rnill boolc boolc boolc ii thackray Thackrav
  Pruxtt Pruxtt Pruxtt's deLancey delancev
  """

test "decisions in other texts teach what they would here, and change no word" (
  first: Picks,
  second: Picks,
  here: Picks,
) {
  (one, two, own) = (teachings_of(first), teachings_of(second), teachings_of(here))
  apart = review_of(taught_words, own, others: [notes_of(one), notes_of(two)])

  // Where a word is vouched for in several capitals, the first counts.
  (own_keeps, own_fixes) = (
    own.words().filter(step => not step.contains(">")).join(" "),
    own.words().filter(step => step.contains(">")).join(" "),
  )

  together = review_of(taught_words, "{own_keeps} {one} {two} {own_fixes}")
  expect apart.lessons.confusions == together.lessons.confusions
  expect apart.corrected() == review_of(taught_words, own).corrected()

  // Both are judged by this text's own word counts.
  lexicon = Lexicon.new(apart.scan.value, [])
  for word in here.size..apart.scan.words.size {
    spelling = apart.scan.spelling_of(word)
    expect doubt_about(spelling, lexicon, apart.lessons)
      == doubt_about(spelling, lexicon, together.lessons)

    // Only the order of the reader's choices may differ, and the test below has that.
    [offered, expected] = [apart.lessons, together.lessons].map(
      lessons => Map.of(
        suggestions_for(spelling, lexicon, lessons),
        each => (each.text, (each.times_chosen + each.times_brought, each.score)),
      )
    ) else panic("there are two")
    expect offered == expected
  }
}

// Returns what `word` is offered, after these decisions here and in each other text.
fn offered(here: Str, others: [Str], word: Str) -> List<Text> {
  last_suggestions(review_of(word, here, others: others.map(notes_of)))
}

test "choices here come first, then those in other texts by places and the alphabet, then a decade" {
  others = ["l860s>zoo l860s>Cat l860s>bee", "l860s>zoo"]
  expect offered("l860s>yak", others, "l860s") == ["yak", "zoo", "bee", "Cat", "1860s"]
}

test "other texts only settle a tie between choices here" {
  others = ["zqxj>cat zqxj>cat zqxj>cat"]
  expect offered("zqxj>bee zqxj>cat", others, "zqxj") == ["cat", "bee"]
  expect offered("zqxj>bee zqxj>bee zqxj>cat", others, "zqxj") == ["bee", "cat"]
}

test "capitals that were typed for this very spelling count, whichever text they were typed in" {
  (heading, exact) = ("HARRNON>HARMON", "harrnon>Harmon")
  expect offered("", [heading], "Harrnon")[0] == "Harmon"
  expect offered(heading, [exact], "harrnon")[0] == "Harmon"
  expect offered(exact, [heading], "harrnon")[0] == "Harmon"
}

test "texts with one notebook share their keeps and fixes, in both directions" with scenarios {
  on_chapters(() => {
    quit(start("one.txt {with_notebook}"), do_one)
    alone = start("two.txt")
    press(alone, "", " 4 doubtful")
    expect learned(screen(alone)) == "nothing"
    expect not screen(alone).contains("Notebook")
    quit(alone, "q")

    sharing = start("two.txt {with_notebook}")
    press(sharing, "", " 2 doubtful")
    expect learned(screen(sharing)) == "rn→m×2"
    expect screen(sharing).contains("Notebook: 1 other text, 1 keep, 2 fixes.")
    press(sharing, "n", "Pruitt is rare")
    press(sharing, "ps", "Saved")
    expect read_file("two.corrected.txt") == chapter_two
      and not screen(sharing).contains("Notebook")
    press(sharing, "\r", " 1 doubtful")
    expect learned(screen(sharing)) == "rn→m×3"
    quit(sharing, "qn")

    again = start("one.txt {with_notebook}")
    press(again, "", " 0 doubtful")
    expect learned(screen(again)) == "rn→m×3"
    expect screen(again).contains("Notebook: 1 other text, 0 keeps, 1 fix.")
    expect screen(again).contains("Resumed after 3 decisions.")
  })
}

test "two fixes there and one here make three, and only the one can be undone" with scenarios {
  on_chapters(() => {
    quit(start("one.txt {with_notebook}"), do_one)
    process = open_text("In tirne Harrnon and Harrnon and Harrnon met Harmon.", with_notebook)
    press(process, "", " 2 doubtful")
    expect learned(screen(process)) == "rn→m×2"
    press(process, "\r", " 4 doubtful")
    expect learned(screen(process)) == "rn→m×3"
    press(process, "u", " 2 doubtful")
    expect learned(screen(process)) == "rn→m×2"
    press(process, "u", "There's nothing to undo.")
    press(process, "", " 2 doubtful")
    expect learned(screen(process)) == "rn→m×2"
  })
}

fn move_file(from: Str, to: Str) {
  write_file(to, read_file_bytes(from) else panic("there's no {from}"))
  remove_file(from)
}

test "the notebook has just what a text's job holds now, whatever its name" with scenarios {
  on_chapters(() => {
    quit(start("one.txt {with_notebook}"), do_one)
    for _ in 0..3 { quit(start("one.txt {with_notebook}"), "qn") }
    move_file("one.txt", "first.txt")
    move_file("one.corrected.txt.progress", "first.corrected.txt.progress")
    renamed = start("first.txt {with_notebook}")
    press(renamed, "", " 0 doubtful")
    expect learned(screen(renamed)) == "rn→m×2"
    press(renamed, "u", " 1 doubtful")
    expect learned(screen(renamed)) == "rn→m×1"
    renamed.signal(:kill)
    _ = renamed.wait_for_exit(5s)

    other = start("two.txt {with_notebook}")
    press(other, "", " 2 doubtful")
    expect learned(screen(other)) == "rn→m×1"
    quit(other, "q")

    remove_file("first.corrected.txt.progress")
    quit(start("first.txt {with_notebook}"), "q")
    last = start("two.txt {with_notebook}")
    press(last, "", " 4 doubtful")
    expect learned(screen(last)) == "nothing"
  })
}

test "an older job brings in all its decisions, and they outlast its files" with scenarios {
  on_chapters(() => {
    quit(start("one.txt"), do_one)
    expect read_file("town.notes") is none
    quit(start("one.txt {with_notebook}"), "qn")
    for name in ["one.txt", "one.corrected.txt.progress"] { remove_file(name) }
    last = start("two.txt {with_notebook}")
    press(last, "", " 2 doubtful")
    expect learned(screen(last)) == "rn→m×2"
  })
}

test "what was chosen in other texts is offered after what was chosen here" with scenarios {
  on_machine(() => {
    quit(open_text("Old Zqxj met Zqxj.", with_notebook, "a.txt"), correct_to("Varney") + "aqn")
    quit(open_text("Then Zqxj came.", with_notebook, "b.txt"), correct_to("Thackray") + "qn")
    process = open_text("Zqxj met Zqxj and Zqxj and Thackray.", with_notebook, "c.txt")
    press(process, "", "Notebook: 2 other texts, 0 keeps, 3 fixes.")
    press(process, "a", "There's no fix to repeat.")
    for text in [" 3 doubtful", "1 Varney      2 Thackray", "chosen ×2     chosen ×1"] {
      expect screen(process).contains(text)
    }

    press(process, correct_to("Pruitt"), "1 Pruitt      2 Varney      3 Thackray")
  })
}

test "a keep outweighs another text's fix, and changes nothing in a copy" with scenarios {
  on_machine(() => {
    quit(open_text("CAPTAIN HARRNON", with_notebook, "a.txt"), correct_to("HARMON") + "qn")
    second = open_text("Captain Harrnon met Harmou.", with_notebook)
    press(second, "", " 2 doubtful")
    press(second, "\r\r", " 0 doubtful")
    expect_copy(second, "", "Captain Harmon met Harmon.")

    quit(open_text("Old Harrnon came.", with_notebook, "c.txt"), "kq")
    fourth = open_text("Then Harrnon left.", with_notebook, "d.txt")
    press(fourth, "", " 0 doubtful")
    quit(fourth, "q")
    expect_copy(start("page.txt {with_notebook}"), "", "Captain Harmon met Harmon.")
  })
}

// A number picks a text, and each step there is a fix or else an undo.
data Sitting { text: u8, steps: Steps, is_killed: Bool }
type Steps = List<Bool> where it.size <= 3
type Sittings = List<Sitting> where it.size <= 4

test "after any sittings, each fix that stands counts once" (sittings: Sittings) with scenarios {
  on_chapters(() => {
    var standing = [0, 0, 0]
    for sitting in sittings {
      text = sitting.text % 3
      process = open_text("{text} {"rnill ".repeat(12)}", with_notebook, "{text}.txt")
      for fixes in sitting.steps {
        process.type_text(if fixes { "\r" } else { "u" })
        if fixes { standing[text] += 1 } else if standing[text] > 0 { standing[text] -= 1 }
      }

      press(process, "?", "correct the word by hand")
      if sitting.is_killed { process.signal(:kill) } else { process.type_text("\x03") }
      _ = process.wait_for_exit(5s)
    }

    (texts, fixes) = (standing.count(count => count > 0), standing.sum())
    last = start("two.txt {with_notebook}")
    press(last, "", "{texts.with_noun("other text")}, 0 keeps, {fixes.with_noun("fix", "fixes")}.")
    expect learned(screen(last)) == if fixes == 0 { "nothing" } else { "rn→m×{fixes}" }
  })
}
