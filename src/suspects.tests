// The words that the reader doesn't trust.
import server/scenarios { read_file, write_file }
import ./helpers/chapters { Picks, teachings_of }
import ./helpers/machine {
  expect_clean_refusal, expect_copy, on_machine, open_text, press, quit, screen, start,
  with_notebook,
}
import ./helpers/reviews { flagged, notes_of, review_of }
import ./helpers/screens { learned }
import ./review { Review }

// Returns the words that are flagged as suspects.
fn suspected(review: Review) -> List<Text> {
  var found = List<Text>()
  for word in 0..review.scan.words.size {
    if review.doubt_at(word) == :suspect { found.push(review.scan.text_of(word)) }
  }

  found
}

test "a suspect is flagged and counted once, however right or wrong it looks" {
  (word, count) = (each("be", "1", "J", "XIV", "Pruitt", "tbe", "tHe", "1and"), each(1, 5))
  review = review_of("old {word} ".repeat(count), word_list: each("", word), suspects: word)
  expect suspected(review).join(" ") == "{word} ".repeat(count).trim()
  expect review.flagged_count() == count
}

test "a suspect matches in any capitals, with or without a possessive, and across lines" {
  (listed, scanned) = each(
    (each("modem", "MODEM", "Modem’s"), each("modem", "MoDem", "MODEM'S", "Mo-\r\n dem's")),
    (each("O'Héa", "o’he\u{301}a"), "O’HÉA"),
    (each("Weiß", "WEISS"), each("Weiß", "WEISS")),
  )
  expect review_of(scanned, suspects: listed).doubt_at(0) == :suspect
}

test "a list of suspects gives just its words, as a word list does" {
  review = review_of("be fore before", suspects: "\u{feff}be-\r\nfore,")
  expect suspected(review) == ["be", "fore"] and review.flagged_count() == 2
}

test "a suspect isn't flagged as half of a word, or as a piece of a known one" {
  text =
    each("be-\nfore", "may-\nbe", "be-\nknown", "be\u{ad}fore", "Mc-\nKay", "Mc\u{ad}Kay-\nowned")
  review = review_of(text, "McKay", suspects: "be fore Mc Kay owned")
  expect flagged(review).is_empty() and review.flagged_count() == 0
}

test "pieces are matched one at a time if they spell no known word, and never together" {
  expect suspected(review_of("Anglo-\nSaxon 1-\n2", suspects: "Saxon 1")) == ["Saxon", "1"]
  expect flagged(review_of("be\u{ad}fore", suspects: "before")).is_empty()
}

test "a suspect that a fix put in is flagged where it was scanned, and no fixed place is" {
  var review = review_of("be arid", "bc>be be>Be be> be>arid", suspects: "be arid")
  expect suspected(review) == ["be", "arid"] and review.flagged_count() == 2

  // Typing it back unfixes it.
  review.decide(:fix([1], "be"))
  expect review.doubt_at(1) == :suspect and review.flagged_count() == 3
}

test "a keep clears a suspect everywhere until it's undone, whichever text it was made in" {
  (kept, text) = (each("be", "Be", "BE's"), "be Be BE be's")
  var review = review_of(text, kept, suspects: "be")
  expect flagged(review).is_empty() and review.flagged_count() == 0
  _ = review.undo()
  expect suspected(review).size == 5
  expect flagged(review_of(text, suspects: "be", others: [notes_of(kept)])).is_empty()
}

test "a suspect that a kept name doesn't excuse is still said to be on the list" {
  review = review_of("horne HORNE", "Horne", suspects: "horne")
  expect suspected(review) == ["horne"] and review.flagged_count() == 1
}

test "a suspect is offered just where it was before" {
  review = review_of("bc Pruitl", suspects: "be Pruitt")
  expect review.suggestions_at(0)[0].text == "be"
  expect review.suggestions_at(1).all(each => each.text != "Pruitt")
}

// The judging of each of these words rests on another: as its half, its whole or a likelier word.
const entwined_words = """
  be bc be-
  known McKay Mc-
  Kay be\u{ad}fore before horne home Harrnon Harmon Harmon Harmon rnill mill 1 I
  """

test "suspects change no other word's flag, and no word's suggestions" (picks: Picks, here: Picks) {
  plain = review_of(entwined_words, teachings_of(here))
  listed = picks.map(pick => plain.scan.spellings[pick % plain.scan.spellings.size])
  suspects = listed.map(each => each.text).join(" ")
  wary = review_of(entwined_words, teachings_of(here), suspects: suspects)
  for word in 0..plain.scan.words.size {
    expect wary.suggestions_at(word) == plain.suggestions_at(word)
    if listed.all(each => each.key != plain.scan.spelling_of(word).key) {
      expect wary.doubt_at(word) == plain.doubt_at(word)
    }
  }

  expect wary.flagged_count() == flagged(wary).size
}

const misread_he = "Then be said that it would be late."

test "a common word that's a suspect is flagged, and is fixed and undone like any other"
    with scenarios {
  on_machine(() => {
    plain = open_text(misread_he)
    press(plain, "", " 0 doubtful")
    quit(plain, "q")

    process = open_text(misread_he, suspects: "be")
    press(process, "", " 2 doubtful")
    for text in ["be is on your list of suspects.", "│ 1 he "] {
      expect screen(process).contains(text)
    }

    press(process, "\r", " 1 doubtful")
    press(process, "s", "Saved")
    expect learned(screen(process)) == "b→h×1"
    expect read_file("page.corrected.txt") == "Then he said that it would be late."
    press(process, "u", " 2 doubtful")
    expect learned(screen(process)) == "nothing"
  })
}

test "a listed word that's a suspect is fixed in each of its forms" with scenarios {
  on_machine(() => {
    text = "The modem mill, the MODEM school and the Modem's mo-\ndem roof."
    process = open_text(text, word_list: "modem", suspects: "Modem")
    press(process, "", " 4 doubtful")
    press(process, "\r\r\r\r", " 0 doubtful")
    expect_copy(process, "", "The modern mill, the MODERN school and the Modern's mo-\ndern roof.")
  })
}

test "a suspect is still offered, and isn't flagged where it's put in or is half of a word"
    with scenarios {
  on_machine(() => {
    process = open_text("It may bc so, be-\nfore long, and be well.", suspects: "be")
    press(process, "", " 2 doubtful")
    for text in ["bc looks like", "1 be   2 by   3 he"] { expect screen(process).contains(text) }
    press(process, "\r", " 1 doubtful")
    press(process, "", "be is on your list of suspects.")
    press(process, "\x1b[C", "well isn't in doubt.")
    expect_copy(process, "", "It may be so, be-\nfore long, and be well.")
  })
}

test "a number can be a suspect" with scenarios {
  on_machine(() => {
    process = open_text("Then 1 went home in 1861 with 1 horse.", suspects: "1")
    press(process, "", " 2 doubtful")
    press(process, "\r", " 1 doubtful")
    expect_copy(process, "", "Then I went home in 1861 with 1 horse.")
  })
}

test "Tab stops at the suspects of every list, and an empty list flags nothing" with scenarios {
  on_machine(() => {
    plain = open_text("Pruitt saw be had tbe arid land.", word_list: "arid", suspects: "")
    press(plain, "", " 2 doubtful")
    quit(plain, "q")
    write_file("first.txt", "be\ntbe\n")
    write_file("second.txt", "arid\nbe\n")
    process = start("page.txt --words words.txt --suspects first.txt --suspects second.txt")
    press(process, "", " 4 doubtful")
    press(process, "", "Pruitt is rare")
    for word in ["be", "tbe", "arid"] {
      press(process, "\t", "│ {word} is on your list of suspects.")
    }
  })
}

test "a repeats the fix of a suspect" with scenarios {
  on_machine(() => {
    process = open_text("He came arid went arid came.", word_list: "arid", suspects: "arid")
    press(process, "", " 2 doubtful")
    press(process, "\ra", " 0 doubtful")
    expect_copy(process, "", "He came and went and came.")
  })
}

test "suspects go into neither the progress nor the notebook" with scenarios {
  on_machine(() => {
    quit(open_text(misread_he, with_notebook, suspects: "be"), "\rqn")
    for (option, doubtful) in [("", 0), (" --suspects suspects.txt", 1)] {
      process = start("page.txt{option} {with_notebook}")
      press(process, "", " {doubtful} doubtful")
      expect learned(screen(process)) == "b→h×1"
      quit(process, "qn")
    }

    press(open_text("It will be so.", with_notebook, "other.txt"), "", " 0 doubtful")
  })
}

test "a suspect that was kept isn't flagged when the job resumes" with scenarios {
  on_machine(() => {
    first = open_text(misread_he, suspects: "be")
    press(first, "", " 2 doubtful")
    quit(first, "kq")
    again = open_text(misread_he, suspects: "be")
    press(again, "", " 0 doubtful")
    press(again, "u", " 2 doubtful")
  })
}

test "the sample can have suspects" with scenarios {
  on_machine(() => {
    write_file("wary.txt", "the")
    press(start("--suspects wary.txt"), "", " is on your list of suspects.")
  })
}

test "a list of suspects is refused as a word list is" with scenarios {
  (arguments, reason) = each(
    ("--suspects missing.txt", `"missing.txt": no such file`),
    ("--suspects little.txt", `"little.txt" is in UTF-16`),
    ("--suspects blank.txt --suspects big.txt --notebook new", `"big.txt" is in UTF-16`),
    ("--suspects blank.txt --notebook blank.txt", "this run already uses"),
    ("--suspects list.lock --notebook list", "this run already uses"),
  )
  on_machine(() => {
    write_file("little.txt", [0xff, 0xfe, 'b', 0, 'e', 0])
    write_file("big.txt", [0xfe, 0xff, 0, 'b', 0, 'e'])
    write_file("list.lock", "")
    expect_clean_refusal("town.txt {arguments}", reason)
  })
}
