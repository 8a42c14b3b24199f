// The flags of words that hyphens have parted. pieces.tests has the fixes of such words.
import server/scenarios { write_file }
import ./helpers/machine { expect_copy, on_machine, open_text, press }
import ./helpers/reviews { flagged, review_of }

test "a kept name isn't flagged as half of a compound at the end of a line" {
  var review = review_of("McKay had a McKay-\nowned mill")
  review.decide(:keep(0))
  expect flagged(review).is_empty()
}

test "a frequent misreading is still flagged as half of a compound" {
  expect flagged(review_of("rnill rnill rnill-\nowner rnill")).has("rnillowner")
}

test "a compound that's no word is flagged just if one of its halves is" {
  (first, second) = (
    each("old", "McKay", "McKay's", "O'Hara", "B12", "19th", "rnill", "1and", "tHe", "Pruitt"),
    each("owned", "deLancey", "rnill", "1and", "tHe", "pruitt"),
  )

  halves = "{first} {second} ".repeat(each(1, 3))
  var review = review_of("{first}-\n{second} {halves}")
  for kept in each<List<Size>>([], [1], [2], [1, 2]) { review.decide(:keep(kept)) }
  expect (review.doubt_at(0) is none) == (review.doubt_at(1) is none and review.doubt_at(2) is none)
}

const partings = ["-\n", "- \r\n  ", "¬\r", "\u{2010}\n", "\u{ad}\n", "\u{ad}", "\u{ad}\u{ad}"]

test "a kept or listed word isn't flagged, wherever and however it's parted" {
  (word, at) = (each("McKay's", "DeLaMar", "PRUITT", "pruitt", "B12x4"), each(1..4))
  rest = word[at..at + 1] + each("", "-\n", "\u{ad}") + word[at + 1..]
  text = word[..at] + each(partings) + rest
  expect flagged(review_of(text, word_list: word)).is_empty()

  var review = review_of("{word} Wetherby {text}")
  before = flagged(review)
  review.decide(:keep(0))
  expect flagged(review) == ["Wetherby"] and review.flagged_count() == 1
  _ = review.undo()
  expect flagged(review) == before and review.flagged_count() == before.size
}

// In these texts, "/" is a line break and "·" a soft hyphen.
fn parted(text: Str) -> Text { text.replace("/", "\n").replace("·", "\u{ad}") }

test "nothing else between two pieces makes them one word" {
  gap = each(" ", "-", "/", "- ", "--/", "-//", "· ", " ·", "-·", "-/-", ",-/")
  expect flagged(review_of(parted("Mc{gap}Kay"), word_list: "McKay")) == ["Mc", "Kay"]
}

test "pieces stay flagged if their word is merely frequent, or would be flagged itself" {
  expect flagged(review_of(parted("McKay McKay McKay Mc-/Kay"))) == ["Mc", "Kay"]
  expect flagged(review_of(parted("riv{each("·", "-/")}Er"))) == ["riv", "Er"]
  expect flagged(review_of(parted("hor·ne"), word_list: "Horne")) == ["hor", "ne"]
  expect flagged(review_of(parted("set·tle·mcnt"))) == ["tle", "mcnt"]
}

test "a parted word isn't flagged as half of a compound, and doesn't excuse the other half" {
  for text in ["Mc·Kay-/owned", "Mc-/Kay-/owned", "old-/Mc·Kay", "wa·ter-/pow·er"] {
    expect flagged(review_of(parted(text), word_list: "McKay")).is_empty()
  }

  expect flagged(review_of(parted("Mc·Kay-/ovvned"), word_list: "McKay")) == ["Kayovvned"]
  expect flagged(review_of(parted("Pruitt-/Mc-/Kay"), word_list: "McKay")) == ["Pruitt"]
}

test "pieces are judged as they were scanned, and a fix isn't repeated in a known word" {
  var review = review_of(parted("er riv·er riv·er riv·cr er"))
  review.decide(:fix([0], "or"))
  expect review.flagged_like(0) == [7]

  review.decide(:fix([1], "xx"))
  review.decide(:fix([6], "er"))
  expect flagged(review) == ["riv"] and review.flagged_count() == 1
}

const split_name = "McKay met Mc-\nKay's son and Kay."

test "a kept or listed name isn't flagged where a line's end parts it" with scenarios {
  on_machine(() => {
    process = open_text(split_name)
    press(process, "", " 4 doubtful")
    press(process, "k", " 1 doubtful")
    press(process, "", "│ Kay is")
    press(process, "u", " 4 doubtful")

    press(open_text(split_name, "--out other", word_list: "McKay"), "", " 1 doubtful")
  })
}

test "an earlier version's job that fixed half of such a name resumes" with scenarios {
  on_machine(() => {
    write_file(
      "page.corrected.txt.progress",
      `{"text_digest":"6160fe5c96a207c002fa66614e2d20601fcf1d2f923f6d5d02afeabbe7b7d40c",`
        + `"cursor":14,"decisions":[{"word":"Mc","at":[10],"fix":"Mac"}]}`,
    )
    expect_copy(open_text(split_name), "", "McKay met Mac-\nKay's son and Kay.")
  })
}

test "soft hyphens don't put a listed word in doubt" with scenarios {
  text = "The set\u{ad}tle\u{ad}ment lay by the riv\u{ad}er."
  on_machine(() => {
    process = open_text(text)
    press(process, "", " 0 doubtful")
    expect_copy(process, "", text)
  })
}

test "soft hyphens don't hide a misreading" with scenarios {
  on_machine(() => {
    process = open_text("The riv\u{ad}cr rose.")
    press(process, "", " 2 doubtful")
  })
}
