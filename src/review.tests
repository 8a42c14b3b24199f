import ./helpers/reviews { flagged, review_of }
import ./helpers/scraps { Scraps, gap_bytes, scanned_text }
import ./lessons { Repair }

test "a surname that's kept stops being flagged, however it's written" {
  var review = review_of("McKay met Pruitt. McKay's son left.")
  expect flagged(review) == ["McKay", "Pruitt", "McKay's"]
  review.decide(:keep(0))
  expect flagged(review) == ["Pruitt"] and review.flagged_count() == 1
}

test "a kept word is no longer flagged in other capitals, as a possessive or across lines" {
  forms = each(
    ["Pruitt", "PRUITT", "pruitt", "PruITT", "Pru-\nitt", "PRU-\r\n ITT"],
    ["O'Héa", "O’HÉA", "o'he\u{301}a"],
    ["Ζηκος", "ΖΗΚΟΣ", "ζηκος"],
  )
  endings = ["", "'s", "’S"]
  var review = review_of("{each(forms)}{each(endings)} Wetherby {each(forms)}{each(endings)}")
  expect flagged(review).size == 3
  review.decide(:keep(0))
  expect flagged(review) == ["Wetherby"] and review.flagged_count() == 1
}

test "undo takes back one decision at a time, the last first" {
  var review = review_of("Pruitt met Wetherby")
  review.decide(:keep(0))
  review.decide(:keep(2))
  expect review.undo() == :keep(2) and flagged(review) == ["Wetherby"]
  expect review.undo() == :keep(0) and flagged(review) == ["Pruitt", "Wetherby"]
  expect review.undo() is none
}

test "a fix changes one word, and a later fix of that word overrules it" {
  var review = review_of("the rnill and the rnill")
  review.decide(:fix([1], "hill"))
  review.decide(:fix([1], "mill"))
  expect review.text_of(1) == "mill" and review.text_of(4) == "rnill"
  expect flagged(review) == ["rnill"] and review.flagged_count() == 1
  expect review.lessons.choices.repairs["rnill"]
    == Map.of_pairs([(Repair { seen: "rnill", meant: "mill" }, 1)])

  review.decide(:fix([1], "rnill"))
  expect review.lessons == Lessons {}
}

test "a frequent word is flagged once the reader has fixed it somewhere" {
  var review = review_of("Pruxtt Pruxtt Pruxtt and Pruitt")
  expect flagged(review) == ["Pruitt"]
  review.decide(:fix([0], "Pruitt"))
  expect flagged(review) == ["Pruxtt", "Pruxtt"]
}

test "fixing a common word doesn't put it in doubt elsewhere" {
  var review = review_of("be said it would be so")
  review.decide(:fix([0], "he"))
  expect flagged(review).is_empty()
}

test "dropping a possessive doesn't put the word itself in doubt" {
  var review = review_of("Pruitt's Pruitt Pruitt Pruitt's")
  review.decide(:fix([0], "Pruitts"))
  expect flagged(review).is_empty()
}

test "the corrected text differs only in the words that were fixed" {
  gaps: List<List<u8>> = [
    [0xef, 0xbb, 0xbf, '\t'],
    copy ",  \r\n\r\n".bytes,
    [' ', 0x93],
    [0, '\r'],
  ]
  var review = review_of(concat([gaps[0], "tbe", gaps[1], "tbe", gaps[2], "rnill", gaps[3]]))
  review.decide(:fix([2], "mill"))
  review.decide(:keep(1))
  review.decide(:fix([0], "the"))
  expect review.corrected() == concat([gaps[0], "the", gaps[1], "tbe", gaps[2], "mill", gaps[3]])
}

test "a confusion that's been fixed twice puts frequent words in doubt, until it's undone" {
  var review = review_of("loolc talce boolc boolc boolc")
  review.decide(:fix([0], "look"))
  expect flagged(review) == ["talce"]
  review.decide(:fix([1], "take"))
  expect flagged(review) == ["boolc", "boolc", "boolc"]
  _ = review.undo()
  expect flagged(review) == ["talce"]
}

test "keeping a surname doesn't hide a misreading that has the same letters" {
  var review = review_of("Mr. Horne went horne to HORNE")
  review.decide(:keep(1))
  expect flagged(review) == ["horne"]
  expect review.suggestions_at(3).any(suggestion => suggestion.text == "home")
  review.restore([:keep(3)])
  expect flagged(review).is_empty()
}

// A number picks a word. `retype` puts a word back as it was scanned.
type Step = fix(u8) | retype(u8) | keep(u8) | undo
type Steps = List<Step> where it.size <= 12

// Returns whether the last of these steps that changed this word fixed it.
fn is_fixed_after(steps: [Step], word: Size, word_count: Size) -> Bool {
  last = steps.last_where(step => step is :fix(pick) | :retype(pick) and pick % word_count == word)
  last is some(:fix(_))
}

test "the copy and the confusions follow the decisions that stand" (scraps: Scraps, steps: Steps) {
  var review = review_of(scanned_text(scraps)), standing = List<Step>()
  for step in steps {
    match step {
      :fix(pick) => review.decide(:fix([pick % scraps.size], scraps[pick % scraps.size].0.meant))
      :retype(pick) =>
        review.decide(:fix([pick % scraps.size], review.scan.text_of(pick % scraps.size)))
      :keep(pick) => review.decide(:keep(pick % scraps.size))
      :undo => _ = review.undo()
    }

    if step is :undo { _ = standing.pop() } else { standing.push(step) }
  }

  var expected = List<u8>(), lessons = Map<Text, Int>()
  for word, (scrap, gap) in scraps {
    is_fixed = is_fixed_after(standing, word, scraps.size)
    expected.extend(concat([if is_fixed { scrap.fixed } else { scrap.scanned }, gap_bytes(gap)]))
    if is_fixed {
      for lesson in scrap.lessons.words() { lessons.increment(lesson.replace("_", " ")) }
    }

    is_kept = standing.any(step => step is :keep(pick) and scraps[pick % scraps.size].0 == scrap)
    if is_kept or is_fixed { expect review.doubt_at(word) is none }
  }

  expect review.corrected() == expected
  expect Map.of_pairs(
    review.lessons.confusions.map((each, times) => ("{each.seen}>{each.meant}", Int(times)))
  ) == lessons
  expect review.flagged_count() == flagged(review).size
}

test "undo puts back every flag and every suggestion" (scraps: Scraps, pick: u8, text: Correction) {
  var review = review_of(scanned_text(scraps))
  review.decide(:fix([0], scraps[0].0.meant))
  before = List.filled_by(scraps.size, word => (review.doubt_at(word), review.suggestions_at(word)))
  review.decide(:fix([pick % scraps.size], text))
  _ = List.filled_by(scraps.size, word => review.suggestions_at(word))
  _ = review.corrected()
  _ = review.undo()
  expect List.filled_by(scraps.size, word => (review.doubt_at(word), review.suggestions_at(word)))
    == before
}

test "a fix of nothing but the capitals flags no other spelling, and teaches no confusion" {
  var review = review_of("pruitt pruitt Pruitt the the")
  review.decide(:fix([0], "Pruitt"))
  review.decide(:fix([3], "The"))
  expect flagged(review) == ["pruitt"] and review.lessons.confusions.is_empty()
}

test "a name's inner capitals aren't doubted because a heading or a list has it in another way" {
  var review = review_of("MCKAV McKay McKay McKay")
  review.decide(:fix([0], "MCKAY"))
  expect flagged(review).is_empty()

  expect flagged(review_of("MacDonald", word_list: "Macdonald\nMacDonald\n")).is_empty()
}

// A name, and the ways that a heading and other lists may have it.
table Name  | own: Str   | headings: Str       | others: Str {
  mckay     | "McKay"    | "MCKAY McKAY"       | "Mckay mckay"
  de_lancey | "deLancey" | "DELANCEY DeLANCEY" | "DeLancey delancey"
}

type Source = listed | typed

// Returns the word list and the decisions that make each spelling known from its source.
fn teaching(known: [(Text, Source)]) -> (Text, Text) {
  (
    known.filter(each => each.1 is :listed).map(each => each.0).join("\n"),
    known.filter(each => each.1 is :typed).map(each => "zzzzzzzz>{each.0} ").join(""),
  )
}

test "a spelling that was listed or typed isn't flagged, whatever other capitals were" {
  name = each(Name.all)
  rival = each("{name.headings} {name.others}".words().map(word => "{word}"))
  known: List<(Text, Source)> = [(name.own, each(Source.all)), (rival, each(Source.all))]
  (word_list, decided) = teaching(each(known, known.reversed()))
  expect flagged(review_of("{name.own} {name.own}'s", decided, word_list)).is_empty()
}

test "a heading's capitals don't put the text's own spelling in doubt, or excuse another" {
  name = each(Name.all)
  heading = each(name.headings.words().map(word => "{word}"))
  stray = name.own.replace("c", "C")
  (word_list, decided) = teaching([(heading, each(Source.all))])
  review = review_of("{"{name.own} ".repeat(3)}{stray}", decided, word_list)
  expect flagged(review) == [stray]
}

test "a kept name isn't flagged in a heading that has two capitals for one of its letters" {
  names =
    each("Weiß WEISS", "Weiß WEISS-\nOWNED", "Weiß WEIS\u{ad}S", "WEISS Weiß", "Scoﬁeld SCOFIELD")
  var review = review_of(names)
  review.decide(:keep(0))
  expect flagged(review).is_empty()
}

test "a name is flagged elsewhere once it's fixed, though its possessive was typed straight" {
  var review = review_of("Pruxtt’s Pruxtt’s Pruxtt")
  review.decide(:fix([0], "Pruitt's"))
  expect flagged(review) == ["Pruxtt’s", "Pruxtt"]
}

test "a fix flags a frequent word elsewhere just if it changed more than the possessive" {
  ending = each("'s", "’s", "'S")
  (name, typed_ending) = (each("Pruxtt", "Pruitt", "Pruxt"), each("'s", "’s", "’S", "s", "s'", ""))
  var review = review_of("Pruxtt{ending} Pruxtt{ending} PRUXTT")
  review.decide(:fix([0], name + typed_ending))

  // A fix of just the possessive's capital flags the one other place with that very spelling.
  is_recased =
    typed_ending is "'s" | "’s" | "’S" and typed_ending.last_bytes(1) != ending.last_bytes(1)
  expect review.flagged_count() == if name != "Pruxtt" { 2 } else if is_recased { 1 } else { 0 }
}

// A confusion of each shape that no look-alike covers, and a name before and after it's put right.
table Taught  | seen: Str | meant: Str | misread: Str | right: Str {
  one_for_one | "g"       | "q"        | "Marguand"   | "Marquand"
  two_for_one | "lc"      | "k"        | "Lcimball"   | "Kimball"
  one_for_two | "w"       | "vv"       | "Sawides"    | "Savvides"
  extra       | "j"       | ""         | "Pruittj"    | "Pruitt"
  missing     | ""        | "é"        | "Duprs"      | "Duprés"
  one_of_two  | "lc"      | "k"        | "Alcolc"     | "Alcok"
  everywhere  | "lc"      | "k"        | "Lcirlcby"   | "Kirkby"
  overlapping | "ll"      | "u"        | "Alllby"     | "Aluby"
}

// Returns the decisions that fix this confusion in so many other words.
fn Taught.fixes(self, times: Size) -> Text { "xq{@seen}q>xq{@meant}q ".repeat(times) }

test "a frequent name is a likely error just if three fixes make it another word of the text" {
  (taught, times, count) = (each(Taught.all), each(2, 3), each(0, 1, 5))
  other = each("{taught.right} ", "{unicode.upper(taught.right)}'S ")
  text = "{taught.misread} ".repeat(3) + other.repeat(count)
  review = review_of("xq{taught.seen}q ".repeat(3 - times) + text, taught.fixes(times))
  expect review.doubt_at(3)?.is_likely_error == if times == 3 and count > 0 { true } else { none }
}

test "three fixes put no listed or kept name in doubt" {
  taught = each(Taught.all)
  text = "{taught.misread} {taught.right}"
  expect review_of(text, taught.fixes(3), taught.misread).doubt_at(3) is none

  var review = review_of(text, taught.fixes(3))
  expect review.doubt_at(3)?.is_likely_error == true
  review.decide(:keep(3))
  expect review.doubt_at(3) is none
}

test "a name is offered whether or not three fixes put it in doubt" {
  taught = each(Taught.all)
  text = "{taught.misread}x {"{taught.misread} ".repeat(each(1, 3))}{each("", taught.right)}"
  review = review_of(text, taught.fixes(3))
  expect review.suggestions_at(3).any(suggestion => suggestion.text == taught.misread)
}

// What else may speak for a spelling that was replaced.
type Cover = nothing | listed | kept | typed

test "a fix of capitals flags just the spelling that it replaced, unless something covers that" {
  forms: List<Correction> = ["émigré", "Émigré", "ÉMIGRÉ"]
  (seen, meant, other, cover) = (each(forms), each(forms), each(forms), each(Cover.all))
  if seen == meant { return }

  (ending, places) = (each("", "'s"), forms.flat_map(form => ["{form}", "{form}’s"]))
  text = "{seen}{ending} {other} zzzzzzzz {places.join(" ")}"
  var review = review_of(text, word_list: if cover is :listed { other } else { "" })
  if cover is :kept { review.decide(:keep(1)) }
  review.decide(:fix([0], meant + ending))
  if cover is :typed { review.decide(:fix([2], other)) }

  is_covered = cover is :listed | :kept or (cover is :typed and other == seen)
  for at, place in places {
    expect review.doubt_at(3 + at)
      == if place.starts_with(seen) and not is_covered { :fixed_elsewhere } else { none }
  }
}

test "a fix flags other places for its capitals, and not for its apostrophes or its possessive" {
  for (text, fix, expected) in [
    ("PRUITT's PRUITT's PRUITT PRUITT'S", "PRUITT'S", "PRUITT's"),
    ("o’hara o’hara O’Hara", "O'Hara", "o’hara"),
    ("pruitt's pruitt Pruitt", "Pruitt", "pruitt"),
    ("O’Hara O’Hara O’Hara", "O'Hara", ""),
    ("Pruitt’s Pruitt’s Pruitt", "Pruitt", ""),
  ] {
    var review = review_of(text)
    review.decide(:fix([0], fix))
    expect flagged(review).join(" ") == expected
  }
}
