// The capitals that suggestions get. names.tests has more on names, and capitals_drawn.tests draws
// whole texts.
import server/scenarios
import ./helpers/machine { expect_copy, on_machine, open_text }
import ./helpers/reviews { last_suggestions, review_of, suggested, suggested_after }
import ./helpers/screens { correct_to }
import ./helpers/styles { Source, Style }
import ./lessons { Correction, Decision }

test "a suggestion has the word's capitals and its possessive" {
  expect suggested("Tirne")[0] == "Time" and suggested("TIRNE")[0] == "TIME"
  expect suggested("rniller’s")[0] == "miller’s" and suggested("tHe")[0] == "the"
  expect suggested("Iike")[0] == "like"
    and suggested("OId")[0] == "Old"
    and suggested("l")[0] == "I"
  expect suggested("McKay McKay McKay McKav")[0] == "McKay"
}

// A word in lower case, with a first capital and in capitals: as the scanner misreads it, and as it
// should then be offered.
table Sample | misread: Str                 | meant: Str {
  common     | "tbe Tbe TBE"                | "the The THE"
  unlisted   | "tannerv Tannerv TANNERV"    | "tannery Tannery TANNERY"
  first_part | "rnoraine Rnoraine RNORAINE" | "moraine Moraine MORAINE"
  name       | "rnary Rnary RNARY"          | "mary Mary MARY"
  accented   | "émigrc Émigrc ÉMIGRC"       | "émigré Émigré ÉMIGRÉ"
  apostrophe | "ne'ev Ne'ev NE'EV"          | "ne'er Ne'er NE'ER"
  possessive | "sextou's Sextou’s SEXTOU'S" | "sexton's Sexton’s SEXTON'S"
}

test "a suggestion has the scanned word's capitals, wherever and however it was learned" {
  (sample, source) = (each(Sample.all), each(Source.all))
  (there, here) = (each(Style.all), each(Style.all))
  (word, misread) = (there.pick(sample.meant), there.pick(sample.misread))
  expect source.suggested(word, misread, here.pick(sample.misread))[0] == here.pick(sample.meant)
}

// A word as it's known, and a misreading of it whose capitals are themselves in doubt.
table Oddity    | known: Str                | scanned: Str {
  inner_capital | "tannery Tannery TANNERY" | "tanNerv"
  last_capital  | "tannery Tannery TANNERY" | "TannerV"
  one_for_l     | "lamprey Lamprey LAMPREY" | "1amprey"
  i_for_l       | "lamprey Lamprey LAMPREY" | "Iamprey"
  l_for_t       | "tannery Tannery TANNERY" | "lannery"
  five_for_s    | "sexton Sexton SEXTON"    | "5exton"
  run_together  | "tannery Tannery TANNERY" | "oftannery"
}

test "a heading or the start of a sentence changes nothing about what's offered elsewhere" {
  (oddity, source) = (each(Oddity.all), each(Source.all))

  // In a list, a first capital marks a name.
  styles: List<Style> = if source is :listed { [:capitals] } else { [:first_capital, :capitals] }
  (plain, scanned) = (Style.lower_case.pick(oddity.known), oddity.scanned)
  misread = unicode.upper(scanned)
  for style in styles {
    expect source.suggested(style.pick(oddity.known), misread, scanned)
      == source.suggested(plain, misread, scanned)
  }
}

test "each word of a suggestion gets its capitals from the scan" {
  for (scanned, expected) in [
    ("oldmill", "old mill"),
    ("Oldmill", "Old mill"),
    ("oldMill", "old Mill"),
  ] {
    fix = Decision.fix([0], each("OLD MILL", "Old Mill"))
    expect suggested_after("OLDMILL {scanned}", [fix])[0] == expected
  }

  expect suggested("ofLondon").has("of London") and suggested("andI").has("and I")
  expect suggested("Ofmckay", word_list: "McKay").has("Of McKay")
  expect suggested("PRUITTS Pruitts", fixes: "PRUITT'S")[0] == "Pruitt's"
  expect suggested("WELLKNOWN wellknown", fixes: "WELL-KNOWN")[0] == "well-known"
}

test "a capital from a heading doesn't settle a tie between two words" {
  expect suggested("Iiaa Aaa HAA AAA liaa") == ["haa", "Iiaa"]
}

test "a word that's listed in capitals is still parted from its neighbor" {
  expect suggested("oftannery", word_list: "TANNERY")[0] == "of tannery"
}

test "a stray capital doesn't pass for a word's own" {
  expect suggested("tanNery", word_list: "TANNERY")[0] == "tannery"
  expect suggested("Tannery Tannery TanNery tannerv", word_list: "TANNERY")[0] == "tannery"

  // A job that's resumed may have fixes like these.
  expect suggested("tbe Tbe", fixes: "tHE")[0] == "The"
  expect suggested("tannerv TANNERY Tannerv", fixes: "tANNERY")[0] == "Tannery"
}

test "a heading's capital after an apostrophe doesn't go into the text below" {
  expect suggested("O'Clocl o'clocl", fixes: "O'Clock")[0] == "o'clock"
}

test "a word that's listed in lower case takes no capitals from a heading that gives each part one" {
  (word, headed, misread, headed_misread) = each(
    ("o'clock", "O'Clock", "o'clocl", "O'Clocl"),
    ("ne'er", "Ne'Er", "ne'ev", "Ne'Ev"),
    ("fo'c'sle", "Fo'C'Sle", "fo'c'slc", "Fo'C'Slc"),
  )

  (source, start) = (each(Source.same_fix, :other_fix, :kept, :text), each(word[..1], headed[..1]))
  (there, decisions): (Str, List<Decision>) = match source {
    :same_fix => (headed_misread, [:fix([0], headed)])
    :other_fix => ("zzzzzzzzzzzz", [:fix([0], headed)])
    :kept => (headed, [:keep(0)])
    else => (headed, [])
  }

  expect suggested_after("{there} {start}{misread[1..]}", decisions, word)[0] == start + word[1..]
}

test "a fix in a heading doesn't put its capitals into the text below" with scenarios {
  on_machine(() => {
    process = open_text("TBE OLD MILL\nIt stood by tbe river. Tbe water was low.")
    expect_copy(process, "\r\r\r", "THE OLD MILL\nIt stood by the river. The water was low.")
  })
}

test "a fix that opens a sentence doesn't put its capital in the middle of one" with scenarios {
  on_machine(() => {
    process = open_text("Vvater ran low, and the vvater was warm.")
    expect_copy(process, "\r\r", "Water ran low, and the water was warm.")
  })
}

test "a name that's kept in a heading is offered with a first capital below" with scenarios {
  on_machine(() => {
    process = open_text("THE THACKRAY FAMILY\nMrs. Tbackray's farm was sold.")
    expect_copy(process, "k\r", "THE THACKRAY FAMILY\nMrs. Thackray's farm was sold.")
  })
}

test "a word that's listed in capitals is offered in lower case" with scenarios {
  on_machine(() => {
    process = open_text("He sold the tannerv.", word_list: "TANNERY")
    expect_copy(process, "\r", "He sold the tannery.")
  })
}

test "a name that's typed in a heading is offered with a first capital below" with scenarios {
  on_machine(() => {
    process = open_text("CAPTAIN HARRNON\nCaptain Harrnon had a ship.")
    expect_copy(process, correct_to("HARMON") + "\r", "CAPTAIN HARMON\nCaptain Harmon had a ship.")
  })
}

test "a fix that changed the capitals is offered again as it was typed" {
  expect suggested("Bnd Bnd", fixes: "and")[0] == "and"
    and suggested("IH IH", fixes: "in")[0] == "in"
}

test "any fix is offered first for the same word in other capitals" (fix: Correction) {
  if written.fold(fix) == "" or written.fold(fix) == "tbe" { return }

  scanned = each("tbe", "Tbe", "tBe")
  first = suggested_after("TBE {scanned}", [:fix([0], fix)])[0]
  expect unicode.fold_full(unicode.upper(first)) == unicode.fold_full(unicode.upper(fix))
}

test "a fix of nothing but the capitals is offered again" {
  expect suggested("THe THe", fixes: "THE")[0] == "THE"
  expect suggested("thackray thackray", fixes: "Thackray").first() == "Thackray"
}

test "a fix in a heading doesn't outrank the capitals that were typed for this very spelling" {
  expect suggested("BND Bnd Bnd", fixes: "AND and")[0] == "and"
}

test "whatever was typed for this very spelling comes first, however it's fixed in other capitals" {
  spellings = ["tbe", "Tbe", "TBE", "tHe", "THe"]
  words = ["the", "The", "THE", "tHE"]
  (scanned, typed) = (each(spellings), each(words))
  (other, other_fix) = (each(spellings), each(words))
  if other == scanned { return }

  found = suggested("{other} {other} {scanned} {scanned}", "{other_fix} {other_fix} {typed}")
  expect found[0] == typed
}

test "what was typed for the very same spelling goes in as it was typed" with scenarios {
  on_machine(() => {
    process = open_text("Old harrnon met harrnon.")
    expect_copy(process, correct_to("Harmon") + "\r", "Old Harmon met Harmon.")
  })
}

test "a first digit, l or I becomes a capital in a listed name, or as an I that's never small" {
  expect suggested("8oston")[0] == "Boston" and suggested("5aid")[0] == "said"
  expect suggested("5prague", word_list: "Sprague")[0] == "Sprague"
  expect suggested("Sprague 5prague")[0] == "sprague"
  expect suggested("lnto")[0] == "into" and suggested("l", word_list: "i")[0] == "I"
  expect suggested("Inkwell Inkwell inkwell lnkwell")[0] == "inkwell"
  expect suggested("Ihese")[0] == "These" and suggested("L'II l'II", fixes: "I'LL")[0] == "I'll"
  (source, word) = (each(Source.all), each("Ingalls", "INGALLS"))
  expect source.suggested(word, "LNGALLS", "lngalls")[0] == "Ingalls"
}

test "capitals after a first digit or l put the whole word in capitals" {
  expect suggested("0F")[0] == "OF" and suggested("lTS")[0] == "ITS"
}

test "an I that was typed for a first digit is offered beside the small one that the text has" {
  var review = review_of("iaa iaa 1aa IAA 1aa")
  review.decide(:fix([2], "Iaa"))
  expect last_suggestions(review) == ["Iaa", "iaa"]
}

test "a first l or I may stand for the other" with scenarios {
  on_machine(() => {
    process = open_text("Mr. lngalls did not Iike it.", word_list: "Ingalls")
    expect_copy(process, "\r\r", "Mr. Ingalls did not like it.")
  })
}

// Each true is an "l", and each false another letter.
type Ells = List<Bool> where 2 <= it.size <= 6

test "whichever l's were read as I, a suggestion goes by the other letters" (
  ells: Ells,
  misread: Ells,
  source: Source,
  there: Style,
  here: Style,
) {
  letters = List.filled_by(ells.size, at => if ells[at] { "l" } else { "qwzjkx"[at..at + 1] })
  word = "y{letters.join("")}"
  forms = "{word} Y{word[1..]} {unicode.upper(word)}"
  meant = here.pick(forms)
  var scanned = "", hidden = 0
  for at in 0..meant.size {
    is_misread = word[at] == 'l' and misread.get(at - 1) == true and hidden < 3
    scanned.add(if is_misread { "I" } else { meant[at..at + 1] })
    if is_misread { hidden += 1 }
  }

  if hidden == 0 or (hidden == 3 and word.size <= 4) { return }

  // One capital alone, at the start, may only open a sentence.
  expected = if here is :capitals and hidden == ells.size { "Y{word[1..]}" } else { meant }
  elsewhere = there.pick(forms)
  found = source.suggested(elsewhere, scanned.replace("I", "i"), scanned)
  expect found.first_where(each => written.fold(each) == word) == expected
}

test "an I for an l shows no case at the start of a word, or of a later one" {
  expect suggested("IOW")[0] == "LOW" and suggested("Iow")[0] == "low"
  expect suggested("IO", word_list: "lo")[0] == "LO"
  expect suggested("AIIIN aIIin", fixes: "ALL-IN")[0] == "all-in"
  expect suggested("ai AI", fixes: "all")[0] == "All"
    and suggested("iii III", fixes: "ill")[0] == "Ill"
}

test "a possessive's capital is one of those other letters" {
  expect suggested("AII'S").has("ALL'S") and suggested("AII's").has("All's")
  expect suggested("HAII's").has("HALL's") and suggested("o O'S", fixes: "ox")[0] == "Ox'S"
}

test "an I for an l doesn't put a word in capitals" with scenarios {
  on_machine(() => {
    process = open_text("WeII, the MiII is old. AII say I'II go. THE OID HAII")
    expect_copy(process, "\r".repeat(6), "Well, the Mill is old. All say I'll go. THE OLD HALL")
  })
}
