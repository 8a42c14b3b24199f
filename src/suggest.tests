import random
import ./helpers/reviews { suggested, suggested_after }
import ./lessons { Correction, Decision }
import ./review { Review }
import ./scan { Scan }

test "suggestions come from the common words, the text and the reader's list" {
  expect suggested("rnill")[0] == "mill"
  expect suggested("Thackray Thackrav")[0] == "Thackray"
  expect suggested("gristrnill", word_list: "gristmill") == ["gristmill"]
  expect suggested("zzzzzzzz").is_empty() and suggested("a".repeat(1000)).is_empty()
}

test "a word that the text uses more is likelier" {
  expect suggested("hill hill hill xill")[0] == "hill"
    and suggested("mill mill mill xill")[0] == "mill"
}

test "a few fixes of rn to m lift similar repairs to the top" {
  text = "rnill tirne frorn {"learn ".repeat(300)} tearn"
  expect suggested(text)[..2] == ["learn", "team"]
  expect suggested(text, fixes: "mill time from")[..2] == ["team", "learn"]
}

test "a different reader's fixes lift different repairs" {
  expect suggested("mill mill rnat tirne rnay rnill", fixes: "mill mill hat tihe hay")[0] == "hill"
}

test "two letters for one are learned even if no look-alike has them" {
  text = "loolc booth boolc"
  expect suggested(text)[0] != "book" and suggested(text, fixes: "look")[0] == "book"
}

test "what the reader chose for this word comes first, the commonest choice before the others" {
  expect suggested("rnill rnill rnill Rnill", fixes: "forge shop shop")[..3]
    == ["Shop", "Forge", "Mill"]
}

test "a word that the reader typed is suggested elsewhere" {
  expect suggested("Pruxtt Pruitl", fixes: "Pruitt") == ["Pruitt", "Fruit", "Fruits"]
}

test "a suggestion has the word's capitals and its possessive" {
  expect suggested("Tirne")[0] == "Time" and suggested("TIRNE")[0] == "TIME"
  expect suggested("rniller’s")[0] == "miller’s" and suggested("tHe")[0] == "the"
  expect suggested("Iike")[0] == "like"
    and suggested("OId")[0] == "Old"
    and suggested("l")[0] == "I"
  expect suggested("McKay McKay McKay McKav")[0] == "McKay"
}

test "one of the scanner's mistakes isn't offered for another" {
  expect not suggested("t1me t1me t1me t1mc").has("t1me")
}

test "a number with letters in it is read as a number" {
  expect suggested(each("18O2", "l8o2", "I802"))[0] == "1802"
  expect suggested("18x2").is_empty() and suggested("1802").is_empty()
}

test "words that have run together are parted" {
  expect suggested("ofthe")[0] == "of the" and suggested("Itwas")[0] == "It was"
}

test "a well-worn habit is offered for a name that's in no vocabulary" {
  text = "rnill tirne frorn Harrnon"
  expect not suggested(text, fixes: "mill time").has("Harmon")
  expect suggested(text, fixes: "mill time from")[0] == "Harmon"
}

test "a fix that changed the capitals is offered again as it was typed" {
  expect suggested("Bnd Bnd", fixes: "and")[0] == "and"
    and suggested("IH IH", fixes: "in")[0] == "in"
}

// A word in lower case, with a first capital and in capitals: as the scanner misreads it, and as it
// should then be offered.
table Sample | misread: Str                 | meant: Str {
  common     | "tbe Tbe TBE"                | "the The THE"
  unlisted   | "tannerv Tannerv TANNERV"    | "tannery Tannery TANNERY"
  first_part | "rnoraine Rnoraine RNORAINE" | "moraine Moraine MORAINE"
  name       | "rnary Rnary RNARY"          | "mary Mary MARY"
  accented   | "émigrc Émigrc ÉMIGRC"       | "émigré Émigré ÉMIGRÉ"
  apostrophe | "ne'ev Ne'ev NE'EV"          | "ne'er Ne'er NE'ER"
  possessive | "sextou's Sextou’s SEXTOU'S" | "sexton's Sexton’s SEXTON'S"
}

type Style = lower_case | first_capital | capitals

fn Style.pick(self, forms: Str) -> Text { forms.words().list()[Int(self)] }

// Each way that the program can come to know a word.
type Source = same_fix | other_fix | kept | listed | text

// Returns the suggestions for `scanned`, once `word` is known from this source. For `same_fix`,
// that's as the fix of `misread`.
fn Source.suggested(self, word: Str, misread: Str, scanned: Str) -> List<Text> {
  match self {
    :same_fix => suggested("{misread} {scanned}", fixes: word)
    :other_fix => suggested("zzzzzzzzzzzz {scanned}", fixes: word)
    :kept => suggested_after("{word} {scanned}", [:keep(0)])
    :listed => suggested(scanned, word_list: word)
    :text => suggested("{word} {word} {word} {scanned}")
  }
}

test "a suggestion has the scanned word's capitals, wherever and however it was learned" {
  (sample, source) = (each(Sample.all), each(Source.all))
  (there, here) = (each(Style.all), each(Style.all))
  (word, misread) = (there.pick(sample.meant), there.pick(sample.misread))
  expect source.suggested(word, misread, here.pick(sample.misread))[0] == here.pick(sample.meant)
}

// A word as it's known, and a misreading of it whose capitals are themselves in doubt.
table Oddity    | known: Str                | scanned: Str {
  inner_capital | "tannery Tannery TANNERY" | "tanNerv"
  last_capital  | "tannery Tannery TANNERY" | "TannerV"
  one_for_l     | "lamprey Lamprey LAMPREY" | "1amprey"
  i_for_l       | "lamprey Lamprey LAMPREY" | "Iamprey"
  l_for_t       | "tannery Tannery TANNERY" | "lannery"
  five_for_s    | "sexton Sexton SEXTON"    | "5exton"
  run_together  | "tannery Tannery TANNERY" | "oftannery"
}

test "a heading or the start of a sentence changes nothing about what's offered elsewhere" {
  (oddity, source) = (each(Oddity.all), each(Source.all))

  // In a list, a first capital marks a name.
  styles: List<Style> = if source is :listed { [:capitals] } else { [:first_capital, :capitals] }
  (plain, scanned) = (Style.lower_case.pick(oddity.known), oddity.scanned)
  misread = unicode.upper(scanned)
  for style in styles {
    expect source.suggested(style.pick(oddity.known), misread, scanned)
      == source.suggested(plain, misread, scanned)
  }
}

test "inner capitals are kept from every source, unless the scanned word is in capitals" {
  (source, here) = (each(Source.all), each(Style.all))
  (word, misread) = each(
    ("McKay", "mckav Mckav MCKAV"),
    ("O'Leary", "o'learv O'learv O'LEARV"),
    ("deLancey", "delancev Delancev DELANCEV"),
    ("mRNA", "rnrna Rnrna RNRNA"),
  )

  expect source.suggested(word, Style.first_capital.pick(misread), here.pick(misread))[0]
    == if here is :capitals { unicode.upper(word) } else { word }
}

test "a heading doesn't hide the inner capitals that a name has elsewhere" {
  heading = each("MCKAY", "McKAY")
  expect suggested("MCKAV Mckav", fixes: heading, word_list: "McKay")[0] == "McKay"
  expect suggested("MCKAV McKay Mckav", fixes: heading)[0] == "McKay"
  expect suggested("MCKAV McKav MeKay", fixes: "{heading} McKay")[0] == "McKay"
  expect suggested("MCKAV Mckav", fixes: heading)[0] == "Mckay"
  expect suggested("Mckav", word_list: "MCKAY McKay")[0] == "McKay"
}

test "a stray capital doesn't pass for a word's own" {
  expect suggested("tanNery", word_list: "TANNERY")[0] == "tannery"
  expect suggested("Tannery Tannery TanNery tannerv", word_list: "TANNERY")[0] == "tannery"

  // A job that's resumed may have fixes like these.
  expect suggested("tbe Tbe", fixes: "tHE")[0] == "The"
  expect suggested("tannerv TANNERY Tannerv", fixes: "tANNERY")[0] == "Tannery"
}

test "a first digit, l or I becomes a capital in a listed name, or as an I that's never small" {
  expect suggested("8oston")[0] == "Boston" and suggested("5aid")[0] == "said"
  expect suggested("5prague", word_list: "Sprague")[0] == "Sprague"
  expect suggested("Sprague 5prague")[0] == "sprague"
  expect suggested("lnto")[0] == "into" and suggested("l", word_list: "i")[0] == "I"
  expect suggested("Inkwell Inkwell inkwell lnkwell")[0] == "inkwell"
  expect suggested("Ihese")[0] == "These" and suggested("L'II l'II", fixes: "I'LL")[0] == "I'll"
  (source, word) = (each(Source.all), each("Ingalls", "INGALLS"))
  expect source.suggested(word, "LNGALLS", "lngalls")[0] == "Ingalls"
}

test "capitals after a first digit or l put the whole word in capitals" {
  expect suggested("0F")[0] == "OF" and suggested("lTS")[0] == "ITS"
}

test "each word of a suggestion gets its capitals from the scan" {
  for (scanned, expected) in [
    ("oldmill", "old mill"),
    ("Oldmill", "Old mill"),
    ("oldMill", "old Mill"),
  ] {
    fix = Decision.fix([0], each("OLD MILL", "Old Mill"))
    expect suggested_after("OLDMILL {scanned}", [fix])[0] == expected
  }

  expect suggested("ofLondon").has("of London") and suggested("andI").has("and I")
  expect suggested("Ofmckay", word_list: "McKay").has("Of McKay")
  expect suggested("PRUITTS Pruitts", fixes: "PRUITT'S")[0] == "Pruitt's"
  expect suggested("WELLKNOWN wellknown", fixes: "WELL-KNOWN")[0] == "well-known"
}

test "any fix is offered first for the same word in other capitals" (fix: Correction) {
  if written.fold(fix) == "" or written.fold(fix) == "tbe" { return }

  scanned = each("tbe", "Tbe", "tBe")
  first = suggested_after("TBE {scanned}", [:fix([0], fix)])[0]
  expect unicode.fold_full(unicode.upper(first)) == unicode.fold_full(unicode.upper(fix))
}

test "a fix of nothing but the capitals is offered again" {
  expect suggested("THe THe", fixes: "THE")[0] == "THE"
  expect suggested("thackray thackray", fixes: "Thackray").first() == "Thackray"
}

test "a fix in a heading doesn't outrank the capitals that were typed for this very spelling" {
  expect suggested("BND Bnd Bnd", fixes: "AND and")[0] == "and"
}

test "whatever was typed for this very spelling comes first, however it's fixed in other capitals" {
  spellings = ["tbe", "Tbe", "TBE", "tHe", "THe"]
  words = ["the", "The", "THE", "tHE"]
  (scanned, typed) = (each(spellings), each(words))
  (other, other_fix) = (each(spellings), each(words))
  if other == scanned { return }

  found = suggested("{other} {other} {scanned} {scanned}", "{other_fix} {other_fix} {typed}")
  expect found[0] == typed
}

test "a word that's listed in capitals is still parted from its neighbor" {
  expect suggested("oftannery", word_list: "TANNERY")[0] == "of tannery"
}

test "a fix that changed the possessive comes first for that very spelling, and for no other" {
  (scanned, typed) = each(("it's", "its"), ("rniller’s", "miller's"), ("TOWN's", "TOWN'S"))
  expect suggested("{scanned} {scanned}", fixes: typed).first() == typed
  expect suggested("rniller's rniller", fixes: "millers")[0] == "miller"
}

test "a capital from a heading doesn't settle a tie between two words" {
  expect suggested("Iiaa Aaa HAA AAA liaa") == ["haa", "Iiaa"]
}

test "three fixes lift a name that the scanner has misread more often than not" {
  expect suggested("rnill tirne frorn Sams Sarns Sarns", fixes: "mill time from")[0] == "Sams"
}

test "three fixes of any look-alike lift its repair, however often the text has the misreading" {
  habit =
    each(look_alikes.filter(each => (each.seen + each.meant).bytes.all(byte => byte.is_letter())))
  (seen, meant) = ("Qa{habit.seen}j ", "Qa{habit.meant}j ")
  teaching = "xq{habit.seen}q ".repeat(3)
  text = teaching + meant.repeat(each(1, 3)) + seen.repeat(each(1, 2, 7))
  expect suggested(text, fixes: "xq{habit.meant}q ".repeat(3)).first() == meant.trim()
}

test "a suggestion keeps the scanned word's curly apostrophe" {
  expect suggested("didn’l")[0] == "didn’t"
}

test "a suggestion has the scanned word's apostrophes, wherever and however it was learned" {
  (word, misread) = each(("ne'er", "ne'ev"), ("O'Leary's", "O'Learv's"), ("FO'C'SLE", "FO'C'SLF"))
  (source, there, here) = (each(Source.all), each("'", "’"), each("'", "’"))
  found = source.suggested(
    word.replace("'", there),
    misread.replace("'", there),
    misread.replace("'", here),
  )
  expect found[0] == word.replace("'", here)
}

test "a heading's capital after an apostrophe doesn't go into the text below" {
  expect suggested("O'Clocl o'clocl", fixes: "O'Clock")[0] == "o'clock"
}

test "a word that's listed in lower case takes no capitals from a heading that gives each part one" {
  (word, headed, misread, headed_misread) = each(
    ("o'clock", "O'Clock", "o'clocl", "O'Clocl"),
    ("ne'er", "Ne'Er", "ne'ev", "Ne'Ev"),
    ("fo'c'sle", "Fo'C'Sle", "fo'c'slc", "Fo'C'Slc"),
  )

  (source, start) = (each(Source.same_fix, :other_fix, :kept, :text), each(word[..1], headed[..1]))
  (there, decisions): (Str, List<Decision>) = match source {
    :same_fix => (headed_misread, [:fix([0], headed)])
    :other_fix => ("zzzzzzzzzzzz", [:fix([0], headed)])
    :kept => (headed, [:keep(0)])
    else => (headed, [])
  }

  expect suggested_after("{there} {start}{misread[1..]}", decisions, word)[0] == start + word[1..]
}

// Each digit, and the letters that it's misread as.
const digit_forms = ["0oO", "1lIi", "2zZ", "3", "4", "5sS", "6", "7", "8bB", "9"]

test "a decade comes first with its ending as scanned, whichever digits were misread" {
  (year, ending) = (each("1580", "1900", "2010"), each("s", "S"))
  misread = year.bytes.map(digit => "{each(digit_forms[digit - '0'].char_list())}").join("")
  if misread.bytes.count(byte => byte.is_letter()) is 1..=3 {
    expect suggested(misread + ending).first() == year + ending
  }
}

test "only the reader's own fix of the word comes before its decade" {
  expect suggested("l860s l860s", fixes: "18605")[..2] == ["18605", "1860s"]

  text = "17s 18s 19s {"18605 l860a 1860S ".repeat(300)} l860s"
  expect suggested(text, fixes: "175 185 195", word_list: "18605 l860a")[0] == "1860s"
}

test "nothing else is offered as a decade" {
  for word in [
    "l86s", "l865s", "l8600s", "l860ss", "l860x", "x860s", "o860s", "so1os", "lobos", "é860s",
  ] {
    expect not suggested(word).any(text => text.ends_with("0s"))
  }
}

// A letter in a number, and the digit that it's usually taken for.
table Smudge | letter: Str | usual: Text? {
  s          | "S"         | "5"
  l          | "l"         | "1"
  r          | "R"         | none
}

// A number picks the digit that the letter was fixed to.
type DigitFixes = List<(Smudge, u8)> where it.size <= 6

const fixed_digits: List<Text> = ["8", "5", "1"]

// Returns each digit that a letter may be read as, and how often it was fixed to that.
fn Smudge.digits(self, fixes: DigitFixes) -> Map<Text, Int> {
  var digits = Map<Text, Int>()
  if @usual is some(digit) { digits[digit] = 0 }
  for (smudge, pick) in fixes {
    if smudge == self { digits.increment(fixed_digits[pick % fixed_digits.size]) }
  }

  digits
}

test "numbers and decades that any fixes give come first, by those fixes, whatever else is known" (
  fixes: DigitFixes,
  one: Smudge,
  other: Smudge,
  frequent: u8,
  is_listed: Bool,
) {
  (last, ending) = each(("7", ""), ("0", ""), ("0", "s"), ("0", "S"), ("0", "’s"))
  known = "1{fixed_digits[frequent % 3]}{fixed_digits[frequent / 3 % 3]}{last}{ending} "
  teaching = fixes.map(((smudge, _)) => "33{smudge.letter}33 ").join("")
  found = suggested(
    "{teaching}{known.repeat(300)}1{one.letter}{other.letter}{last}{ending}",
    fixes.map(((_, pick)) => "33{fixed_digits[pick % fixed_digits.size]}33 ").join(""),
    if is_listed { known } else { "" },
  )

  var taught = Map<Text, (Int, Int)>()
  for first, first_times in one.digits(fixes) {
    for second, second_times in other.digits(fixes) {
      times = (first_times, second_times)
      if times != (0, 0) { taught["1{first}{second}{last}{ending}"] = times }
    }
  }

  expect found.size >= min(taught.size, max_suggestions)
  for at, text in found.first_items(taught.size) {
    times = taught.get(text) else panic("{text} comes before a number that the fixes give")
    for rival, (first, second) in taught {
      if first >= times.0 and second >= times.1 and (first, second) != times {
        expect found[..at].has(rival)
      }
    }
  }
}

test "one more fix decides between two digits, however many there have been" {
  (more, fewer) = each(("8", "5"), ("5", "8"))
  fixes = "1{more}61 ".repeat(201) + "1{fewer}61 ".repeat(200)
  expect suggested("{"1S61 ".repeat(401)}1S47", fixes)[..2] == ["1{more}47", "1{fewer}47"]
}

test "the text settles a tie between two digits, and the reader's fix of the word comes first" {
  expect suggested("1S61 1S62 1847 1S47", fixes: "1861 1562")[..2] == ["1847", "1547"]
  expect suggested("1S61 1S62 1S47 1S47", fixes: "1861 1862 1347")[..2] == ["1347", "1847"]
}

test "a confusion of any shape can make a number or a decade, of a word with a digit" {
  expect suggested("18li1 19li2", fixes: "1841")[0] == "1942"
  expect suggested("18^61 18^47", fixes: "1861")[0] == "1847"
  expect suggested("18U 19U", fixes: "1811")[0] == "1911"
  expect suggested("1860a l870a", fixes: "1860s")[0] == "1870s"
  expect suggested("1S61 lSS7", fixes: "1861")[0] == "1887"
  expect not suggested("1S61 lSSl", fixes: "1861").has("1881")
}

test "a fix of a digit, or of something missing, changes no other number" {
  expect suggested("1361 1S37", fixes: "1861")[0] == "1537"
  expect suggested("1860 1S70", fixes: each("1860s", "18602"))[0] == "1570"
}

test "a likelier word still comes before a number, and so does a decade" {
  expect suggested("1S61 1oss", fixes: "1861")[0] == "loss"
  expect suggested("1S61 l870s", fixes: "1861")[..2] == ["1870s", "18708"]
}

test "a letter that has been fixed to every digit neither hides a decade nor stalls a long word" {
  (teaching, fixes) = ("3R3 ".repeat(10), List.filled_by(10, digit => "3{digit}3").join(" "))
  expect suggested("{teaching}3R3 R86Rs", "{fixes} 393")[..2] == ["1860s", "2860s"]
  expect suggested("{teaching}3R3 1{"R".repeat(47)}", "{fixes} 393")[0] == "1{"9".repeat(47)}"
}

// Each true is an "l", and each false another letter.
type Ells = List<Bool> where 2 <= it.size <= 6

test "whichever l's were read as I, a suggestion goes by the other letters" (
  ells: Ells,
  misread: Ells,
  source: Source,
  there: Style,
  here: Style,
) {
  letters = List.filled_by(ells.size, at => if ells[at] { "l" } else { "qwzjkx"[at..at + 1] })
  word = "y{letters.join("")}"
  forms = "{word} Y{word[1..]} {unicode.upper(word)}"
  meant = here.pick(forms)
  var scanned = "", hidden = 0
  for at in 0..meant.size {
    is_misread = word[at] == 'l' and misread.get(at - 1) == true and hidden < 3
    scanned.add(if is_misread { "I" } else { meant[at..at + 1] })
    if is_misread { hidden += 1 }
  }

  if hidden == 0 or (hidden == 3 and word.size <= 4) { return }

  // One capital alone, at the start, may only open a sentence.
  expected = if here is :capitals and hidden == ells.size { "Y{word[1..]}" } else { meant }
  elsewhere = there.pick(forms)
  found = source.suggested(elsewhere, scanned.replace("I", "i"), scanned)
  expect found.first_where(each => written.fold(each) == word) == expected
}

test "an I for an l shows no case at the start of a word, or of a later one" {
  expect suggested("IOW")[0] == "LOW" and suggested("Iow")[0] == "low"
  expect suggested("IO", word_list: "lo")[0] == "LO"
  expect suggested("AIIIN aIIin", fixes: "ALL-IN")[0] == "all-in"
  expect suggested("ai AI", fixes: "all")[0] == "All"
    and suggested("iii III", fixes: "ill")[0] == "Ill"
}

test "a possessive's capital is one of those other letters" {
  expect suggested("AII'S").has("ALL'S") and suggested("AII's").has("All's")
  expect suggested("HAII's").has("HALL's") and suggested("o O'S", fixes: "ox")[0] == "Ox'S"
}

// What may follow a word in a fix.
const fix_endings: List<Text> = [",", ".", "'s", "’S", "'", "”", ")", " ", "-", "—"]

type Endings = List<u8> where 1 <= it.size <= 3

fn ending_of(picks: Endings) -> Text {
  picks.map(pick => fix_endings[pick % fix_endings.size]).join("")
}

// Whether the text is a letter or a digit, and then just one possessive.
fn ends_well(text: Str, possessive: Str) -> Bool {
  stem = text.strip_suffix(possessive) else return false
  last = stem.char_list().last() else return false
  (unicode.is_letter(last) or last.is_digit()) and not written.fold(stem).ends_with("'s")
}

test "however a word was fixed, its possessive is offered that word with just the possessive" (
  picks: Endings,
  there: Style,
  here: Style,
) {
  (possessive, misread) =
    (each("'s", "’s", "'S"), each("zqxj Zqxj ZQXJ", "harrnon Harrnon HARRNON"))
  meant = "harmon Harmon HARMON"
  page = "{there.pick(misread)} {here.pick(misread)}{possessive}"
  fix = Correction.of(there.pick(meant) + ending_of(picks)) else panic("it's one line")
  found = suggested_after(page, [:fix([0], fix)])
  expect found[0] == here.pick(meant) + possessive
  expect found.all(text => ends_well(text, possessive))
}

test "nor does a guess or a known word get a possessive after punctuation or another" (
  picks: Endings,
) {
  fix = Correction.of("zzqqz{ending_of(picks)}") else panic("it's one line")
  page = "zzqqzxj zzqqzxj zzqqzxj Harmon's's Harmonxj's"
  found = suggested_after(page, [:fix([0, 1, 2], fix), :keep(3)])
  expect found.has("Harmon's") and found.all(text => ends_well(text, "'s"))
}

test "a possessive that the reader typed after punctuation is offered again just as it was" {
  expect suggested("Jq's Jq's", fixes: "Jr.'s")[0] == "Jr.'s"
  expect suggested("Jq's JQ'S", fixes: "Jr.'s").all(text => ends_well(text, "'S"))
}

test "a possessive that's dropped doesn't make a heading's capitals pass for a name's own" {
  expect suggested("ZQXJ zqxj's", fixes: "HARMON's's")[0] == "harmon's"
}

test "a fix with no word in it gets no possessive" {
  expect suggested("zqxj zqxj's", fixes: "—") == ["—"]
}

test "fixes that differ only in their punctuation count together for the possessive" {
  text = "Zqxj Zqxj Zqxj Zqxj Zqxj Zqxj's"
  expect suggested(text, fixes: "Adams Adams Harmon, Harmon (Harmon)") == ["Harmon's", "Adams's"]
  expect suggested("Zqxj Zqxj", fixes: "Harmon,") == ["Harmon,"]
}

// The names have the fewest capitals first, and are followed by what isn't a name's own spelling.
const delamars: List<Text> = ["Delamar", "DeLamar", "DeLaMar", "DeLAMAR", "DELAMAR", "delamar"]

// These differ in more than their capitals, or are common words too.
const odd_listings: List<Text> = [
  "O'Hara", "O’Hara", "O’hara", "o’hara", "O'HARA'S", "Brown", "BROWN", "BrOwn", "MaRy", "MARY",
]

type Listings = List<u8> where 1 <= it.size <= 6

// Returns the suggestions for each word of the text.
fn suggested_with(word_lists: [[Text]], text: Str) -> List<List<Text>> {
  lists = word_lists.map(list => copy list.join("\n").bytes)
  review = Review.new(Scan.new(copy text.bytes), lists)
  List.filled_by(review.scan.words.size, word => review.suggestions_at(word).map(each => each.text))
}

test "neither the order of the listed words nor that of the lists changes a suggestion" (
  picks: Listings,
  seed: u8,
) {
  words = each(delamars, odd_listings)
  var listed = picks.map(pick => words[pick % words.size]), rng = random.new(seed)
  text = "DeLamav delamav 0elamar ofDeLaMar DELAMAV Delamar 0'Hara o'harn O’harn 8rown BrOwu MaRv"
  expected = suggested_with([listed], text)
  rng.shuffle(edit listed)
  cut = rng.below(listed.size + 1)
  expect suggested_with([listed[..cut], listed[cut..]], text) == expected
}

test "of a name's listed spellings, the scanned one comes first, or else the plainest" (
  picks: Listings,
) {
  listed = picks.map(pick => delamars[pick % 5])
  names = delamars[..4].filter(name => listed.has(name))
  if names.is_empty() { return }

  (meant, possessive) = (each(delamars), each("", "’s"))
  scanned = each("{meant[..6]}{if meant.ends_with("r") { "v" } else { "V" }}", "0{meant[1..]}")
  [found] = suggested_with([listed], scanned + possessive) else panic("it's one word")
  if names.size == 1 {
    expect [found] == suggested_with([names], scanned + possessive)
  } else if meant == "DELAMAR" or (meant == "DeLAMAR" and not names.has(meant)) {
    expect found == ["DELAMAR{possessive}"]
  } else {
    expect found[0] == (if names.has(meant) { meant } else { names[0] }) + possessive
    expect meant == "DeLAMAR" or Set.of(found) == Set.of(names.map(name => name + possessive))
  }
}

test "a name that's listed twice is matched wherever it's offered" {
  word_list = "Macdonald MacDonald"
  expect suggested(each("rnacDonald", "MacOonald", "MacDonaId"), word_list: word_list)[0]
    == "MacDonald"
  expect suggested(each("Mac0onald", "Macclonald"), word_list: word_list)[0] == "Macdonald"
  expect suggested("metMacDonald", word_list: word_list)[0] == "met MacDonald"
  expect suggested("MacDonalcl Macdonalcl", "MacDonald", word_list)[0] == "Macdonald"
  expect suggested("Macdonalcl MacDonalcl", "Macdonald", word_list)[0] == "MacDonald"
  expect suggested("Macdonalcl macdonalcl", "MacDonald", word_list)[0] == "MacDonald"
  expect suggested("0’hara", word_list: "O'Hara O'hara")[..2] == ["O’hara", "O’Hara"]
}

test "a name that's common, or listed in lower case too, is offered as any word is" {
  expect suggested("8aldwin", word_list: "BALDWIN Baldwin baldwin") == ["baldwin"]
  expect suggested("MacDonalcl", word_list: "MacDonald macdonald Macdonald") == ["Macdonald"]
  expect suggested("8rOwn", word_list: "Brown BrOwn")[0] == "brown"
}

test "five likelier words don't crowd out the number that the reader's confusions give" {
  words = suggested("3ill")
  expect words.size == 5 and suggested("l861 3ill", fixes: "1861") == words[..4] + ["3111"]
  expect suggested("l861 {"3ill ".repeat(6)}", fixes: "1861 a b c d e") == ["a", "b", "c", "d", "e"]
}
