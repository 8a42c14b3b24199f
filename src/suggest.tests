import ./helpers/reviews { suggested, suggested_after }
import ./helpers/styles { Source, Style }

test "suggestions come from the common words, the text and the reader's list" {
  expect suggested("rnill")[0] == "mill"
  expect suggested("Thackray Thackrav")[0] == "Thackray"
  expect suggested("gristrnill", word_list: "gristmill") == ["gristmill"]
  expect suggested("zzzzzzzz").is_empty() and suggested("a".repeat(1000)).is_empty()
}

test "a word that the text uses more is likelier" {
  expect suggested("hill hill hill xill")[0] == "hill"
    and suggested("mill mill mill xill")[0] == "mill"
}

test "a few fixes of rn to m lift similar repairs to the top" {
  text = "rnill tirne frorn {"learn ".repeat(300)} tearn"
  expect suggested(text)[..2] == ["learn", "team"]
  expect suggested(text, fixes: "mill time from")[..2] == ["team", "learn"]
}

test "a different reader's fixes lift different repairs" {
  expect suggested("mill mill rnat tirne rnay rnill", fixes: "mill mill hat tihe hay")[0] == "hill"
}

test "two letters for one are learned even if no look-alike has them" {
  text = "loolc booth boolc"
  expect suggested(text)[0] != "book" and suggested(text, fixes: "look")[0] == "book"
}

test "what the reader chose for this word comes first, the commonest choice before the others" {
  expect suggested("rnill rnill rnill Rnill", fixes: "forge shop shop")[..3]
    == ["Shop", "Forge", "Mill"]
}

test "a word that the reader typed is suggested elsewhere" {
  expect suggested("Pruxtt Pruitl", fixes: "Pruitt") == ["Pruitt", "Fruit", "Fruits"]
}

test "one of the scanner's mistakes isn't offered for another" {
  expect not suggested("t1me t1me t1me t1mc").has("t1me")
}

test "a number with letters in it is read as a number" {
  expect suggested(each("18O2", "l8o2", "I802"))[0] == "1802"
  expect suggested("18x2").is_empty() and suggested("1802").is_empty()
}

test "words that have run together are parted" {
  expect suggested("ofthe")[0] == "of the" and suggested("Itwas")[0] == "It was"
}

test "a well-worn habit is offered for a name that's in no vocabulary" {
  text = "rnill tirne frorn Harrnon"
  expect not suggested(text, fixes: "mill time").has("Harmon")
  expect suggested(text, fixes: "mill time from")[0] == "Harmon"
}

test "a fix that changed the possessive comes first for that very spelling, and for no other" {
  (scanned, typed) = each(("it's", "its"), ("rniller’s", "miller's"), ("TOWN's", "TOWN'S"))
  expect suggested("{scanned} {scanned}", fixes: typed).first() == typed
  expect suggested("rniller's rniller", fixes: "millers")[0] == "miller"
}

test "three fixes lift a name that the scanner has misread more often than not" {
  expect suggested("rnill tirne frorn Sams Sarns Sarns", fixes: "mill time from")[0] == "Sams"
}

test "three fixes of any look-alike lift its repair, however often the text has the misreading" {
  habit =
    each(look_alikes.filter(each => (each.seen + each.meant).bytes.all(byte => byte.is_letter())))
  (seen, meant) = ("Qa{habit.seen}j ", "Qa{habit.meant}j ")
  teaching = "xq{habit.seen}q ".repeat(3)
  text = teaching + meant.repeat(each(1, 3)) + seen.repeat(each(1, 2, 7))
  expect suggested(text, fixes: "xq{habit.meant}q ".repeat(3)).first() == meant.trim()
}

test "a suggestion keeps the scanned word's curly apostrophe" {
  expect suggested("didn’l")[0] == "didn’t"
}

test "a suggestion has the scanned word's apostrophes, wherever and however it was learned" {
  (word, misread) = each(("ne'er", "ne'ev"), ("O'Leary's", "O'Learv's"), ("FO'C'SLE", "FO'C'SLF"))
  (source, there, here) = (each(Source.all), each("'", "’"), each("'", "’"))
  found = source.suggested(
    word.replace("'", there),
    misread.replace("'", there),
    misread.replace("'", here),
  )
  expect found[0] == word.replace("'", here)
}

// Each digit, and the letters that it's misread as.
const digit_forms = ["0oO", "1lIi", "2zZ", "3", "4", "5sS", "6", "7", "8bB", "9"]

test "a decade comes first with its ending as scanned, whichever digits were misread" {
  (year, ending) = (each("1580", "1900", "2010"), each("s", "S"))
  misread = year.bytes.map(digit => "{each(digit_forms[digit - '0'].char_list())}").join("")
  if misread.bytes.count(byte => byte.is_letter()) is 1..=3 {
    expect suggested(misread + ending).first() == year + ending
  }
}

test "only the reader's own fix of the word comes before its decade" {
  expect suggested("l860s l860s", fixes: "18605")[..2] == ["18605", "1860s"]

  text = "17s 18s 19s {"18605 l860a 1860S ".repeat(300)} l860s"
  expect suggested(text, fixes: "175 185 195", word_list: "18605 l860a")[0] == "1860s"
}

test "nothing else is offered as a decade" {
  for word in [
    "l86s", "l865s", "l8600s", "l860ss", "l860x", "x860s", "o860s", "so1os", "lobos", "é860s",
  ] {
    expect not suggested(word).any(text => text.ends_with("0s"))
  }
}

// A letter in a number, and the digit that it's usually taken for.
table Smudge | letter: Str | usual: Text? {
  s          | "S"         | "5"
  l          | "l"         | "1"
  r          | "R"         | none
}

// A number picks the digit that the letter was fixed to.
type DigitFixes = List<(Smudge, u8)> where it.size <= 6

const fixed_digits: List<Text> = ["8", "5", "1"]

// Returns each digit that a letter may be read as, and how often it was fixed to that.
fn Smudge.digits(self, fixes: DigitFixes) -> Map<Text, Int> {
  var digits = Map<Text, Int>()
  if @usual is some(digit) { digits[digit] = 0 }
  for (smudge, pick) in fixes {
    if smudge == self { digits.increment(fixed_digits[pick % fixed_digits.size]) }
  }

  digits
}

test "numbers and decades that any fixes give come first, by those fixes, whatever else is known" (
  fixes: DigitFixes,
  one: Smudge,
  other: Smudge,
  frequent: u8,
  is_listed: Bool,
) {
  (last, ending) = each(("7", ""), ("0", ""), ("0", "s"), ("0", "S"), ("0", "’s"))
  known = "1{fixed_digits[frequent % 3]}{fixed_digits[frequent / 3 % 3]}{last}{ending} "
  teaching = fixes.map(((smudge, _)) => "33{smudge.letter}33 ").join("")
  found = suggested(
    "{teaching}{known.repeat(300)}1{one.letter}{other.letter}{last}{ending}",
    fixes.map(((_, pick)) => "33{fixed_digits[pick % fixed_digits.size]}33 ").join(""),
    if is_listed { known } else { "" },
  )

  var taught = Map<Text, (Int, Int)>()
  for first, first_times in one.digits(fixes) {
    for second, second_times in other.digits(fixes) {
      times = (first_times, second_times)
      if times != (0, 0) { taught["1{first}{second}{last}{ending}"] = times }
    }
  }

  expect found.size >= min(taught.size, max_suggestions)
  for at, text in found.first_items(taught.size) {
    times = taught.get(text) else panic("{text} comes before a number that the fixes give")
    for rival, (first, second) in taught {
      if first >= times.0 and second >= times.1 and (first, second) != times {
        expect found[..at].has(rival)
      }
    }
  }
}

test "one more fix decides between two digits, however many there have been" {
  (more, fewer) = each(("8", "5"), ("5", "8"))
  fixes = "1{more}61 ".repeat(201) + "1{fewer}61 ".repeat(200)
  expect suggested("{"1S61 ".repeat(401)}1S47", fixes)[..2] == ["1{more}47", "1{fewer}47"]
}

test "the text settles a tie between two digits, and the reader's fix of the word comes first" {
  expect suggested("1S61 1S62 1847 1S47", fixes: "1861 1562")[..2] == ["1847", "1547"]
  expect suggested("1S61 1S62 1S47 1S47", fixes: "1861 1862 1347")[..2] == ["1347", "1847"]
}

test "a confusion of any shape can make a number or a decade, of a word with a digit" {
  expect suggested("18li1 19li2", fixes: "1841")[0] == "1942"
  expect suggested("18^61 18^47", fixes: "1861")[0] == "1847"
  expect suggested("18U 19U", fixes: "1811")[0] == "1911"
  expect suggested("1860a l870a", fixes: "1860s")[0] == "1870s"
  expect suggested("1S61 lSS7", fixes: "1861")[0] == "1887"
  expect not suggested("1S61 lSSl", fixes: "1861").has("1881")
}

test "a fix of a digit, or of something missing, changes no other number" {
  expect suggested("1361 1S37", fixes: "1861")[0] == "1537"
  expect suggested("1860 1S70", fixes: each("1860s", "18602"))[0] == "1570"
}

test "a likelier word still comes before a number, and so does a decade" {
  expect suggested("1S61 1oss", fixes: "1861")[0] == "loss"
  expect suggested("1S61 l870s", fixes: "1861")[..2] == ["1870s", "18708"]
}

test "a letter that has been fixed to every digit neither hides a decade nor stalls a long word" {
  (teaching, fixes) = ("3R3 ".repeat(10), List.filled_by(10, digit => "3{digit}3").join(" "))
  expect suggested("{teaching}3R3 R86Rs", "{fixes} 393")[..2] == ["1860s", "2860s"]
  expect suggested("{teaching}3R3 1{"R".repeat(47)}", "{fixes} 393")[0] == "1{"9".repeat(47)}"
}

// What may follow a word in a fix.
const fix_endings: List<Text> = [",", ".", "'s", "’S", "'", "”", ")", " ", "-", "—"]

type Endings = List<u8> where 1 <= it.size <= 3

fn ending_of(picks: Endings) -> Text {
  picks.map(pick => fix_endings[pick % fix_endings.size]).join("")
}

// Whether the text is a letter or a digit, and then just one possessive.
fn ends_well(text: Str, possessive: Str) -> Bool {
  stem = text.strip_suffix(possessive) else return false
  last = stem.char_list().last() else return false
  (unicode.is_letter(last) or last.is_digit()) and not written.fold(stem).ends_with("'s")
}

test "however a word was fixed, its possessive is offered that word with just the possessive" (
  picks: Endings,
  there: Style,
  here: Style,
) {
  (possessive, misread) =
    (each("'s", "’s", "'S"), each("zqxj Zqxj ZQXJ", "harrnon Harrnon HARRNON"))
  meant = "harmon Harmon HARMON"
  page = "{there.pick(misread)} {here.pick(misread)}{possessive}"
  fix = Correction.of(there.pick(meant) + ending_of(picks)) else panic("it's one line")
  found = suggested_after(page, [:fix([0], fix)])
  expect found[0] == here.pick(meant) + possessive
  expect found.all(text => ends_well(text, possessive))
}

test "nor does a guess or a known word get a possessive after punctuation or another" (
  picks: Endings,
) {
  fix = Correction.of("zzqqz{ending_of(picks)}") else panic("it's one line")
  page = "zzqqzxj zzqqzxj zzqqzxj Harmon's's Harmonxj's"
  found = suggested_after(page, [:fix([0, 1, 2], fix), :keep(3)])
  expect found.has("Harmon's") and found.all(text => ends_well(text, "'s"))
}

test "a possessive that the reader typed after punctuation is offered again just as it was" {
  expect suggested("Jq's Jq's", fixes: "Jr.'s")[0] == "Jr.'s"
  expect suggested("Jq's JQ'S", fixes: "Jr.'s").all(text => ends_well(text, "'S"))
}

test "a possessive that's dropped doesn't make a heading's capitals pass for a name's own" {
  expect suggested("ZQXJ zqxj's", fixes: "HARMON's's")[0] == "harmon's"
}

test "a fix with no word in it gets no possessive" {
  expect suggested("zqxj zqxj's", fixes: "—") == ["—"]
}

test "fixes that differ only in their punctuation count together for the possessive" {
  text = "Zqxj Zqxj Zqxj Zqxj Zqxj Zqxj's"
  expect suggested(text, fixes: "Adams Adams Harmon, Harmon (Harmon)") == ["Harmon's", "Adams's"]
  expect suggested("Zqxj Zqxj", fixes: "Harmon,") == ["Harmon,"]
}

test "five likelier words don't crowd out the number that the reader's confusions give" {
  words = suggested("3ill")
  expect words.size == 5 and suggested("l861 3ill", fixes: "1861") == words[..4] + ["3111"]
  expect suggested("l861 {"3ill ".repeat(6)}", fixes: "1861 a b c d e") == ["a", "b", "c", "d", "e"]
}
