// The possessives and apostrophes that suggestions get.
import unicode
import server/scenarios
import ./helpers/machine { expect_copy, on_machine, open_text, press, screen }
import ./helpers/reviews { suggested, suggested_after }
import ./helpers/screens { correct_to }
import ./helpers/styles { Source, Style }
import ./lessons { Correction }

test "a suggestion keeps the scanned word's curly apostrophe" {
  expect suggested("didn’l")[0] == "didn’t"
}

test "a suggestion has the scanned word's apostrophes, wherever and however it was learned" {
  (word, misread) = each(("ne'er", "ne'ev"), ("O'Leary's", "O'Learv's"), ("FO'C'SLE", "FO'C'SLF"))
  (source, there, here) = (each(Source.all), each("'", "’"), each("'", "’"))
  found = source.suggested(
    word.replace("'", there),
    misread.replace("'", there),
    misread.replace("'", here),
  )
  expect found[0] == word.replace("'", here)
}

test "a fix that changed the possessive comes first for that very spelling, and for no other" {
  (scanned, typed) = each(("it's", "its"), ("rniller’s", "miller's"), ("TOWN's", "TOWN'S"))
  expect suggested("{scanned} {scanned}", fixes: typed).first() == typed
  expect suggested("rniller's rniller", fixes: "millers")[0] == "miller"
}

// What may follow a word in a fix.
const fix_endings: List<Text> = [",", ".", "'s", "’S", "'", "”", ")", " ", "-", "—"]

type Endings = List<u8> where 1 <= it.size <= 3

fn ending_of(picks: Endings) -> Text {
  picks.map(pick => fix_endings[pick % fix_endings.size]).join("")
}

// Whether the text is a letter or a digit, and then just one possessive.
fn ends_well(text: Str, possessive: Str) -> Bool {
  stem = text.strip_suffix(possessive) else return false
  last = stem.char_list().last() else return false
  (unicode.is_letter(last) or last.is_digit()) and not written.fold(stem).ends_with("'s")
}

test "however a word was fixed, its possessive is offered that word with just the possessive" (
  picks: Endings,
  there: Style,
  here: Style,
) {
  (possessive, misread) =
    (each("'s", "’s", "'S"), each("zqxj Zqxj ZQXJ", "harrnon Harrnon HARRNON"))
  meant = "harmon Harmon HARMON"
  page = "{there.pick(misread)} {here.pick(misread)}{possessive}"
  fix = Correction.of(there.pick(meant) + ending_of(picks)) else panic("it's one line")
  found = suggested_after(page, [:fix([0], fix)])
  expect found[0] == here.pick(meant) + possessive
  expect found.all(text => ends_well(text, possessive))
}

test "nor does a guess or a known word get a possessive after punctuation or another" (
  picks: Endings,
) {
  fix = Correction.of("zzqqz{ending_of(picks)}") else panic("it's one line")
  page = "zzqqzxj zzqqzxj zzqqzxj Harmon's's Harmonxj's"
  found = suggested_after(page, [:fix([0, 1, 2], fix), :keep(3)])
  expect found.has("Harmon's") and found.all(text => ends_well(text, "'s"))
}

test "a possessive that the reader typed after punctuation is offered again just as it was" {
  expect suggested("Jq's Jq's", fixes: "Jr.'s")[0] == "Jr.'s"
  expect suggested("Jq's JQ'S", fixes: "Jr.'s").all(text => ends_well(text, "'S"))
}

test "a possessive that's dropped doesn't make a heading's capitals pass for a name's own" {
  expect suggested("ZQXJ zqxj's", fixes: "HARMON's's")[0] == "harmon's"
}

test "a fix with no word in it gets no possessive" {
  expect suggested("zqxj zqxj's", fixes: "—") == ["—"]
}

test "fixes that differ only in their punctuation count together for the possessive" {
  text = "Zqxj Zqxj Zqxj Zqxj Zqxj Zqxj's"
  expect suggested(text, fixes: "Adams Adams Harmon, Harmon (Harmon)") == ["Harmon's", "Adams's"]
  expect suggested("Zqxj Zqxj", fixes: "Harmon,") == ["Harmon,"]
}

test "a fix that ends in a comma or a possessive isn't given another after it" with scenarios {
  (text, fix, expected) = each(
    ("Mr. Harrnon came to Harrnon's mill.", "Harmon,", "Mr. Harmon, came to Harmon's mill."),
    ("Mr. Harrnon mill was Harrnon's own.", "Harmon's", "Mr. Harmon's mill was Harmon's own."),
  )
  on_machine(() => {
    process = open_text(text)
    press(process, correct_to(fix), " 1 doubtful")
    expect not screen(process).contains("{fix}'s")
    press(process, "\r", " 0 doubtful")
    expect_copy(process, "", expected)
  })
}
