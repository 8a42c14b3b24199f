import server/scenarios
import ./helpers/machine { on_machine, open_text, press, screen }
import ./helpers/screens { correct_to, learned }

fn taught(seen: Str, meant: Str) -> Text {
  confusions_between(seen, meant).map(each => "{each.seen}>{each.meant}").join(" ")
}

test "two letters that stand for one are one mistake" {
  expect taught("rnill", "mill") == "rn>m" and taught("colurnn", "column") == "rn>m"
  expect taught("harrnon", "harmon") == "rn>m" and taught("tlie", "the") == "li>h"
  expect taught("modem", "modern") == "m>rn"
}

test "so are two that no built-in look-alike covers" {
  expect taught("loolc", "look") == "lc>k" and taught("tirce", "tiæ") == "rce>æ"
}

test "a word may have several mistakes, even side by side" {
  expect taught("cornrnon", "common") == "rn>m rn>m"
  expect taught("tirnc", "time") == "rn>m c>e" and taught("bc", "he") == "b>h c>e"
  expect taught("vvornan", "woman") == "vv>w rn>m"
}

test "a letter or a space may be extra or missing" {
  expect taught("thee", "the") == "e>" and taught("ofthe", "of the") == "> "
}

test "a different word, or a removal, teaches nothing" {
  expect taught("xqzt", "house") == "" and taught("of", "to") == "" and taught("ii", "") == ""
  expect taught("a".repeat(100), "b".repeat(100)) == ""
}

test "an alignment's steps add up to both texts" (seen: Text, meant: Text) {
  steps = align(seen, meant)
  expect steps.map(step => step.seen).join("") == seen
  expect steps.map(step => step.meant).join("") == meant
}

test "any two letters for any third are learned as that, wherever they stand" {
  (first, second, meant) = (each("r", "i", "c"), each("n", "i", "l"), each("m", "d", "k"))
  (before, after) = (each("", "r", "fa", "mi"), each("", "n", "ing", "m"))
  expect taught("{before}{first}{second}{after}", "{before}{meant}{after}")
    == "{first}{second}>{meant}"
}

test "words of any lengths with nothing in common teach one confusion, or else none" {
  (seen, meant) = ("zqxjzqxjz".first_bytes(each(1..10)), "wkpgwkpgw".first_bytes(each(1..10)))
  is_one = min(seen.size, meant.size) == 1 and max(seen.size, meant.size) <= 3
  expect taught(seen, meant) == if is_one { "{seen}>{meant}" } else { "" }
}

test "a letter that's the same or looks alike by chance doesn't make two words one" {
  (start, other_start) = each(("t", "t"), ("b", "h"), ("c", "e"))
  short = start + "zqx".first_bytes(each(2, 3))
  long = other_start + "wkpgwkpgw".first_bytes(each(2..10))
  expect taught(short, long) == "" and taught(long, short) == ""
}

test "nor do two such letters, if most of the longer word is new" {
  (short, long) =
    each(("tbe", "treasure"), ("tbe", "temple"), ("tbe", "lilac"), ("mill", "material"))
  expect taught(short, long) == "" and taught(long, short) == ""
}

test "nor do a few look-alikes among many other changes" {
  expect taught("journal", "retreat") == "" and taught("rained", "valley") == ""
}

test "a short word with several real mistakes teaches them all, whichever side is longer" {
  expect taught("lciclc", "kick") == "lc>k lc>k" and taught("kick", "lciclc") == "k>lc k>lc"
  expect taught("tvallc", "walk") == "tv>w lc>k" and taught("rnalcc", "make") == "rn>m lc>k c>e"
  expect taught("t^h^e", "the") == "^> ^>" and taught("Iama", "I am a") == ">  > "
  expect taught("0r", "of") == "0>o r>f" and taught("rnc", "me") == "rn>m c>e"
}

test "a change to a longer word altogether teaches no confusion" with scenarios {
  on_machine(() => {
    process = open_text("He saw tbe zqxj by tlic mill.")
    press(process, correct_to("several") + correct_to("township"), "Fixed zqxj → township")
    expect learned(screen(process)) == "nothing" and not screen(process).contains("×")

    press(process, "\r", "Fixed tlic → the")
    expect learned(screen(process)) == "li→h×1 c→e×1"
  })
}
