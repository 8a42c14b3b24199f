fn learned(seen: Str, meant: Str) -> Text {
  confusions_between(seen, meant).map(each => "{each.seen}>{each.meant}").join(" ")
}

test "two letters that stand for one are one mistake" {
  expect learned("rnill", "mill") == "rn>m" and learned("colurnn", "column") == "rn>m"
  expect learned("harrnon", "harmon") == "rn>m" and learned("tlie", "the") == "li>h"
  expect learned("modem", "modern") == "m>rn"
}

test "so are two that no built-in look-alike covers" {
  expect learned("loolc", "look") == "lc>k" and learned("tirce", "tiæ") == "rce>æ"
}

test "a word may have several mistakes, even side by side" {
  expect learned("cornrnon", "common") == "rn>m rn>m"
  expect learned("tirnc", "time") == "rn>m c>e" and learned("bc", "he") == "b>h c>e"
  expect learned("vvornan", "woman") == "vv>w rn>m"
}

test "a letter or a space may be extra or missing" {
  expect learned("thee", "the") == "e>" and learned("ofthe", "of the") == "> "
}

test "a different word, or a removal, teaches nothing" {
  expect learned("xqzt", "house") == "" and learned("of", "to") == "" and learned("ii", "") == ""
  expect learned("a".repeat(100), "b".repeat(100)) == ""
}

test "an alignment's steps add up to both texts" (seen: Text, meant: Text) {
  steps = align(seen, meant)
  expect steps.map(step => step.seen).join("") == seen
  expect steps.map(step => step.meant).join("") == meant
}

test "any two letters for any third are learned as that, wherever they stand" {
  (first, second, meant) = (each("r", "i", "c"), each("n", "i", "l"), each("m", "d", "k"))
  (before, after) = (each("", "r", "fa", "mi"), each("", "n", "ing", "m"))
  expect learned("{before}{first}{second}{after}", "{before}{meant}{after}")
    == "{first}{second}>{meant}"
}

test "words of any lengths with nothing in common teach one confusion, or else none" {
  (seen, meant) = ("zqxjzqxjz".first_bytes(each(1..10)), "wkpgwkpgw".first_bytes(each(1..10)))
  is_one = min(seen.size, meant.size) == 1 and max(seen.size, meant.size) <= 3
  expect learned(seen, meant) == if is_one { "{seen}>{meant}" } else { "" }
}

test "a letter that's the same or looks alike by chance doesn't make two words one" {
  (start, other_start) = each(("t", "t"), ("b", "h"), ("c", "e"))
  short = start + "zqx".first_bytes(each(2, 3))
  long = other_start + "wkpgwkpgw".first_bytes(each(2..10))
  expect learned(short, long) == "" and learned(long, short) == ""
}

test "nor do two such letters, if most of the longer word is new" {
  (short, long) =
    each(("tbe", "treasure"), ("tbe", "temple"), ("tbe", "lilac"), ("mill", "material"))
  expect learned(short, long) == "" and learned(long, short) == ""
}

test "nor do a few look-alikes among many other changes" {
  expect learned("journal", "retreat") == "" and learned("rained", "valley") == ""
}

test "a short word with several real mistakes teaches them all, whichever side is longer" {
  expect learned("lciclc", "kick") == "lc>k lc>k" and learned("kick", "lciclc") == "k>lc k>lc"
  expect learned("tvallc", "walk") == "tv>w lc>k" and learned("rnalcc", "make") == "rn>m lc>k c>e"
  expect learned("t^h^e", "the") == "^> ^>" and learned("Iama", "I am a") == ">  > "
  expect learned("0r", "of") == "0>o r>f" and learned("rnc", "me") == "rn>m c>e"
}
