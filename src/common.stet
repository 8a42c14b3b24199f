// The built-in list of common words. Its file has one form of each word, under a heading that says
// how to make the others.

const list: [u8] = embed "../texts/common.txt"

table Kind       | heading: Str                  | endings: Str {
  as_written     | "[as written]"                | ""
  noun           | "[nouns]"                     | "s"
  verb           | "[verbs]"                     | "s ed ing"
  irregular_verb | "[irregular verbs]"           | "s ing"
  adjective      | "[adjectives]"                | "er est"
  with_adverb    | "[adjectives with an adverb]" | "ly"
}

// Returns every form of every common word.
pub fn words() -> List<Text> {
  var forms = List<Text>(), kind = Kind.as_written
  for line in list.utf8_lossy().lines() {
    if line.starts_with("#") { continue }
    if line.starts_with("[") {
      kind = Kind.all.first_where(each => each.heading == line) else panic("an unknown heading")
      continue
    }

    for entry in line.words() {
      forms.push(entry.trim_suffix("+"))
      for ending in kind.endings.words() { forms.push(inflect(entry, ending)) }
    }
  }

  forms
}

// Adds an ending to one of the list's entries, by the usual rules of English spelling.
fn inflect(entry: Str, ending: Str) -> Text {
  word = entry.trim_suffix("+")
  (stem, last) = (word[..word.size - 1], word[word.size - 1..])
  has_consonant_y = last == "y" and not "aeiou".contains(stem.last_bytes(1))
  match ending {
    "s" if has_consonant_y => "{stem}ies"
    "s" if ["s", "x", "ch", "sh"].any(sound => word.ends_with(sound)) => "{word}es"
    "s" => "{word}s"
    "ly" if word.ends_with("le") => "{stem}y"
    "ing" if word.ends_with("ee") => "{word}ing"
    "ing" if word.ends_with("ie") => "{word.trim_suffix("ie")}ying"
    _ if entry.ends_with("+") => "{word}{last}{ending}"
    _ if has_consonant_y and ending != "ing" => "{stem}i{ending}"
    _ if last == "e" and ending != "ly" => "{stem}{ending}"
    else => "{word}{ending}"
  }
}

test "the list has each word's usual forms, and no others" {
  forms = Set.of(words())
  for word in "the Mrs mills churches cities valleys bigger later".words() {
    expect forms.has(word)
  }

  for word in "carried carrying stopped making seeing dying".words() { expect forms.has(word) }
  for word in "possibly necessarily entirely".words() { expect forms.has(word) }
  for word in ["thes", "maked", "stop+", "stoped", "nouns"] { expect not forms.has(word) }
}
