// What the reader's keeps and fixes say about particular words.
import unicode
import ./choices { Choices }
import ./scan { Spelling }
import ./written { differ_in_capitals_only, stem_of }

// Returns what a keep is looked up by. It's folded, so that "Weiß" and "WEISS" agree.
pub fn keep_key(word: Spelling) -> Text { unicode.fold_full(word.key) }

// There's one of these for this text, and one for all of the notebook's others.
pub data Verdicts {
  // The `keep_key` of each word that was kept, and of each that was kept with no capital.
  kept: Set<Text> = Set(),
  kept_in_lower_case: Set<Text> = Set(),
  choices: Choices = Choices {},
  // The keys of the words that have been fixed in more than their possessive.
  mistaken: Set<Text> = Set(),
  // The spellings that fixes gave other capitals. The possessive is left off, unless it's all that
  // changed.
  recased: Set<Text> = Set(),
  // The spellings that fixes put into the text, with and without any possessive.
  put_in: Set<Text> = Set(),
}

pub fn Verdicts.add_keep(edit self, word: Spelling) {
  @kept.add(keep_key(word))
  if not written.has_capital(word.text) { @kept_in_lower_case.add(keep_key(word)) }
}

// `seen` was fixed to `meant` in this many places, and `words` are the words of `meant`.
pub fn Verdicts.add_fix(edit self, seen: Spelling, meant: Str, words: [Spelling], times: Size) {
  for word in words { @add_capitals(seen.text, word.text) }
  if written.possessive_of(seen.text).is_empty() or not is_with_s(seen.key, meant) {
    @mistaken.add(seen.key)
  }

  @choices.record(seen, meant, times)
}

// `meant` is one word of the fix.
fn Verdicts.add_capitals(edit self, seen: Str, meant: Str) {
  (seen_stem, meant_stem) = (stem_of(seen), stem_of(meant))
  @put_in.add(meant)
  @put_in.add(meant_stem)
  if differ_in_capitals_only(seen_stem, meant_stem) {
    @recased.add(seen_stem)
  } else if differ_in_capitals_only(seen, meant) {
    @recased.add(seen)
  }
}

// Returns true for "Pruitts", "Pruitts'" and "Pruitt's", if the key is "pruitt".
fn is_with_s(key: Str, text: Str) -> Bool {
  written.fold(text).strip_prefix(key) is some("s" | "s'" | "'s")
}
