// The words that the reader doesn't trust, however right they look. They only last for the run.
import unicode
import ./lexicon { words_in }
import ./scan { Spelling }

// The keys are folded, so that "Weiß" and "WEISS" agree.
pub type Suspects { keys: Set<Text> }

pub fn Suspects.new(lists: [List<u8>]) -> Suspects {
  var keys = Set<Text>()
  for list in lists {
    for word in words_in(list) { keys.add(unicode.fold_full(word.key)) }
  }

  Suspects { keys }
}

// Returns whether this word is a suspect, in any capitals, with or without a possessive.
pub fn Suspects.has(self, spelling: Spelling) -> Bool {
  not @keys.is_empty() and @keys.has(unicode.fold_full(spelling.key))
}
