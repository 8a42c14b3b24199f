// The words that the reader doesn't trust, however right they look. They only last for the run.
import unicode
import ./lexicon { words_in }
import ./scan { Spelling }

// The keys are folded, so that "Weiß" and "WEISS" agree.
pub type Suspects { keys: Set<Text> }

pub fn Suspects.new(lists: [List<u8>]) -> Suspects {
  // Each word of each list is a suspect, and nothing else is.
  claim every list in lists {
    every word in words_in(list) { result.keys.has(unicode.fold_full(word.key)) }
  }

  claim every key in result.keys {
    any list in lists {
      any word in words_in(list) { unicode.fold_full(word.key) == key }
    }
  }

  words = lists.flat_map(list => words_in(list))
  Suspects { keys: Set.of(words.map(word => unicode.fold_full(word.key))) }
}

// Returns whether this word is a suspect, in any capitals, with or without a possessive.
pub fn Suspects.has(self, spelling: Spelling) -> Bool {
  not @keys.is_empty() and @keys.has(unicode.fold_full(spelling.key))
}
