// The capitals that a word may be written in, and the ways that it may be learned.
import unicode
import ./reviews { suggested, suggested_after }

pub type Style = lower_case | first_capital | capitals

pub fn Style.of(self, text: Str) -> Text {
  match self {
    :lower_case => unicode.lower(text)
    :first_capital => unicode.upper(first_char(text)) + unicode.lower(after_first_char(text))
    :capitals => unicode.upper(text)
  }
}

// Picks from a word in lower case, with a first capital and in capitals.
pub fn Style.pick(self, forms: Str) -> Text { forms.words().list()[Int(self)] }

fn first_char(text: Str) -> Text { "{text.char_list()[0]}" }

pub fn after_first_char(text: Str) -> Str { text[first_char(text).size..] }

// Each way that the program can come to know a word.
pub type Source = same_fix | other_fix | kept | listed | text

// Returns the suggestions for `scanned`, once `word` is known from this source. For `same_fix`,
// that's as the fix of `misread`.
pub fn Source.suggested(self, word: Str, misread: Str, scanned: Str) -> List<Text> {
  match self {
    :same_fix => suggested("{misread} {scanned}", fixes: word)
    :other_fix => suggested("zzzzzzzzzzzz {scanned}", fixes: word)
    :kept => suggested_after("{word} {scanned}", [:keep(0)])
    :listed => suggested(scanned, word_list: word)
    :text => suggested("{word} {word} {word} {scanned}")
  }
}
