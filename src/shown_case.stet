// What a scanned word shows of the capitals that were on the page, if it's read as one suggestion.
import unicode
import ./confusion { align_any_case }
import ./written

// What one scanned character says about the case on the page. A weak clue counts toward a heading
// or against one, but settles nothing by itself.
table Clue     | is_capital: Bool | is_small: Bool {
  capital      | true             | false
  weak_capital | true             | false
  small        | false            | true
  weak_small   | false            | true
  hidden       | false            | false
  no_letter    | false            | false
}

data Mark { char: Char, clue: Clue }

// A scanner takes "I", "l" and "1" for each other. So an "I" that the suggestion replaces with "l"
// shows no more than a digit, and any other "I" or "l" may yet be the other.
fn Mark.new(char: Char, is_replaced_with_l: Bool) -> Mark {
  match char {
    'I' if is_replaced_with_l => Mark { char: '1', clue: :hidden }
    'I' => Mark { char, clue: :weak_capital }
    'l' => Mark { char, clue: :weak_small }
    _ if unicode.is_upper(char) => Mark { char, clue: :capital }
    _ if unicode.is_lower(char) => Mark { char, clue: :small }
    _ if unicode.is_digit(char) => Mark { char, clue: :hidden }
    else => Mark { char, clue: :no_letter }
  }
}

pub type ShownCase { marks: List<Mark> }

// The suggestion is for the scanned word without its possessive.
pub fn ShownCase.new(scanned: Str, suggestion: Str) -> ShownCase {
  (stem, possessive) = written.split_possessive(scanned)
  as_scanned = marks_of(stem)

  // Aligning the two is slow, and most words have no need of it.
  if not as_scanned.any(mark => mark.clue is :weak_capital) {
    return ShownCase { marks: as_scanned }
  }

  var marks = align_any_case(stem, suggestion).flat_map(step => {
    meant = unicode.lower(step.meant)
    marks_of(step.seen, meant.contains("l") and not meant.contains("i"))
  })

  // "AII'S" has lost two of its capitals, which leaves the "S" to go by.
  if marks != as_scanned and written.has_capital(possessive) { marks.append(marks_of(possessive)) }
  ShownCase { marks }
}

fn marks_of(text: Str, is_replaced_with_l: Bool = false) -> List<Mark> {
  text.char_list().map(char => Mark(char, is_replaced_with_l))
}

// Returns the scanned word, with no capital where it shows none.
pub fn ShownCase.text(self) -> Text {
  var text = Text()
  for mark in @marks { text.push_char(mark.char) }
  text
}

// The scanner may have put a few other characters among the capitals, as in "TlME", "0F" and "lT".
// But the "II" in "l'II" shows nothing.
pub fn ShownCase.is_capitals(self) -> Bool {
  capitals = @marks.count(mark => mark.clue.is_capital)
  if capitals >= 2 and capitals > 2 * @marks.count(mark => mark.clue.is_small) { return true }

  @marks[0].clue is :hidden | :weak_small
    and @marks[1..].any(mark => mark.clue is :capital)
    and not @marks[1..].any(mark => mark.clue.is_small)
}

// Returns whether the word with this key started with a capital, or none if the scan doesn't show.
pub fn ShownCase.has_first_capital(self, key: Str) -> Bool? {
  match @marks[0].clue {
    :capital => true
    :small | :no_letter => false
    :weak_capital if not key.starts_with("l") => true
    :weak_small if key.starts_with("l") => false
    else => none
  }
}

// A later word of the suggestion shows its capital inside the scanned one, as in "ofLondon".
pub fn ShownCase.has_inner_capital_for(self, lower_word: Str) -> Bool {
  @marks[1..].any(mark => {
    mark.clue.is_capital and lower_word.starts_with("{unicode.lower_char(mark.char)}")
  })
}

test "an I shows a capital unless it's replaced with l, or opens a word that starts with l" {
  (scanned, suggestion, expected) = each<(Str, Str, Bool?)>(
    ("Ihese", "these", true),
    ("Iike", "like", none),
    ("Ike", "like", none),
    ("lnto", "into", none),
    ("lamc", "lame", false),
  )
  expect ShownCase(scanned, suggestion).has_first_capital(suggestion) == expected
}

test "an I counts toward a heading, but doesn't make one after a digit" {
  expect ShownCase("AII", "an").is_capitals() and not ShownCase("AII", "all").is_capitals()
  expect ShownCase("0F", "of").is_capitals() and not ShownCase("0I", "of").is_capitals()
}
