// The words that the reader has vouched for, by keeping them or by putting them into a text.
import ./scan { Spelling }
import ./written { has_capital, stem_of }

// The ways that one word was written, without any possessive. `all` is in the order that they came.
pub data Forms { usual: Text, all: List<Text> }

// It's by the words' keys.
pub type Vouched = Map<Text, Forms>

pub fn vouch_for(edit vouched: Vouched, word: Spelling) {
  claim vouched.has(word.key) and every key, _ in old vouched { vouched.has(key) }

  stem = stem_of(word.text)
  add(edit vouched, word.key, Forms { usual: stem, all: [stem] }, not has_capital(word.text))
}

pub fn vouch_for_all(edit vouched: Vouched, others: Vouched) {
  claim every key, _ in old vouched { vouched.has(key) }

  for key, forms in others { add(edit vouched, key, forms, not has_capital(forms.usual)) }
}

// The usual form is the first, until one comes in lower case. So of "Dam" and "dam", it's "dam".
fn add(edit vouched: Vouched, key: Str, more: Forms, is_lower_case: Bool) {
  edit known = vouched.get_or_insert_by(key, () => Forms { usual: more.usual, all: [] })
  if is_lower_case { known.usual = more.usual }
  for stem in more.all { known.all.push_unique(stem) }
}

test "the usual form is the one in lower case, or else the first, whichever text it came from" {
  (first, second, usual) = each(("Dam", "dam", "dam"), ("dam", "Dam", "dam"), ("DAM", "Dam", "DAM"))
  var one = Vouched(), other = Vouched()
  vouch_for(edit one, Spelling.of("{first}'s"))
  vouch_for(edit other, Spelling.of(second))
  if each(true, false) {
    vouch_for(edit one, Spelling.of(second))
  } else {
    vouch_for_all(edit one, other)
  }

  expect one["dam"] == Forms { usual, all: [first, second] }
}
