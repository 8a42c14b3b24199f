// All the ways that the common words and the reader's lists spell one word.
import unicode
import ./scan { Spelling }
import ./written { is_capitals, stem_of }

// The spellings have no possessive. Those of the common words come first, and then those of the
// lists, the plainest first, so the order of the lists never matters.
pub type Listing { pub readonly spellings: List<Text>, is_common: Bool }

pub fn Listing.new(common: [Text], listed: [Spelling]) -> Listing {
  plainest_first = listed.map(each => each.text).sorted_by(word => {
    stem = stem_of(word)
    (
      is_capitals(stem),
      stem.char_list().count(unicode.is_upper),
      written.normalized(stem),
      word[..],
    )
  })

  spellings = (common + plainest_first).map(word => "{stem_of(word)}")
  Listing { spellings, is_common: not common.is_empty() }
}

// If there are both "Mill" and "mill", the usual form is the second.
pub fn Listing.usual(self, key: Str) -> Text {
  if @spellings.any(each => each == key) { key } else { @spellings[0] }
}

// Returns a name's spellings, the fewest capitals first, or none unless it has several. One in
// capitals isn't counted, and a word that's common or listed in lower case is no name.
pub fn Listing.name_spellings(self) -> List<Text>? {
  if @is_common { return none }

  var names = @spellings.filter(each => not is_capitals(each))
  names.dedup_by(written.normalized)
  if names.size > 1 and written.has_capital(names[0]) { names } else { none }
}
