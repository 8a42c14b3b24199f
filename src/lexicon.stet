// Every word that's known before the reader decides anything: the common words, the reader's word
// lists and the text's own vocabulary. A Lexicon never changes.
import ./common
import ./lessons { Lessons }
import ./listing { Listing }
import ./scan { Scan, Spelling }
import ./sieve { Sieve }
import ./splice { is_line_break }
import ./written

// They're by their keys.
const common_words = common.words().group_by(word => written.key_of(word))

// `usual` is how the word is normally capitalized, and `count` is how many times the text has it.
pub data Entry { usual: Text, count: Size = 0, is_listed: Bool = false }

// The maps are by the words' keys.
pub type Lexicon {
  pub readonly entries: Map<Text, Entry> = Map(),
  // For the words that are listed more than once. The entry of any other says all there is.
  listings: Map<Text, Listing> = Map(),
  // The text's spellings that aren't their entry's usual one, the commonest first.
  variants: Map<Text, List<Text>> = Map(),
  // For the keys of `entries`.
  pub readonly sieve: Sieve = Sieve.of_keys(Map<Text, Entry>()),
}

// A word list may have any spaces or punctuation between its words.
pub fn words_in(list: [u8]) -> List<Spelling> {
  // On one line, nothing is taken for a hyphenated word.
  Scan.new(list.map(byte => if is_line_break(byte) { u8(' ') } else { byte })).spellings
}

pub fn Lexicon.new(scan: Scan, word_lists: [List<u8>]) -> Lexicon {
  var lexicon = Lexicon {}
  listed = word_lists.flat_map(words_in).group_by(each => each.key)
  for key, words in common_words {
    lexicon.add_listing(key, Listing(words, listed.get(key) else []))
  }

  for key, words in listed {
    if not common_words.has(key) { lexicon.add_listing(key, Listing([], words)) }
  }

  // A word that isn't listed takes its commonest spelling, but not one from a heading in capitals.
  for spelling in scan.spellings.sorted_by(each => (written.is_capitals(each.text), -each.count)) {
    usual = written.stem_of(spelling.text)
    edit entry = lexicon.entries.get_or_insert(spelling.key, Entry { usual })
    entry.count += spelling.count
    if entry.usual != usual { lexicon.variants.get_or_insert(spelling.key, []).push(usual) }
  }

  lexicon.sieve = Sieve.of_keys(lexicon.entries)
  lexicon
}

// Returns the entry for this key. A word that the reader has vouched for counts as listed.
pub fn Lexicon.look_up(self, key: Str, lessons: Lessons) -> Entry? {
  entry = @entries.get(key)
  if entry is some(listed) and listed.is_listed { return listed }
  if lessons.vouched.get(key) is some(vouched) {
    return Entry { usual: vouched.usual, count: entry?.count else 0, is_listed: true }
  }

  entry
}

// Returns false only if `look_up` finds no key with this weight.
pub fn Lexicon.may_know(self, weight: u64, lessons: Lessons) -> Bool {
  @sieve.may_have(weight) or lessons.vouched_sieve.may_have(weight)
}

// Returns how the common words or the reader's lists spell the word with this key.
pub fn Lexicon.listed_spelling(self, key: Str) -> Str? {
  entry = try @entries.get(key)
  if entry.is_listed { entry.usual } else { none }
}

// Returns none unless this is a name that's listed in several capitals.
pub fn Lexicon.name_spellings(self, key: Str) -> List<Text>? {
  (try @listings.get(key)).name_spellings()
}

// Returns whether a list or the reader has given a word in just this spelling.
pub fn Lexicon.is_trusted_as(self, stem: Str, lessons: Lessons) -> Bool {
  key = written.fold(stem)
  @listed_spelling(key) == stem
    or @listings.get(key)?.spellings.has(stem) == true
    or lessons.vouched.get(key)?.all.has(stem) == true
}

// Returns the spellings that this key is known in: the usual one, the reader's, and then the rest.
pub fn Lexicon.spellings_of(self, key: Str, lessons: Lessons) -> List<Text> {
  usual = @look_up(key, lessons)?.usual else return []
  var spellings: List<Text> = [usual]
  if lessons.vouched.get(key) is some(vouched) { spellings.extend(vouched.all) }
  if @entries.get(key) is some(entry) { spellings.push(entry.usual) }
  if @listings.get(key) is some(listing) { spellings.extend(listing.spellings) }
  if @variants.get(key) is some(variants) { spellings.extend(variants) }
  spellings
}

fn Lexicon.add_listing(edit self, key: Str, take listing: Listing) {
  @entries[key] = Entry { usual: listing.usual(key), is_listed: true }
  if listing.spellings.size > 1 { @listings[key] = listing }
}

test "a word is counted in all of its spellings" {
  lexicon =
    Lexicon.new(Scan.new(copy "PRUITT PRUITT Pruitt's The the".bytes), [copy "McKay\n".bytes])
  expect lexicon.entries["pruitt"] == Entry { usual: "Pruitt", count: 3 }
  expect lexicon.entries["the"] == Entry { usual: "the", count: 2, is_listed: true }
  expect lexicon.entries["mckay"] == Entry { usual: "McKay", is_listed: true }
}
