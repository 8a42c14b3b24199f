// Every word that's known before the reader decides anything: the common words, the reader's word
// lists and the text's own vocabulary. A Lexicon never changes.
import unicode
import ./common
import ./lessons { Lessons }
import ./scan { Scan, Spelling }
import ./sieve { Sieve }
import ./splice { is_line_break }
import ./written

// `usual` is how the word is normally capitalized, and `count` is how many times the text has it.
pub data Entry { usual: Text, count: Size = 0, is_listed: Bool = false }

// The maps are by the words' keys. `variants` has the spellings that aren't their entry's usual
// one: those from the lists, and then those from the text, the commonest first.
pub type Lexicon {
  pub readonly entries: Map<Text, Entry> = Map(),
  variants: Map<Text, List<Text>> = Map(),
  // Every spelling in the lists that has a capital inside it.
  oddly_listed: Set<Text> = Set(),
  // The spellings of each name that's listed in several capitals.
  names: Map<Text, List<Text>> = Map(),
  // For the keys of `entries`.
  pub readonly sieve: Sieve = Sieve.of_keys(Map<Text, Entry>()),
}

// A word list may have any spaces or punctuation between its words.
pub fn words_in(list: [u8]) -> List<Spelling> {
  // On one line, nothing is taken for a hyphenated word.
  Scan.new(list.map(byte => if is_line_break(byte) { u8(' ') } else { byte })).spellings
}

pub fn Lexicon.new(scan: Scan, word_lists: [List<u8>]) -> Lexicon {
  var lexicon = Lexicon {}
  for word in common.words() { lexicon.add_listed(word) }
  for key, listed in word_lists.flat_map(words_in).group_by(each => each.key) {
    lexicon.add_spellings(key, listed)
  }

  // A word that isn't listed takes its commonest spelling, but not one from a heading in capitals.
  for spelling in scan.spellings.sorted_by(each => (written.is_capitals(each.text), -each.count)) {
    usual = written.stem_of(spelling.text)
    edit entry = lexicon.entries.get_or_insert(spelling.key, Entry { usual })
    entry.count += spelling.count
    if entry.usual != usual { lexicon.variants.get_or_insert(spelling.key, []).push(usual) }
  }

  lexicon.sieve = Sieve.of_keys(lexicon.entries)
  lexicon
}

// Returns the entry for this key. A word that the reader has vouched for counts as listed.
pub fn Lexicon.look_up(self, key: Str, lessons: Lessons) -> Entry? {
  entry = @entries.get(key)
  if entry is some(listed) and listed.is_listed { return listed }
  if lessons.vouched.get(key) is some(vouched) {
    return Entry { usual: vouched.usual, count: entry?.count else 0, is_listed: true }
  }

  entry
}

// Returns false only if `look_up` finds no key with this weight.
pub fn Lexicon.may_know(self, weight: u64, lessons: Lessons) -> Bool {
  @sieve.may_have(weight) or lessons.vouched_sieve.may_have(weight)
}

// Returns how the common words or the reader's lists spell the word with this key.
pub fn Lexicon.listed_spelling(self, key: Str) -> Str? {
  entry = try @entries.get(key)
  if entry.is_listed { entry.usual } else { none }
}

// Returns the listed spellings of a name, the fewest capitals first, or none unless it has several.
// One in capitals isn't counted, and a word that's common or listed in lower case is no name.
pub fn Lexicon.name_spellings(self, key: Str) -> [Text]? { try @names.get(key) }

// Returns whether a list or the reader has given a word with inner capitals in just this spelling.
pub fn Lexicon.is_trusted_as(self, stem: Str, lessons: Lessons) -> Bool {
  @oddly_listed.has(stem) or lessons.vouched.get(written.fold(stem))?.all.has(stem) == true
}

// Returns the spellings that this key is known in: the usual one, the reader's, and then the rest.
pub fn Lexicon.spellings_of(self, key: Str, lessons: Lessons) -> List<Text> {
  usual = @look_up(key, lessons)?.usual else return []
  var spellings: List<Text> = [usual]
  if lessons.vouched.get(key) is some(vouched) { spellings.extend(vouched.all) }
  if @entries.get(key) is some(entry) { spellings.push(entry.usual) }
  if @variants.get(key) is some(variants) { spellings.extend(variants) }
  spellings
}

// Adds all that the lists have with this key. The plainest goes first, whatever their order was.
fn Lexicon.add_spellings(edit self, key: Str, listed: [Spelling]) {
  words = listed.map(each => each.text).sorted_by(word => {
    stem = written.stem_of(word)
    capitals = stem.char_list().count(unicode.is_upper)
    (written.is_capitals(stem), capitals, written.normalized(stem), word[..])
  })

  var names = words.map(word => written.stem_of(word)).filter(stem => not written.is_capitals(stem))
  names.dedup_by(written.normalized)
  if names.size > 1 and written.has_capital(names[0]) and not @entries.has(key) {
    @names[key] = names.map(name => "{name}")
  }

  for word in words { @add_listed(word) }
}

// If the lists have both "Mill" and "mill", the usual form is the second.
fn Lexicon.add_listed(edit self, word: Str) {
  (key, usual) = (written.key_of(word), written.stem_of(word))
  if written.has_odd_capitals(word) { @oddly_listed.add(usual) }
  if usual == key or not @entries.has(key) {
    @entries[key] = Entry { usual, is_listed: true }
  } else {
    @variants.get_or_insert(key, []).push(usual)
  }
}

test "a word is counted in all of its spellings" {
  lexicon =
    Lexicon.new(Scan.new(copy "PRUITT PRUITT Pruitt's The the".bytes), [copy "McKay\n".bytes])
  expect lexicon.entries["pruitt"] == Entry { usual: "Pruitt", count: 3 }
  expect lexicon.entries["the"] == Entry { usual: "the", count: 2, is_listed: true }
  expect lexicon.entries["mckay"] == Entry { usual: "McKay", is_listed: true }
}
