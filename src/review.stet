// A text that's being proofread, and which of its words are still in doubt.
import ./doubt { Doubt }
import ./lexicon { Lexicon }
import ./scan { Scan }

pub type Direction = forward | backward

pub type Review {
  pub readonly scan: Frozen<Scan>,
  lexicon: Frozen<Lexicon>,
  // The doubt about each of the scan's spellings.
  doubts: List<Doubt?>,
}

pub fn Review.new(take scan: Scan, word_lists: [List<u8>]) -> Review {
  lexicon = Lexicon.new(scan, word_lists)
  doubts = scan.spellings.map(spelling => doubt.doubt_about(spelling, lexicon))
  Review { scan: Frozen.of(scan), lexicon: Frozen.of(lexicon), doubts }
}

// Returns why the word with this index is flagged, or none if it isn't.
pub fn Review.doubt_at(self, word: Size) -> Doubt? { @doubts[@scan.words[word].spelling] }

pub fn Review.flagged_count(self) -> Int {
  var count = 0
  for index, spelling in @scan.spellings {
    if @doubts[index] is not none { count += spelling.count }
  }

  count
}

// Returns the nearest flagged word after or before `from`. The search goes round the ends of the
// text, and tries `from` itself last.
pub fn Review.find_flagged(
  self,
  from: Int,
  direction: Direction,
  only_likely_errors: Bool = false,
) -> Size? {
  count = @scan.words.size
  for distance in 1..=count {
    word = (if direction is :forward { from + distance } else { from - distance }).floor_mod(count)
    if @doubt_at(word) is some(found) and (found.is_likely_error or not only_likely_errors) {
      return word
    }
  }

  none
}
