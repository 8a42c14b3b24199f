// Pieces from which tests generate texts. Random bytes would seldom make the same word twice, or a
// hyphen at the end of a line.

// `lessons` is what fixing the word teaches, and `fixed` is how the page should then look.
pub table Scrap | scanned: Str     | meant: Str | fixed: Str     | lessons: Str {
  mill          | "rnill"          | "mill"     | "mill"         | "rn>m"
  the           | "Tbe"            | "The"      | "The"          | "b>h"
  look          | "loolc"          | "look"     | "look"         | "lc>k"
  cafe          | "cafe"           | "café"     | "café"         | "e>é"
  parted        | "ofthe"          | "of the"   | "of the"       | ">_"
  speck         | "ii"             | ""         | ""             | ""
  hyphenated    | "corn-\r\n rnon" | "common"   | "com-\r\n mon" | "rn>m rn>m"
}

pub type Gap = space | comma | unix_line | windows_line | old_mac_line | tabs | not_utf8

pub table gap_bytes(gap: Gap) -> List<u8> {
  :space        => [' ']
  :comma        => [',', ' ', ' ']
  :unix_line    => [' ', '\n', '\n']
  :windows_line => ['\r', '\n']
  :old_mac_line => ['\r']
  :tabs         => ['\t', 0x0c, '\t']
  :not_utf8     => [0x93, 0, 0xff]
}

pub type Scraps = List<(Scrap, Gap)> where 1 <= it.size <= 8

pub fn scanned_text(scraps: Scraps) -> List<u8> {
  scraps.flat_map(((scrap, gap)) => concat([scrap.scanned, gap_bytes(gap)]))
}
