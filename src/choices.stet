// The record of what the reader has put in the place of each word.
import ./scan { Spelling }
import ./written

// A word as it was scanned and as it was fixed, without any possessive.
pub data Repair { seen: Text, meant: Text }

// What the reader has put in the place of each word.
pub data Choices {
  // For the key of each word that has been fixed, how many times each repair was made.
  repairs: Map<Text, Map<Repair, Size>> = Map(),
  // For each exact spelling, how many times it was given each fix that's no repair of its stem, as
  // "its" isn't of "it's", nor "Jr.'s" of "Jq's". Those say nothing about the word's other forms.
  rewordings: Map<Text, Map<Text, Size>> = Map(),
}

// Whether it's on record that the reader has changed this very spelling to `meant`.
pub spec fn remembers(choices: Choices, seen: Spelling, meant: [u8]) -> Bool {
  opaque
  (stem, possessive) = written.split_possessive(seen.text)
  is_repair = choices.repairs.get(seen.key) is some(repairs) and any repair, times in repairs {
    times > 0
      and repair.seen == stem
      and repair.meant.size > 0
      and written.can_take(repair.meant, possessive)
      and repair.meant + possessive == meant
  }

  is_rewording = choices.rewordings.get(seen.text) is some(texts)
    and any text, times in texts { times > 0 and text == meant }
  is_repair or is_rewording
}

// Whether no other fix of this word is on record, in any of its forms.
pub spec fn remembers_no_other(choices: Choices, seen: Spelling, meant: [u8]) -> Bool {
  opaque
  (stem, possessive) = written.split_possessive(seen.text)
  has_other_repair = choices.repairs.get(seen.key) is some(repairs) and any repair, _ in repairs {
    repair.seen != stem
      or not written.can_take(repair.meant, possessive)
      or repair.meant + possessive != meant
  }

  has_other_rewording = choices.rewordings.get(seen.text) is some(texts)
    and any text, _ in texts { text != meant }
  not has_other_repair and not has_other_rewording
}

// Whether fixing `fixed` to `text` is about another word than `seen`, or else is the very same fix.
pub spec fn is_consistent_with(fixed: Spelling, text: [u8], seen: Spelling, meant: [u8]) -> Bool {
  if fixed.text == seen.text { text == meant } else { fixed.key != seen.key }
}

// Whether `after` has this fix on record, has forgotten none that `before` had, and has no new one
// for any other word.
pub spec fn adds_fix(
  before: Choices,
  after: Choices,
  seen: Spelling,
  meant: [u8],
  times: Size,
) -> Bool {
  (if times > 0 and not meant.is_empty() { remembers(after, seen, meant) })
    and every other: Spelling {
      every text: Text {
        (if remembers(before, other, text) { remembers(after, other, text) })
          and if remembers_no_other(before, other, text)
              and is_consistent_with(seen, meant, other, text) {
                remembers_no_other(after, other, text)
              }
      }
    }
}

// Records that `seen` was fixed to `meant` in this many more places.
pub fn Choices.record(edit self, seen: Spelling, meant: Str, times: Size) {
  claim adds_fix(old self, self, seen, meant, times)

  (seen_stem, possessive) = written.split_possessive(seen.text)
  if meant.strip_suffix(possessive) is some(stem) and written.can_take(stem, possessive) {
    repair = Repair { seen: seen_stem, meant: stem }
    @repairs.get_or_insert(seen.key, Map()).get_or_insert(repair, 0) += times
  } else if not meant.is_empty() {
    @rewordings.get_or_insert(seen.text, Map()).get_or_insert(meant, 0) += times
  }
}
