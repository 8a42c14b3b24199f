// Words that hyphens have parted into pieces, which the scan takes for words of their own: "Mc-"
// and "Kay" on two lines, or "river" with a soft hyphen. They're only put together to be judged.
import ./doubt { is_known, is_sound_half }
import ./lessons { Lessons }
import ./lexicon { Lexicon }
import ./scan { Scan, Span, Spelling }

// The word with this index, or its part on one line.
data Part { word: Size, span: Span }

// What some pieces spell together. `parts` has those pieces, from every place where they do.
pub type Join { spelling: Spelling, parts: List<Part> }

pub fn find_joins(scan: Scan) -> List<Join> {
  var found = Map<Text, List<Part>>(), first: Size = 0
  for last in 0..scan.words.size {
    if scan.runs_on_after(last) { continue }

    if first < last {
      for run in runs_in(scan, first, last) {
        found.get_or_insert(run.map(part => scan.text_at(part.span)).join(""), []).extend(run)
      }
    }

    first = last + 1
  }

  found.map((text, parts) => Join { spelling: Spelling.of(text), parts })
}

// Returns the runs of pieces that may be one word, of these words that run on. A hyphen at a line's
// end may be a compound's own, so the pieces on each line, and on each two, are tried as well as
// all.
fn runs_in(scan: Scan, first: Size, last: Size) -> List<List<Part>> {
  var parts = List<Part>()
  for word in first..=last {
    for span in scan.words[word].spans() { parts.push(Part { word, span }) }
  }

  lines = parts.group_by(part => scan.line_number(part.span.start)).values()
  var runs = lines + List.filled_by(lines.size - 1, at => lines[at] + lines[at + 1])
  if lines.size > 2 { runs.push(parts) }
  runs.filter(run => run.any(part => part.word != run[0].word))
}

// Returns the words that are beyond doubt as pieces of a known word. If one goes on to another
// line, its half there has to be beyond doubt too.
pub fn excused_words(scan: Scan, joins: [Join], lexicon: Lexicon, lessons: Lessons) -> Set<Size> {
  var excused = Set<Size>(), halves = Set<Part>()
  for join in joins {
    if not is_known(join.spelling, lexicon, lessons) { continue }

    for part in join.parts {
      if scan.words[part.word].tail is none { excused.add(part.word) } else { halves.add(part) }
    }
  }

  for half in halves {
    is_sound = scan.words[half.word].spans().all(span => {
      halves.has(Part { ..half, span }) or is_sound_half(scan.text_at(span), lexicon, lessons)
    })

    if is_sound { excused.add(half.word) }
  }

  excused
}
