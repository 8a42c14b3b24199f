// Reads a word as a number or a decade.
//
// There are two ways, since nearly any short word with a digit could be a number, as "1oss" could
// be "1055". `look_alike_number` has nothing from the reader to go by, so it wants a word that's
// half digits, and its one answer competes with the words that the search finds. For
// `numbers_and_decades` one digit is enough, but then it takes a confusion that the reader has
// fixed, or the shape of a decade.
import ./confusion { Confusion, look_alikes, max_compared_chars }
import ./habits { Habit, habit_cost }
import ./lessons { Lessons }
import ./lexicon { Lexicon }
import ./ranking { Suggestion, max_suggestions }
import ./scan { Spelling }
import ./scores { score_of }
import ./written

// `cost` and `times_fixed` are the totals for the habits that it takes to read the word as `text`.
data Reading { text: Text, cost: Int = 0, times_fixed: Size = 0 }

fn Reading.is_taught(self) -> Bool { @times_fixed > 0 }

// A lower rank is better. The cost alone can't tell forty fixes from forty-one.
fn Reading.rank(self) -> (Bool, Int, Int) { (not @is_taught(), @cost, -@times_fixed) }

fn is_number_or_decade(key: Str) -> Bool { is_digits(key) or is_decade(key) }

fn is_decade(key: Str) -> Bool {
  key.bytes is ['1' | '2', _, _, '0', 's'] and is_digits(key[..4])
}

fn is_digits(text: Str) -> Bool { text.bytes.all(byte => byte.is_digit()) }

// Reads "18o2" as "1802", by the look-alikes alone. At least half of the word has to be digits
// already.
pub fn look_alike_number(key: Str) -> Text? {
  if key.bytes.count(byte => byte.is_digit()) * 2 < key.char_count() { return none }

  var number = Text()
  for char in key.chars {
    digit = look_alikes.first_where(each => each.seen == "{char}" and each.meant[0].is_digit())
    if char.is_digit() { number.push_char(char) } else { number.add(try digit?.meant) }
  }

  number
}

// Offers "1860s" for "l860s", and the numbers that the reader's confusions give. Those score just
// better than the best number, of them or of `known`, and the first is assured of a place.
pub fn numbers_and_decades(
  spelling: Spelling,
  known: [Suggestion],
  lexicon: Lexicon,
  lessons: Lessons,
) -> List<Suggestion> {
  claim every each in result { each.key is none and each.times_chosen == 0 }

  readings = readings_of(spelling.key, lessons.habits).sorted_by(each => {
    entry = lexicon.look_up(each.text, lessons)
    (each.rank(), entry.map(it => score_of(0, it.count, it.is_listed)) else 0, each.text[..])
  })

  known_numbers = known.filter(each => each.key is some(key) and is_number_or_decade(key))
  best =
    (readings.map(each => each.cost) + known_numbers.map(each => each.score)).min() else return []
  (stem, possessive) = written.split_possessive(spelling.text)
  ending = stem.last_bytes(1)
  var found = List<Suggestion>()
  for at, reading in readings {
    if is_decade(reading.text) and ending is "s" | "S" {
      text = "{reading.text.replace("s", ending)}{possessive}"
      found.push(Suggestion { text, score: at, standing: :decade })
    } else if reading.is_taught() {
      found.push(Suggestion {
        text: "{reading.text}{possessive}",
        score: best - readings.size + at,
        standing: if found.is_empty() { :assured } else { :by_score },
      })
    }
  }

  found
}

// Returns the likeliest numbers and decades that the word with this key may have been. It has to
// have a digit already.
fn readings_of(key: Str, habits: [Habit]) -> List<Reading> {
  if not key.bytes.any(byte => byte.is_digit()) or key.char_count() > max_compared_chars {
    return []
  }

  // up_to[end] has the readings of key[..end].
  var up_to = List.filled(key.size + 1, List<Reading>())
  up_to[0].push(Reading { text: "" })
  for start in 0..key.size {
    steps = steps_at(key.bytes[start..], habits)
    for before in likeliest(up_to[start]) {
      for (size, step) in steps {
        up_to[start + size].push(Reading {
          text: before.text + step.text,
          cost: before.cost + step.cost,
          times_fixed: before.times_fixed + step.times_fixed,
        })
      }
    }
  }

  likeliest(up_to[key.size])
}

// Returns each way to read the start of `rest`, with the number of bytes that it takes.
fn steps_at(rest: [u8], habits: [Habit]) -> List<(Size, Reading)> {
  var steps = List<(Size, Reading)>()
  if rest[0].is_digit() or rest[0] == 's' { steps.push((1, Reading { text: "{Char(rest[0])}" })) }
  for Habit { confusion, times_fixed } in habits {
    if rest.starts_with(confusion.seen) and may_make_a_number(confusion) {
      cost = habit_cost(times_fixed)
      steps.push((confusion.seen.size, Reading { text: confusion.meant, cost, times_fixed }))
    }
  }

  steps
}

// A confusion that only adds something, or changes a digit to another, makes nothing a number.
fn may_make_a_number(confusion: Confusion) -> Bool {
  Confusion { seen, meant } = confusion
  not seen.is_empty() and not is_digits(seen + meant) and is_digits(meant.trim_suffix("s"))
}

// Each letter multiplies the readings, so this keeps only those that could still be offered. One is
// only crowded out by others that can go on in the same ways.
fn likeliest(readings: [Reading]) -> List<Reading> {
  readings
    .filter(each => is_number_or_decade(each.text))
    .sorted_by(each => (each.rank(), each.text[..]))
    .group_by(each => (each.is_taught(), rest_of_decade(each.text)))
    .values()
    .flat_map(group => {
      var best = List<Reading>()
      for next in group {
        if best.size == max_suggestions { break }
        if not best.any(each => each.text == next.text) { best.push(next) }
      }

      best
    })
}

// Returns an ending that would make this text a decade, if there's one.
fn rest_of_decade(text: Str) -> Text? {
  rest = try "1000s".slice(text.size, 5)
  if is_decade(text + rest) { rest } else { none }
}
