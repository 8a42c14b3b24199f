// How likely it is that a scanned word was some other word.
import ./habits { Habit, habit_cost, is_untaught }
import ./lexicon { Entry }

// Returns a candidate's score, where lower is better. A common word gets a head start, but not
// enough to beat a confusion that the reader has fixed three times.
pub fn score_of(cost: Int, count: Size, is_listed: Bool) -> Int {
  cost - 25 * min(count.bit_width(), 8) - if is_listed { 120 } else { 0 }
}

// A repair by one confusion that has been fixed three times scores better than a repair that needs
// a slip or an untaught look-alike, however common that one's word is.
pub proof fn three_fixes_outweigh_frequency(
  times_fixed: Size,
  taught: Entry,
  untaught: Entry,
  untaught_cost: Int,
) {
  require times_fixed >= 3 and untaught_cost >= habit_cost(0)

  claim score_of(habit_cost(times_fixed), taught.count, taught.is_listed)
    < score_of(untaught_cost, untaught.count, untaught.is_listed)
}

// The score of the commonest word that takes one look-alike.
pub spec fn best_untaught_score() -> Int { score_of(habit_cost(0), 255, true) }

// Whether a candidate that no fix speaks for scores no better than the commonest look-alike.
pub spec fn is_not_favored(key: Str, score: Int, scanned: Str, known: [Habit]) -> Bool {
  if is_untaught(known, scanned, key) { score >= best_untaught_score() }
}
