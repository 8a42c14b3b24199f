// How believable it is that this scanner turned one word into another. A lower cost is more
// believable, and a mistake gets cheaper each time that the reader fixes it.
part proofs/habits

import ./confusion { Confusion, look_alikes }

// The cost of one wrong, extra or missing character that's no habit of the scanner's.
pub const slip_cost = 1000

const look_alike_cost = 650

// Returns the cost of a built-in look-alike or a learned confusion that has been fixed this often.
pub fn habit_cost(times_fixed: Size) -> Int {
  if times_fixed == 0 { look_alike_cost } else { 100 + 800 / (times_fixed + 1) }
}

// Fixing a confusion again never makes it less believable, and one fix already puts it ahead of
// anything that's built in.
pub proof fn fixes_only_help(fewer: Size, more: Size) {
  require fewer < more

  claim habit_cost(more) <= habit_cost(fewer) and habit_cost(more) < habit_cost(0) < slip_cost
}

pub data Habit { confusion: Confusion, times_fixed: Size }

// One fix may be chance. And if a dropped letter counted, every plural would be in doubt.
pub fn Habit.casts_doubt(self) -> Bool {
  look_alikes.has(@confusion) or (@times_fixed >= 2 and not @confusion.meant.is_empty())
}

pub fn Habit.is_well_worn(self) -> Bool { @times_fixed >= 3 }

// Returns what a word becomes if this habit is put right in each one place, and then in all of
// them.
pub fn Habit.repairs_of(self, word: Str) -> List<Text> {
  Confusion { seen, meant } = @confusion
  if seen.is_empty() { return [] }

  var repairs = List<Text>(), rest = word
  while rest.cut_text(seen) is (_, some(after)) {
    repairs.push("{word[..word.size - after.size - seen.size]}{meant}{after}")
    rest = after
  }

  if repairs.size > 1 { repairs.push(word.replace(seen, meant)) }
  repairs
}

// Whether every learned confusion is a habit, and no habit has more or fewer fixes than were made.
pub spec fn are_habits_of(habits: [Habit], learned: Map<Confusion, Size>) -> Bool {
  (every confusion, _ in learned {
    any habit in habits { habit.confusion == confusion }
  }) and every habit in habits { habit.times_fixed == (learned.get(habit.confusion) else 0) }
}

// Returns the confusions that the reader has taught, and then the other look-alikes.
pub fn habits_of(learned: Map<Confusion, Size>) -> List<Habit> {
  claim are_habits_of(result, learned)

  untaught = look_alikes.filter(confusion => not learned.has(confusion))
  learned.map((confusion, times_fixed) => Habit { confusion, times_fixed })
    + untaught.map(confusion => Habit { confusion, times_fixed: 0 })
}

// A habit that could account for the `seen_size` characters before some position in a word.
data Site { seen_size: Size, meant: List<Char>, cost: Int }

const slot_count = 32

// Sorts words by their last character, so that each of a to z has a slot of its own.
fn slot_of(word: [Char]) -> Size {
  if word.last() is some(last) { Int(last) % slot_count } else { 0 }
}

// Returns, for each slot, the sites that could fit the end of a word in it.
fn by_slot(sites: [Site]) -> List<List<Site>> {
  claim are_by_slot(result, sites)

  List.filled_by(
    slot_count,
    slot => sites.filter(site => site.meant.is_empty() or slot_of(site.meant) == slot),
  )
}

// One scanned word, ready to be compared with many candidates. `sites` has a list for each
// position, from before the first character to after the last. A notebook can bring hundreds
// of habits, so `slots` has each of those lists again `by_slot`.
// `least_costs` has the least that a candidate pays for having each ASCII character.
pub type ScannedWord {
  seen: List<Char>,
  sites: List<List<Site>>,
  slots: List<List<List<Site>>>,
  least_costs: [Int; 128],
  pub readonly word: Text,
  pub readonly habits: ProofOnly<List<Habit>>,
}
  claim @seen == letters(@word) and are_sites_of(@sites, @seen, @habits)
  claim @slots.size == @sites.size and every end, here in @sites { are_by_slot(@slots[end], here) }
  claim every here in @sites { are_least_costs(@least_costs, @seen, here) }
  claim every end, here in @sites {
    every site in here { site.seen_size <= end and site.cost >= 0 }
  }

pub fn ScannedWord.new(word: Str, habits: [Habit]) -> ScannedWord {
  claim result.word == word and result.habits == habits

  seen = word.char_list()
  var sites = List.filled(seen.size + 1, List<Site>())
  for done, habit in habits {
    invariant sites.size == seen.size + 1 and are_sites_of(sites, seen, habits[..done])

    part = habit.confusion.seen.char_list()
    site = Site {
      seen_size: part.size,
      meant: habit.confusion.meant.char_list(),
      cost: habit_cost(habit.times_fixed),
    }

    for end in 0..seen.size + 1 {
      invariant sites.size == seen.size + 1
      invariant every at, here in sites {
        is_site_list(here, seen[..at], habits[..if at < end { done + 1 } else { done }])
      }

      if seen[..end].last_items(part.size) == part { sites[end].push(site) }
    }
  }

  ScannedWord {
    seen,
    sites,
    slots: sites.map(here => by_slot(here)),
    least_costs: least_costs_of(seen, sites.flat_map(each => each)),
    word,
    habits: proof_only(habits),
  }
}

fn least_costs_of(seen: [Char], sites: [Site]) -> [Int; 128] {
  proved require every site in sites { site.cost >= 0 }
  claim are_least_costs(result, seen, sites)

  var least_costs = [slip_cost; 128]
  for char in seen {
    if Int(char) < 128 { least_costs[Int(char)] = 0 }
  }

  for site in sites {
    for char in site.meant {
      if Int(char) < 128 {
        least_costs[Int(char)] = min(least_costs[Int(char)], site.cost / site.meant.size)
      }
    }
  }

  least_costs
}

// Returns a number that's no more than `cost`, and far quicker to find. It rules out nearly all of
// a large word list.
pub fn ScannedWord.least_cost(self, candidate: Str) -> Int {
  claim every habit in @habits {
    if habit.explains(@word, candidate) { result <= habit_cost(habit.times_fixed) }
  }

  proof repairs_have_low_prices(self, candidate, candidate.char_list())
  candidate.bytes.sum(byte => if byte < 128 { @least_costs[byte] } else { 0 })
}

// Returns the cost of the cheapest way to misread `candidate` as this word.
pub fn ScannedWord.cost(self, candidate: Str) -> Int {
  claim every habit in @habits {
    if habit.explains(@word, candidate) { result <= habit_cost(habit.times_fixed) }
  }

  claim if is_untaught(@habits, @word, candidate) { result >= habit_cost(0) }

  meant = candidate.char_list()
  width = meant.size + 1

  // costs[i * width + j] is the cost of misreading meant[..j] as seen[..i].
  var costs = List.filled((@seen.size + 1) * width, 0)
  for i in 0..@seen.size + 1 {
    for j in 0..width {
      // The claims above hold of every cell so far, and so in the end of the last.
      invariant @are_fair_costs(costs, meant, i, j)

      costs[i * width + j] = @next_cost(costs, meant, i, j)
    }
  }

  prove @is_fair_cost(@seen.size, meant[..meant.size], cell(costs, width, @seen.size, meant.size))
  costs[costs.size - 1]
}

// Returns the cost in this row and column, from those before it.
fn ScannedWord.next_cost(self, costs: [Int], meant: [Char], i: Size, j: Size) -> Int {
  proved require i <= @seen.size and j <= meant.size and @are_fair_costs(costs, meant, i, j)
  claim @is_fair_cost(i, meant[..j], result)

  width = meant.size + 1
  at = i * width + j
  var best = (i + j) * slip_cost
  if i > 0 and j > 0 {
    prove @is_fair_cost(i - 1, meant[..j - 1], cell(costs, width, i - 1, j - 1))
    replaced = costs[at - width - 1] + if @seen[i - 1] == meant[j - 1] { 0 } else { slip_cost }
    best = min(best, replaced)
  }

  if i > 0 { best = min(best, costs[at - width] + slip_cost) }

  if j > 0 { best = min(best, costs[at - 1] + slip_cost) }
  sites = @slots[i][slot_of(meant[..j])]
  for done, site in sites {
    invariant best >= 0
    invariant if @seen[..i] == meant[..j] {
      best == 0
    } else {
      best >= look_alike_cost or @may_be_taught(meant[..j])
    }

    invariant every end in 0..i {
      every other in @sites[end] {
        if @is_repaired(i, end, other, meant[..j]) { best <= other.cost }
      }
    }

    invariant every other in sites[..done] {
      if @is_repaired(i, i, other, meant[..j]) { best <= other.cost }
    }

    if meant[..j].last_items(site.meant.size) == site.meant {
      prove if site.seen_size + site.meant.size > 0 {
        @is_fair_cost(
          i - site.seen_size,
          meant[..j - site.meant.size],
          cell(costs, width, i - site.seen_size, j - site.meant.size),
        )
      }

      best = min(best, costs[at - site.seen_size * width - site.meant.size] + site.cost)
    }
  }

  best
}

// Whether putting this habit right in one place turns `word` into `candidate`.
pub spec fn Habit.explains(self, word: Str, candidate: Str) -> Bool {
  opaque
  any end in 0..=letters(word).size { @explains_at(word, candidate, end) }
}

// Whether they differ, and no confusion that the reader has fixed has its sides in the two of them.
pub spec fn is_untaught(habits: [Habit], word: Str, candidate: Str) -> Bool {
  opaque
  letters(word) != letters(candidate) and every habit in habits {
    habit.times_fixed == 0
      or not has_part(letters(word), letters(habit.confusion.seen))
      or not has_part(letters(candidate), letters(habit.confusion.meant))
  }
}
