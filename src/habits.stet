// How believable it is that this scanner turned one word into another. A lower cost is more
// believable, and a mistake gets cheaper each time that the reader fixes it.
import ./confusion { Confusion, look_alikes }

// The cost of one wrong, extra or missing character that's no habit of the scanner's.
pub const slip_cost = 1000

const look_alike_cost = 650

// Returns the cost of a built-in look-alike or a learned confusion that has been fixed this often.
pub fn habit_cost(times_fixed: Size) -> Int {
  if times_fixed == 0 { look_alike_cost } else { 100 + 800 / (times_fixed + 1) }
}

// Fixing a confusion again never makes it less believable, and one fix already puts it ahead of
// anything that's built in.
pub proof fn fixes_only_help(fewer: Size, more: Size) {
  require fewer < more

  claim habit_cost(more) <= habit_cost(fewer) and habit_cost(more) < habit_cost(0) < slip_cost
}

pub data Habit { confusion: Confusion, times_fixed: Size }

// Returns what a word becomes if this habit is put right in each one place, and then in all of
// them.
pub fn Habit.repairs_of(self, word: Str) -> List<Text> {
  Confusion { seen, meant } = @confusion
  if seen.is_empty() { return [] }

  var repairs = List<Text>(), rest = word
  while rest.cut_text(seen) is (_, some(after)) {
    repairs.push("{word[..word.size - after.size - seen.size]}{meant}{after}")
    rest = after
  }

  if repairs.size > 1 { repairs.push(word.replace(seen, meant)) }
  repairs
}

// Returns the confusions that the reader has taught, and then the other look-alikes.
pub fn habits_of(learned: Map<Confusion, Size>) -> List<Habit> {
  untaught = look_alikes.filter(confusion => not learned.has(confusion))
  learned.map((confusion, times_fixed) => Habit { confusion, times_fixed })
    + untaught.map(confusion => Habit { confusion, times_fixed: 0 })
}

// A habit that could account for the `seen_size` characters before some position in a word.
data Site { seen_size: Size, meant: List<Char>, cost: Int }

// One scanned word, ready to be compared with many candidates. `sites` has a list for each
// position, from before the first character to after the last.
// `least_costs` has the least that a candidate pays for having each ASCII character.
pub type Suspect { seen: List<Char>, sites: List<List<Site>>, least_costs: [Int; 128] }

pub fn Suspect.new(word: Str, habits: [Habit]) -> Suspect {
  seen = word.char_list()
  var sites = List.filled(seen.size + 1, List<Site>())
  for habit in habits {
    part = habit.confusion.seen.char_list()
    site = Site {
      seen_size: part.size,
      meant: habit.confusion.meant.char_list(),
      cost: habit_cost(habit.times_fixed),
    }

    for end in 0..=seen.size {
      if seen[..end].last_items(part.size) == part { sites[end].push(site) }
    }
  }

  var least_costs = [slip_cost; 128]
  for char in seen {
    if Int(char) < 128 { least_costs[Int(char)] = 0 }
  }

  for site in sites.flat_map(each => each) {
    for char in site.meant {
      if Int(char) < 128 {
        least_costs[Int(char)] = min(least_costs[Int(char)], site.cost / site.meant.size)
      }
    }
  }

  Suspect { seen, sites, least_costs }
}

// Returns a number that's no more than `cost`, and far quicker to find. It rules out nearly all of
// a large word list.
pub fn Suspect.least_cost(self, candidate: Str) -> Int {
  candidate.bytes.sum(byte => if byte < 128 { @least_costs[byte] } else { 0 })
}

// Returns the cost of the cheapest way to misread `candidate` as this word.
pub fn Suspect.cost(self, candidate: Str) -> Int {
  meant = candidate.char_list()
  width = meant.size + 1

  // costs[i * width + j] is the cost of misreading meant[..j] as seen[..i].
  var costs = List.filled((@seen.size + 1) * width, 0)
  for i in 0..=@seen.size {
    for j in 0..=meant.size {
      at = i * width + j
      var best = (i + j) * slip_cost
      if i > 0 and j > 0 {
        replaced = costs[at - width - 1] + if @seen[i - 1] == meant[j - 1] { 0 } else { slip_cost }
        best = min(best, replaced)
      }

      if i > 0 { best = min(best, costs[at - width] + slip_cost) }
      if j > 0 { best = min(best, costs[at - 1] + slip_cost) }
      for site in @sites[i] {
        if meant[..j].last_items(site.meant.size) == site.meant {
          best = min(best, costs[at - site.seen_size * width - site.meant.size] + site.cost)
        }
      }

      costs[at] = best
    }
  }

  costs[costs.size - 1]
}
