// Why ScannedWord's table of costs and its quick bound keep their claims.
part of habits

spec fn letters(text: Str) -> [Char] {
  if text.size <= Size.max_items() { text.chars.remaining() } else { [] }
}

spec fn has_part(word: [Char], part: [Char]) -> Bool {
  any end in part.size..=word.size { word[end - part.size..end] == part }
}

spec fn could_end(habit: Habit, before: [Char]) -> Bool {
  part = letters(habit.confusion.seen)
  part.size <= before.size and before[before.size - part.size..] == part
}

spec fn Habit.explains_at(self, word: Str, candidate: Str, end: Int) -> Bool {
  (seen, size) = (letters(word), letters(@confusion.seen).size)
  size <= end <= seen.size
    and could_end(self, seen[..end])
    and letters(candidate) == seen[..end - size] + letters(@confusion.meant) + seen[end..]
}

spec fn is_site_of(site: Site, habit: Habit) -> Bool {
  site.seen_size == letters(habit.confusion.seen).size
    and site.meant == letters(habit.confusion.meant)
    and site.cost == habit_cost(habit.times_fixed)
}

// Whether these are the sites of just the habits that could account for the end of `before`.
spec fn is_site_list(here: [Site], before: [Char], habits: [Habit]) -> Bool {
  (every site in here {
    any habit in habits { could_end(habit, before) and is_site_of(site, habit) }
  })
    and every habit in habits {
      if could_end(habit, before) {
        any site in here { is_site_of(site, habit) }
      }
    }
}

spec fn are_sites_of(sites: [List<Site>], seen: [Char], habits: [Habit]) -> Bool {
  sites.size == seen.size + 1
    and every end, here in sites { is_site_list(here, seen[..end], habits) }
}

spec fn are_by_slot(slots: [List<Site>], sites: [Site]) -> Bool {
  slots.size == slot_count and every slot, here in slots {
    (every site in here { sites.has(site) }) and every site in sites {
      if site.meant.is_empty() or slot_of(site.meant) == slot { here.has(site) }
    }
  }
}

// Whether putting right the habit at this site turns the word's first `size` characters into
// `meant`.
spec fn ScannedWord.is_repaired(self, size: Int, end: Int, site: Site, meant: [Char]) -> Bool {
  site.seen_size <= end <= size <= @seen.size
    and meant == @seen[..end - site.seen_size] + site.meant + @seen[end..size]
}

spec fn ScannedWord.may_be_taught(self, meant: [Char]) -> Bool {
  any here in @sites {
    any site in here { site.cost < look_alike_cost and has_part(meant, site.meant) }
  }
}

// About the cost of misreading `meant` as the word's first `size` characters: a repair by one habit
// costs no more than that habit, and nothing costs less than a look-alike unless the reader has
// taught something that fits.
spec fn ScannedWord.is_fair_cost(self, size: Int, meant: [Char], cost: Int) -> Bool {
  0 <= size <= @seen.size
    and cost >= 0
    and (if @seen[..size] == meant {
      cost == 0
    } else {
      cost >= look_alike_cost or @may_be_taught(meant)
    })
    and every end in 0..=size {
      every site in @sites[end] {
        if @is_repaired(size, end, site, meant) { cost <= site.cost }
      }
    }
}

spec fn cell(costs: [Int], width: Int, i: Int, j: Int) -> Int { costs.get(i * width + j) else 0 }

// Whether the costs before this row and column are fair.
spec fn ScannedWord.are_fair_costs(
  self,
  costs: [Int],
  meant: [Char],
  row: Int,
  column: Int,
) -> Bool {
  costs.all(cost => cost >= 0) and every i in 0..=@seen.size {
    every j in 0..=meant.size {
      if i < row or (i == row and j < column) {
        @is_fair_cost(i, meant[..j], cell(costs, meant.size + 1, i, j))
      }
    }
  }
}

// What the quick bound charges for a byte or a character.
spec fn price(least_costs: [Int], code: Int) -> Int {
  if code < 128 { least_costs.get(code) else 0 } else { 0 }
}

spec fn are_least_costs(least_costs: [Int], seen: [Char], sites: [Site]) -> Bool {
  (every cost in least_costs { cost >= 0 })
    and (every char in seen { price(least_costs, Int(char)) == 0 })
    and every site in sites {
      every char in site.meant { price(least_costs, Int(char)) <= site.cost / site.meant.size }
    }
}

proof fn bytes_cost_as_chars_do(least_costs: [Int], text: [u8], chars: [Char]) {
  require is_utf8(text) and chars.map(char => Int(u32(char))) == utf8_chars(text)
  decreases text.size
  claim text.sum(byte => price(least_costs, byte))
    == chars.sum(char => price(least_costs, Int(char)))

  if text.size > 0 {
    width = utf8_width(text[0])
    bytes_cost_as_chars_do(least_costs, text[width..], chars[1..])
  }
}

proof fn a_repair_has_a_low_price(least_costs: [Int], seen: [Char], site: Site, end: Int) {
  require site.cost >= 0
    and site.seen_size <= end <= seen.size
    and are_least_costs(least_costs, seen, [site])
  claim (seen[..end - site.seen_size] + site.meant + seen[end..]).sum(
    char => price(least_costs, Int(char))
  ) <= site.cost

  prove if site.meant.size > 0 {
    site.meant.sum(char => price(least_costs, Int(char)))
      <= site.meant.size * (site.cost / site.meant.size)
  }
}

proof fn repairs_have_low_prices(scanned: ScannedWord, candidate: Str, chars: [Char]) {
  require chars == letters(candidate) and chars.map(char => Int(u32(char))) == utf8_chars(candidate)
  claim every end, here in scanned.sites {
    every site in here {
      if scanned.is_repaired(scanned.seen.size, end, site, chars) {
        candidate.bytes.sum(byte => price(scanned.least_costs, byte)) <= site.cost
      }
    }
  } by {
    bytes_cost_as_chars_do(scanned.least_costs, candidate, chars)
    a_repair_has_a_low_price(scanned.least_costs, scanned.seen, site, end)
  }
}
