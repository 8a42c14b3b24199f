fn taught(seen: Str, meant: Str, times: Size) -> List<Habit> {
  habits_of(Map.of_pairs([(Confusion { seen, meant }, times)]))
}

test "a look-alike is cheaper than a slip, and a learned confusion is cheaper still" {
  untaught = ScannedWord("rnill", habits_of(Map()))
  expect untaught.cost("rnill") == 0 and untaught.cost("mill") == 650
  expect untaught.cost("rill") == 1000 and untaught.cost("hill") == 2000
  expect ScannedWord("rnill", taught("rn", "m", 3)).cost("mill") == 300
}

test "a confusion is only learned in the direction that it was fixed" {
  expect ScannedWord("loolc", taught("lc", "k", 1)).cost("look") == 500
  expect ScannedWord("look", taught("lc", "k", 1)).cost("loolc") == 2000
}

// Tries every way to misread `meant` as `seen`.
fn slow_cost(seen: Str, meant: Str, habits: [Habit]) -> Int {
  if seen.is_empty() and meant.is_empty() { return 0 }

  var steps = habits.map(habit => (habit.confusion, habit_cost(habit.times_fixed)))
  (a, b) = (seen.first_bytes(1), meant.first_bytes(1))
  steps.push((Confusion { seen: a, meant: b }, if a == b { 0 } else { 1000 }))
  if not a.is_empty() { steps.push((Confusion { seen: a, meant: "" }, 1000)) }
  if not b.is_empty() { steps.push((Confusion { seen: "", meant: b }, 1000)) }

  var best = Int.max_value()
  for (step, cost) in steps {
    if seen.strip_prefix(step.seen) is some(rest)
        and meant.strip_prefix(step.meant) is some(other) {
      best = min(best, cost + slow_cost(rest, other, habits))
    }
  }

  best
}

type Letter = r | n | m | i
type Letters = List<Letter> where it.size <= 4

fn spell(letters: Letters) -> Text { letters.map(letter => letter.name).join("") }

test "the cost is that of the cheapest explanation" (seen: Letters, meant: Letters, times: u8) {
  habits = each(taught("rn", "m", times), taught("", "i", times), taught("m", "", times))
  expect ScannedWord(spell(seen), habits).cost(spell(meant))
    == slow_cost(spell(seen), spell(meant), habits)
}

test "a habit is put right in each place, and in all of them" {
  habit = taught("rn", "m", 1)[0]
  expect habit.repairs_of("cornrnon") == ["comrnon", "cornmon", "common"]
  expect habit.repairs_of("rnill") == ["mill"] and habit.repairs_of("mill").is_empty()
}

test "the quick bound never rules out a candidate that's cheap enough" (
  seen: Letters,
  meant: Letters,
  times: u8,
) {
  scanned = ScannedWord(
    spell(seen),
    each(taught("m", "rn", times), taught("", "i", times), taught("r", "é", times)),
  )
  candidate = spell(meant) + each("", "é", "x")
  expect scanned.least_cost(candidate) <= scanned.cost(candidate)
}

test "habits whose last letters share a slot are told apart" {
  expect slot_of(['i']) == slot_of(['é'])
  scanned = ScannedWord("cafx", taught("x", "é", 1) + taught("x", "ri", 3))
  expect ["café", "cafri", "cafi"].map(word => scanned.cost(word)) == [500, 300, 1000]
}
