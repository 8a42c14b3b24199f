// Returns the habit's repairs, and the ones in the places that those pass over.
fn all_repairs_of(habit: Habit, word: Str) -> List<Text> {
  Confusion { seen, meant } = habit.confusion
  places = unicode.char_indices(word).map(((at, _)) => at) + [word.size]
  habit.repairs_of(word) + places.filter_map(
    at => word[at..].strip_prefix(seen).map(rest => "{word[..at]}{meant}{rest}")
  )
}

// With only two letters, habits often repeat and overlap.
type Word = List<Bool> where it.size <= 8
type Side = List<Bool> where it.size <= 3

fn spell(letters: [Bool]) -> Text {
  letters.map(is_i => if is_i { "i" } else { "é" }).join("")
}

test "the index finds what trying each habit in turn does" (
  letters: Word,
  sides: List<(Side, Side)>,
) {
  habits = sides.map(((seen, meant)) => {
    Habit { confusion: Confusion { seen: spell(seen), meant: spell(meant) }, times_fixed: 3 }
  })

  (word, places) = (spell(letters), each(Places.all))
  expected = habits.flat_map(habit => match places {
    :apart => habit.repairs_of(word)
    :anywhere => all_repairs_of(habit, word)
  })

  wanted = Set.of(expected.filter(repair => repair.size != 4))
  weights = Set.of(wanted.map(repair => weight_of(repair)))
  found = HabitIndex(habits)
    .repairs_of(word, places, weight => weights.has(weight), repair => repair.size != 4)
  expect Set.of(found) == wanted
  expect Set.of(HabitIndex(habits).repairs_of(word, places, _ => true, _ => true))
    == Set.of(expected)
}
