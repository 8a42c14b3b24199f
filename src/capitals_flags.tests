// The words that are flagged for their capitals.
import server/scenarios
import ./helpers/machine { expect_copy, on_machine, open_text, press, screen }
import ./helpers/reviews { flagged, review_of }
import ./helpers/screens { correct_to }
import ./lessons { Correction }

test "a name's inner capitals aren't doubted because a heading or a list has it in another way" {
  var review = review_of("MCKAV McKay McKay McKay")
  review.decide(:fix([0], "MCKAY"))
  expect flagged(review).is_empty()

  expect flagged(review_of("MacDonald", word_list: "Macdonald\nMacDonald\n")).is_empty()
}

// A name, and the ways that a heading and other lists may have it.
table Name  | own: Str   | headings: Str       | others: Str {
  mckay     | "McKay"    | "MCKAY McKAY"       | "Mckay mckay"
  de_lancey | "deLancey" | "DELANCEY DeLANCEY" | "DeLancey delancey"
}

type Trust = listed | typed

// Returns the word list and the decisions that make each spelling known in its way.
fn teaching(known: [(Text, Trust)]) -> (Text, Text) {
  (
    known.filter(each => each.1 is :listed).map(each => each.0).join("\n"),
    known.filter(each => each.1 is :typed).map(each => "zzzzzzzz>{each.0} ").join(""),
  )
}

test "a spelling that was listed or typed isn't flagged, whatever other capitals were" {
  name = each(Name.all)
  other = each("{name.headings} {name.others}".words().map(word => "{word}"))
  known: List<(Text, Trust)> = [(name.own, each(Trust.all)), (other, each(Trust.all))]
  (word_list, decided) = teaching(each(known, known.reversed()))
  expect flagged(review_of("{name.own} {name.own}'s", decided, word_list)).is_empty()
}

test "a heading's capitals don't put the text's own spelling in doubt, or excuse another" {
  name = each(Name.all)
  heading = each(name.headings.words().map(word => "{word}"))
  stray = name.own.replace("c", "C")
  (word_list, decided) = teaching([(heading, each(Trust.all))])
  review = review_of("{"{name.own} ".repeat(3)}{stray}", decided, word_list)
  expect flagged(review) == [stray]
}

test "a fix of nothing but the capitals flags no other spelling, and teaches no confusion" {
  var review = review_of("pruitt pruitt Pruitt the the")
  review.decide(:fix([0], "Pruitt"))
  review.decide(:fix([3], "The"))
  expect flagged(review) == ["pruitt"] and review.lessons.confusions.is_empty()
}

// What else may speak for a spelling that was replaced.
type Cover = nothing | listed | kept | typed

test "a fix of capitals flags just the spelling that it replaced, unless something covers that" {
  forms: List<Correction> = ["émigré", "Émigré", "ÉMIGRÉ"]
  (seen, meant, other, cover) = (each(forms), each(forms), each(forms), each(Cover.all))
  if seen == meant { return }

  (ending, places) = (each("", "'s"), forms.flat_map(form => ["{form}", "{form}’s"]))
  text = "{seen}{ending} {other} zzzzzzzz {places.join(" ")}"
  var review = review_of(text, word_list: if cover is :listed { other } else { "" })
  if cover is :kept { review.decide(:keep(1)) }
  review.decide(:fix([0], meant + ending))
  if cover is :typed { review.decide(:fix([2], other)) }

  is_covered = cover is :listed | :kept or (cover is :typed and other == seen)
  for at, place in places {
    expect review.doubt_at(3 + at)
      == if place.starts_with(seen) and not is_covered { :fixed_elsewhere } else { none }
  }
}

test "a fix flags other places for its capitals, and not for its apostrophes or its possessive" {
  for (text, fix, expected) in [
    ("PRUITT's PRUITT's PRUITT PRUITT'S", "PRUITT'S", "PRUITT's"),
    ("o’hara o’hara O’Hara", "O'Hara", "o’hara"),
    ("pruitt's pruitt Pruitt", "Pruitt", "pruitt"),
    ("O’Hara O’Hara O’Hara", "O'Hara", ""),
    ("Pruitt’s Pruitt’s Pruitt", "Pruitt", ""),
  ] {
    var review = review_of(text)
    review.decide(:fix([0], fix))
    expect flagged(review).join(" ") == expected
  }
}

test "a fix of nothing but capitals can be repeated" with scenarios {
  on_machine(() => {
    process = open_text("Old thackray met thackray.")
    press(process, correct_to("Thackray"), " 1 doubtful")
    press(process, "a", " 0 doubtful")
    expect_copy(process, "", "Old Thackray met Thackray.")
  })
}

test "giving a listed word a capital puts it in no doubt elsewhere" with scenarios {
  on_machine(() => {
    process = open_text("the mill and the river.")
    press(process, correct_to("The"), "Fixed the → The")
    expect screen(process).contains(" 0 doubtful")
  })
}
