// The capitals of names that have inner ones, or are listed in several spellings.
import random
import server/scenarios
import ./helpers/machine { expect_copy, on_machine, open_text, press, screen }
import ./helpers/reviews { suggested }
import ./helpers/screens { learned }
import ./helpers/styles { Source, Style }
import ./review { Review }
import ./scan { Scan }

test "inner capitals are kept from every source, unless the scanned word is in capitals" {
  (source, here) = (each(Source.all), each(Style.all))
  (word, misread) = each(
    ("McKay", "mckav Mckav MCKAV"),
    ("O'Leary", "o'learv O'learv O'LEARV"),
    ("deLancey", "delancev Delancev DELANCEV"),
    ("mRNA", "rnrna Rnrna RNRNA"),
  )

  expect source.suggested(word, Style.first_capital.pick(misread), here.pick(misread))[0]
    == if here is :capitals { unicode.upper(word) } else { word }
}

test "a heading doesn't hide the inner capitals that a name has elsewhere" {
  heading = each("MCKAY", "McKAY")
  expect suggested("MCKAV Mckav", fixes: heading, word_list: "McKay")[0] == "McKay"
  expect suggested("MCKAV McKay Mckav", fixes: heading)[0] == "McKay"
  expect suggested("MCKAV McKav MeKay", fixes: "{heading} McKay")[0] == "McKay"
  expect suggested("MCKAV Mckav", fixes: heading)[0] == "Mckay"
  expect suggested("Mckav", word_list: "MCKAY McKay")[0] == "McKay"
}

test "a name keeps its inner capitals, except in capitals" with scenarios {
  on_machine(() => {
    process = open_text("Mckav met MCKAV.", word_list: "McKay")
    expect_copy(process, "\r\r", "McKay met MCKAY.")
  })
}

// The names have the fewest capitals first, and are followed by what isn't a name's own spelling.
const delamars: List<Text> = ["Delamar", "DeLamar", "DeLaMar", "DeLAMAR", "DELAMAR", "delamar"]

// These differ in more than their capitals, or are common words too.
const odd_listings: List<Text> = [
  "O'Hara", "O’Hara", "O’hara", "o’hara", "O'HARA'S", "Brown", "BROWN", "BrOwn", "MaRy", "MARY",
]

type Listings = List<u8> where 1 <= it.size <= 6

// Returns the suggestions for each word of the text.
fn suggested_with(word_lists: [[Text]], text: Str) -> List<List<Text>> {
  lists = word_lists.map(list => copy list.join("\n").bytes)
  review = Review.new(Scan.new(copy text.bytes), lists)
  List.filled_by(review.scan.words.size, word => review.suggestions_at(word).map(each => each.text))
}

test "neither the order of the listed words nor that of the lists changes a suggestion" (
  picks: Listings,
  seed: u8,
) {
  words = each(delamars, odd_listings)
  var listed = picks.map(pick => words[pick % words.size]), rng = random.new(seed)
  text = "DeLamav delamav 0elamar ofDeLaMar DELAMAV Delamar 0'Hara o'harn O’harn 8rown BrOwu MaRv"
  expected = suggested_with([listed], text)
  rng.shuffle(edit listed)
  cut = rng.below(listed.size + 1)
  expect suggested_with([listed[..cut], listed[cut..]], text) == expected
}

test "of a name's listed spellings, the scanned one comes first, or else the plainest" (
  picks: Listings,
) {
  listed = picks.map(pick => delamars[pick % 5])
  names = delamars[..4].filter(name => listed.has(name))
  if names.is_empty() { return }

  (meant, possessive) = (each(delamars), each("", "’s"))
  scanned = each("{meant[..6]}{if meant.ends_with("r") { "v" } else { "V" }}", "0{meant[1..]}")
  [found] = suggested_with([listed], scanned + possessive) else panic("it's one word")
  if names.size == 1 {
    expect [found] == suggested_with([names], scanned + possessive)
  } else if meant == "DELAMAR" or (meant == "DeLAMAR" and not names.has(meant)) {
    expect found == ["DELAMAR{possessive}"]
  } else {
    expect found[0] == (if names.has(meant) { meant } else { names[0] }) + possessive
    expect meant == "DeLAMAR" or Set.of(found) == Set.of(names.map(name => name + possessive))
  }
}

test "a name that's listed twice is matched wherever it's offered" {
  word_list = "Macdonald MacDonald"
  expect suggested(each("rnacDonald", "MacOonald", "MacDonaId"), word_list: word_list)[0]
    == "MacDonald"
  expect suggested(each("Mac0onald", "Macclonald"), word_list: word_list)[0] == "Macdonald"
  expect suggested("metMacDonald", word_list: word_list)[0] == "met MacDonald"
  expect suggested("MacDonalcl Macdonalcl", "MacDonald", word_list)[0] == "Macdonald"
  expect suggested("Macdonalcl MacDonalcl", "Macdonald", word_list)[0] == "MacDonald"
  expect suggested("Macdonalcl macdonalcl", "MacDonald", word_list)[0] == "MacDonald"
  expect suggested("0’hara", word_list: "O'Hara O'hara")[..2] == ["O’hara", "O’Hara"]
}

test "a name that's common, or listed in lower case too, is offered as any word is" {
  expect suggested("8aldwin", word_list: "BALDWIN Baldwin baldwin") == ["baldwin"]
  expect suggested("MacDonalcl", word_list: "MacDonald macdonald Macdonald") == ["Macdonald"]
  expect suggested("8rOwn", word_list: "Brown BrOwn")[0] == "brown"
}

test "a name that's listed twice takes the scanned capitals, in either order" with scenarios {
  (name, word_list) =
    (each("MacDonal", "Macdonal"), each("Macdonald\nMacDonald", "MacDonald\nMacdonald"))
  on_machine(() => {
    process = open_text("Mr. {name}cl came.", word_list: word_list)
    expect_copy(process, "\r", "Mr. {name}d came.")
  })
}

test "a name that's listed in capitals too is still a name, unless it's common" with scenarios {
  on_machine(() => {
    process = open_text(
      "Mr. 8aldwin has a 8rown horse.",
      word_list: each("BALDWIN\nBaldwin\nBrown", "Baldwin\nBALDWIN\nBrown"),
    )
    expect_copy(process, "\r\r", "Mr. Baldwin has a brown horse.")
  })
}

test "a name's l's may all be read as I, in the text and in a heading" with scenarios {
  on_machine(() => {
    process = open_text("Mr. McCIeIIan met MCCIEIIAN.", word_list: "McClellan")
    press(process, "\r\r", " 0 doubtful")
    expect learned(screen(process)) == "i→l×6"
    expect_copy(process, "", "Mr. McClellan met MCCLELLAN.")
  })
}

test "a name is offered in each listed spelling with its possessive, but just once in a heading" {
  word_list = "Macdonald MacDonald MACDONALD"
  expect suggested("Mr. MacDonalcl's", word_list: word_list) == ["MacDonald's", "Macdonald's"]
  expect suggested("MR. MACDONALCL", word_list: word_list) == ["MACDONALD"]
}
