// These tests draw whole texts in mixed capitals, and runs of fixes, keeps and undos in them.
import unicode
import ./app { App }
import ./common
import ./confusion { look_alikes }
import ./helpers/reviews { review_of }
import ./helpers/styles { Style, after_first_char }
import ./ranking { max_suggestions }
import ./review { Review }
import ./written

const common_words = common.words().map(unicode.lower).filter(word => word.size >= 3)
const alphabet = "abcehilmnortuwé".char_list()

const misreadings = look_alikes.filter(each => {
  each.seen.bytes.all(byte => byte.is_letter() or byte.is_digit())
})

type Letters = List<u8> where 3 <= it.size <= 7
type Root = common(u16) | made_up(Letters)

// A text has only one or two roots, so that what's decided in one place bears on the others.
type Roots = List<Root> where 1 <= it.size <= 2

fn Root.word(self) -> Text {
  match self {
    :common(pick) => common_words[pick % common_words.size]
    :made_up(letters) => letters.map(pick => "{alphabet[pick % alphabet.size]}").join("")
  }
}

// One word of the text. A number picks its root, and another how the scanner misread it.
data Place { root: u8, misreading: Misreading?, style: Style, is_possessive: Bool }
type Misreading = u8 where it < 2
type Places = List<Place> where 4 <= it.size <= 7

fn Place.written(self, stem: Str, style: Style) -> Text {
  style.of(if @is_possessive { "{stem}'s" } else { "{stem}" })
}

fn Place.meant(self, roots: Roots) -> Text { roots[@root % roots.size].word() }

fn Place.misread(self, roots: Roots) -> Text {
  word = @meant(roots)
  ways = misreadings.filter(each => word.contains(each.meant))
  pick = @misreading else return word
  if ways.is_empty() { return word }

  way = ways[(Int(pick) * 7 + word.size) % ways.size]
  (before, after) = word.cut_text(way.meant)
  "{before}{way.seen}{after else ""}"
}

fn Place.scanned(self, roots: Roots) -> Text { @written(@misread(roots), @style) }

// A number picks a word. `retype` types what was meant there, in these capitals.
type Step = accept(u8, Position) | retype(u8, Style) | keep(u8) | repeat | undo
type Position = Size where it < 2
type Steps = List<Step> where 3 <= it.size <= 10

fn take_step(edit app: App, step: Step, places: Places, roots: Roots) {
  if step is :accept(pick, _) | :retype(pick, _) | :keep(pick) { app.go_to(pick % places.size) }
  match step {
    :accept(_, position) => app.accept(position)
    :retype(_, style) => {
      app.draft = places[app.cursor].written(places[app.cursor].meant(roots), style)
      app.finish_editing()
    }
    :keep(_) => app.keep()
    :repeat => app.accept_offer()
    :undo => app.undo()
  }
}

fn without_possessive(word: Str) -> Str { word.trim_suffix("'s").trim_suffix("'S") }

// Returns whether the reader has this text in place of a word that was scanned like this one.
fn was_chosen_for(review: Review, word: Size, text: Str) -> Bool {
  review.lessons.fixes.any((other, fix) => {
    without_possessive(review.scan.text_of(other)) == without_possessive(review.scan.text_of(word))
      and without_possessive(fix) == without_possessive(text)
  })
}

// A first digit, l or I may not show its case, and then the suggestion's first letter is free.
fn has_style(text: Str, style: Style, scanned: Str) -> Bool {
  if style is not :capitals and (scanned[0].is_digit() or scanned[0] is 'l' | 'I') {
    return after_first_char(text) == unicode.lower(after_first_char(text))
  }

  // "AII" has no capital left to go by, once its I's are l's.
  shows_capitals = after_first_char(scanned).replace("I", "").chars.any(unicode.is_upper)
  if style is :capitals and not shows_capitals and scanned.contains("I") and text.contains("l") {
    return after_first_char(text) == unicode.lower(after_first_char(text))
  }

  text == style.of(text)
}

test "after any decisions, a suggestion has the scanned capitals unless it was chosen just so" (
  roots: Roots,
  places: Places,
  steps: Steps,
  listed: Style?,
) {
  text = places.map(place => place.scanned(roots)).join(" ")
  word_list = listed.map(style => style.of(roots[0].word())) else ""
  var app = App.new("text", "copy", review_of(text, word_list: word_list))
  for step in steps { take_step(edit app, step, places, roots) }

  for word, place in places {
    scanned = place.scanned(roots)
    for suggestion in app.review.suggestions_at(word) {
      expect has_style(suggestion.text, place.style, scanned)
        or was_chosen_for(app.review.value, word, suggestion.text)
    }
  }
}

// Returns the suggestions for a last word, which nothing is decided about. Every fix is what was
// meant, in the capitals of the word that it replaces.
fn suggested_last(roots: Roots, places: Places, steps: Steps, last: Str) -> List<Text> {
  text = "{places.map(place => place.scanned(roots)).join(" ")} {last}"
  var review = review_of(text)
  for step in steps {
    match step {
      :accept(pick, _) | :retype(pick, _) => {
        place = places[pick % places.size]
        review.decide(:fix([pick % places.size], place.written(place.meant(roots), place.style)))
      }
      :keep(pick) => review.decide(:keep(pick % places.size))
      :undo => _ = review.undo()
      :repeat => {}
    }
  }

  // README.md has the one exception: after a first digit or l, an "I" that's never small is kept.
  may_hide_i = last[0].is_digit() or last[0] == 'l'
  review.suggestions_at(places.size).map(each => {
    if may_hide_i and each.text.strip_prefix("I") is some(rest) { "i{rest}" } else { each.text }
  })
}

test "after any decisions, the capitals that other places had change nothing that's offered" (
  roots: Roots,
  places: Places,
  steps: Steps,
  last: Place,
  style: Style,
) {
  scanned = last.scanned(roots)

  // A fix of exactly the same spelling is offered as it was typed, so those places stay the same.
  // So do those that are a number in some capitals and a word in others, such as "CCL".
  restyled = places.map(place => {
    other = Place { ..place, style }
    forms = [place.scanned(roots), other.scanned(roots)]
    stays = forms.any(
      form => without_possessive(form) == without_possessive(scanned)
        or written.needs_no_vocabulary(form)
    )
    if stays { place } else { other }
  })

  lists = [places, restyled].map(each => suggested_last(roots, each, steps, scanned))

  // By that exception one list may have a word with both "I" and "i", which takes up a place.
  distinct = lists.map(list => Set.of(list).keys())
  repeats = max(lists[0].size - distinct[0].size, lists[1].size - distinct[1].size)
  room = max_suggestions - repeats
  expect distinct[0].first_items(room) == distinct[1].first_items(room)
}
