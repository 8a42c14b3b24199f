// A Session runs the view with no terminal.
import ./scan { Scan }

const left = "\x1b[D"
const right = "\x1b[C"

// Returns the text on the screen after these keys are typed.
fn screen_after(text: Str, keys: Str) -> Text {
  var app = App.new("town.txt", Scan.new(copy text.bytes)), session = ui.Session.new((80, 24))
  session.send_keys(keys)
  frame = session.render((edit provider) => with ui.View = edit provider { show(edit app) })
  frame.text()
}

test "Left and Right move by a word, and stop at the ends" {
  expect screen_after("one\ntwo", left).contains("one")
  expect screen_after("one\ntwo", right + right).contains("two")
  expect screen_after("one\ntwo", right).contains("town.txt, line 2")
}
