import ./lessons { NotedFix }

const kept = Notes { keeps: ["Thackray"], fixes: [] }

const fixed = Notes {
  keeps: [],
  fixes: [
    NotedFix { word: "rnill", fix: "mill", places: 2 },
    NotedFix { word: "ii", fix: "", places: 1 },
  ],
}

fn example() -> Notebook {
  Notebook { texts: Map.of_pairs([("one", kept), ("two", fixed)]) }
}

test "a text's notes replace its earlier ones, and aren't brought back to it" {
  var notebook = example()
  notebook.put("one", fixed)
  expect notebook.others("three") == [fixed, fixed] and notebook.others("one") == [fixed]
  notebook.put("one", Notes { keeps: [], fixes: [] })
  expect notebook.others("three") == [fixed]
}

test "the summary counts a fix once for each place" {
  expect summary([]) == "Notebook: 0 other texts, 0 keeps, 0 fixes."
  expect summary([kept]) == "Notebook: 1 other text, 1 keep, 0 fixes."
  expect summary([kept, kept, fixed]) == "Notebook: 3 other texts, 2 keeps, 3 fixes."
}

test "a notebook reads back as it was saved, in order" (notebook: Notebook) {
  expect decode(notebook.encode()).texts.entry_list() == notebook.texts.entry_list()
}

test "a notebook that's cut off anywhere, or has any byte changed, is refused" {
  var saved = example().encode().into_bytes()
  at = each(0..saved.size)
  if each(true, false) { saved.truncate(at) } else { saved[at] ^= 1 }
  if at < mark.size {
    expect decode(saved) fails :other_file
  } else {
    expect decode(saved) fails :damaged
  }
}

fn saved_with(fix: Str) -> Text {
  body = `{"texts":{"one":{"keeps":["Thackray"],"fixes":[` + fix + `]}}}`
  "{mark}{digest(body)}\n{body}"
}

test "a notebook from before line breaks were noted opens with all its decisions" {
  fix = NotedFix { word: "farmbouse", fix: "farm-house", places: 2 }
  expect decode(saved_with(`{"word":"farmbouse","fix":"farm-house","places":2}`)).others("two")
    == [Notes { keeps: ["Thackray"], fixes: [fix] }]
}

test "a line break that's outside its word, or inside a letter, is damage" {
  fix = `{"word":"émigre","fix":"émigré","places":1,"break_at":` + each("1", "8") + "}"
  expect decode(saved_with(fix)) fails :damaged
}
