// Saving the progress, and resuming from it.
import server/scenarios {
  HostProcess, becomes_true, power_loss, read_file, set_disk_fault, write_file,
}
import ./helpers/machine {
  expect_refusal, on_machine, open_text, press, quit, screen, start, town, town_with_one_fix,
}
import ./helpers/screens { correct_to, learned }

fn example_scan() -> Scan { Scan.new(copy "tbe Pruitt rnill, tbe end".bytes) }

const example = Progress {
  decisions: [:keep(1), :fix([0, 3], "the"), :fix([2], "")],
  cursor: 4,
  copy_digest: "abc",
}

test "progress reads back as it was saved" {
  expect decode(example.encode(example_scan(), "digest"), example_scan(), "digest") == example
}

test "progress is refused for another text" {
  expect decode(example.encode(example_scan(), "digest"), example_scan(), "other") fails :other_text
}

test "progress that doesn't match the words, or would add a line break, is refused" {
  (was, now) = each(
    ("[4]", "[5]"),
    ("[4]", "[11]"),
    ("[4]", "[99]"),
    ("[4]", "[]"),
    (`"the"`, `"t\ne"`),
    ("}]", ""),
  )
  expect decode(
    example.encode(example_scan(), "digest").replace(was, now),
    example_scan(),
    "digest",
  ) fails :damaged
}

test "a job resumes with its place, its keeps, what it learned and its undo" with scenarios {
  on_machine(() => {
    quit(start("town.txt"), "\rknqn")
    again = start("town.txt")
    press(again, "", "Resumed after 2 decisions.")
    for text in ["The mill stood", "tirne looks like", "2 doubtful", "not saved"] {
      expect screen(again).contains(text)
    }

    expect learned(screen(again)) == "rn→m×1"
    press(again, "uu", "4 doubtful")
    expect learned(screen(again)) == "nothing"
  })
}

test "a decision that's on the screen survives a kill or a power cut" (cuts_power: Bool)
    with scenarios {
  on_machine(() => {
    process = start("town.txt")
    press(process, "\r", "Fixed rnill")
    if cuts_power { power_loss() } else { process.signal(:kill) }
    _ = process.wait_for_exit(5s)
    quit(start("town.txt"), "sq")
    expect read_file("town.corrected.txt") == town_with_one_fix
  })
}

type Press = accept | second | keep | repeat | undo | next | remove | type_words
type Presses = List<Press> where it.size <= 8

table keys_for(press: Press) -> Text {
  :accept     => "\r"
  :second     => "2"
  :keep       => "k"
  :repeat     => "a"
  :undo       => "u"
  :next       => "n"
  :remove     => correct_to("")
  :type_words => correct_to("\"é\\ 𝔵")
}

// Returns the text's rows and the side panel, and then the saved copy.
fn save_and_quit(process: HostProcess, copy_name: Str) -> (List<Text>, Text?) {
  press(process, "s", "Saved")
  rows = screen(process).lines().first_items(17).map(row => "{row}")
  quit(process, "q")
  (rows, read_file(copy_name))
}

test "a job that's stopped after any keys goes on as if it hadn't been" (
  presses: Presses,
  undos: u8,
) with scenarios {
  (keys, later_keys) = (presses.map(keys_for).join(""), "u".repeat(undos % 3) + "\r")
  on_machine(() => {
    text = "Tbe rnill, tbe rn-\r\nill and tbe rnill of Pruitt's tirne. TBE PRUITT"
    stopped = open_text(text, "--out stopped")
    stopped.type_text(keys + "\x03")
    expect stopped.wait_for_exit(5s) == 130

    (resumed, unbroken) = (start("page.txt --out stopped"), start("page.txt --out unbroken"))
    resumed.type_text(later_keys)
    unbroken.type_text(keys + later_keys)
    expect save_and_quit(resumed, "stopped") == save_and_quit(unbroken, "unbroken")
  })
}

test "whatever fails as it saves, the original is intact and no decision that was shown is lost"
    with scenarios {
  on_machine(() => {
    quit(start("town.txt"), "\rqn")
    process = start("town.txt")
    var is_confirmed = false
    simulate(() => {
      process.type_text("k")
      is_confirmed = becomes_true(5s, () => screen(process).contains("Kept Thackray"))
        and not screen(process).contains("isn't being saved")
      process.type_text("s")
      _ = becomes_true(5s, () => screen(process).contains("aved"))
    })

    process.signal(:kill)
    _ = process.wait_for_exit(5s)
    expect read_file("town.txt") == town
    expect (read_file("town.corrected.txt") else town_with_one_fix) == town_with_one_fix

    again = start("town.txt")
    expect screen(again).contains("The mill stood")
    expect screen(again).contains("Resumed after 2")
      or (not is_confirmed and screen(again).contains("Resumed after 1"))
  })
}

test "a signal keeps the reader's place, and writes no copy" with scenarios {
  on_machine(() => {
    process = start("town.txt")
    press(process, "\rn", "line 2")
    process.signal(:term)
    _ = process.wait_for_exit(10s)
    expect read_file("town.corrected.txt") is none
    press(start("town.txt"), "", "rnill is a word that you have fixed")
  })
}

test "a job resumes where the reader stopped, and not where the copy was saved" with scenarios {
  on_machine(() => {
    quit(start("town.txt"), "nspq")
    press(start("town.txt"), "", "town.txt, line 1")
  })
}

test "after any moves and saves, a job resumes at the word that was highlighted" with scenarios {
  run_as_written()  // The test above is rerun with damaged inputs, and covers the same code.
  (earlier_keys, keys) = (each("", "k"), List.filled_by(3, _ => each("n", "p", "s")).join(""))
  on_machine(() => {
    quit(open_text("Pruitt\nWetherby\nThackray\nHarmon", name: "names.txt"), earlier_keys + "q")
    stopped = start("names.txt")
    press(stopped, keys + "?", "correct the word by hand")
    title: Text = screen(stopped).lines()[0]
    quit(stopped, "?q")
    expect screen(start("names.txt")).lines()[0] == title
  })
}

test "a glance at a text, and work on the sample, leave no progress file" with scenarios {
  on_machine(() => {
    quit(start("town.txt"), "q")
    quit(start(""), "\rqy")
    expect read_file("town.corrected.txt.progress") is none
    expect read_file("town.corrected.txt.lock") is none
    expect read_file("sample.corrected.txt.progress") is none
    expect read_file("sample.corrected.txt")?.contains("The first mill") == true
  })
}

test "progress that can't be used is refused, and left alone" with scenarios {
  on_machine(() => {
    quit(start("town.txt"), "kq")
    write_file("town.txt", "A " + town)
    expect_refusal("town.txt", "this one has been changed")
    write_file("town.corrected.txt.progress", "notes")
    expect_refusal("town.txt", "it's damaged")
    expect read_file("town.corrected.txt.progress") == "notes"
  })
}

test "progress that can't be saved is reported, and saved once there's room" with scenarios {
  on_machine(() => {
    process = start("town.txt")
    set_disk_fault(:full)
    press(process, "\r", "Your progress isn't being saved")
    set_disk_fault(:ok)
    press(process, "k", "Kept")
    expect not screen(process).contains("isn't being saved")

    set_disk_fault(:full)
    process.type_text("kqn")
    expect process.wait_for_exit(5s) == 1
    set_disk_fault(:ok)
    press(start("town.txt"), "", "Resumed after 2 decisions.")
  })
}
