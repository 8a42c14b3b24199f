// These tests run the real main on a simulated machine.
import file_details
import server/scenarios {
  HostProcess, becomes_true, main_host, power_loss, read_file, read_file_bytes, set_disk_fault,
  start_command, write_file,
}
import ./helpers/machine {
  expect_clean_refusal, expect_copy, expect_refusal, hard_link_to, link_to, on_machine, open_text,
  press, quit, screen, start, town, town_with_one_fix,
}
import ./helpers/reviews { review_of }
import ./helpers/screens { correct_to, learned }

test "it opens the file that's named, or else the sample" with scenarios {
  on_machine(() => {
    named = start("town.txt")
    press(named, "", "town.txt, line 1")
    quit(named, "q")

    unnamed = start("")
    press(unnamed, "", "sample, line")
    quit(unnamed, "q")
  })
}

test "Ctrl-C isn't a success" with scenarios {
  on_machine(() => {
    process = start("town.txt")
    process.type_text("\x03")
    expect process.wait_for_exit(5s) == 130
  })
}

test "it says why it can't start" with scenarios {
  on_machine(() => {
    expect_refusal("missing.txt", "no such file")
    expect_refusal("town.txt --words missing.txt", "no such file")
    expect_refusal("town.txt --out nowhere/copy.txt", "choose another --out")
    expect_refusal("blank.txt", "there are no words")
    expect_refusal("town.txt", "can't use the terminal")
  })
}

test "every word list that's named is trusted" with scenarios {
  on_machine(() => {
    write_file("names.txt", "Thackray\n")
    write_file("odd.txt", "tirne\n")
    plain = start("town.txt")
    press(plain, "", "4 doubtful")
    quit(plain, "q")
    press(start("town.txt --words names.txt -w odd.txt"), "", "2 doubtful")
  })
}

test "s saves a copy, and leaves the original alone" with scenarios {
  on_machine(() => {
    process = start("town.txt")
    press(process, correct_to("mill"), "not saved")
    expect read_file("town.corrected.txt") is none
    press(process, "s", "Saved town.corrected.txt.")
    expect read_file("town.corrected.txt") == town_with_one_fix and read_file("town.txt") == town

    // Its own copy is replaced without a question.
    quit(process, "usq")
    expect read_file("town.corrected.txt") == town
  })
}

test "q asks about fixes that aren't saved" (saves: Bool) with scenarios {
  on_machine(() => {
    process = start("town.txt --out clean.txt")
    press(process, correct_to("mill") + "q", "Save the corrected copy first?")
    quit(process, if saves { "y" } else { "n" })
    expect read_file("clean.txt") == if saves { town_with_one_fix } else { none }
  })
}

test "a copy that someone else has changed is only replaced when the reader says so"
    with scenarios {
  on_machine(() => {
    process = start("town.txt")
    press(process, "s", "Saved")
    write_file("town.corrected.txt", "an hour's work")
    press(process, correct_to("mill") + "s", "Replace the file that's there?")
    press(process, "nqyy", "Replace the file that's there?")
    expect read_file("town.corrected.txt") == "an hour's work"
    quit(process, "r")
    expect read_file("town.corrected.txt") == town_with_one_fix
  })
}

test "the original is never the copy, even by a link that appears after the start" with scenarios {
  on_machine(() => {
    process = start("town.txt --out copy")
    link_to("town.txt", "copy")
    press(process, correct_to("mill") + "s", "that would replace the original")
    expect read_file("town.txt") == town
  })
}

test "the original is never the lock or the progress, even if it's empty" with scenarios {
  (name, text) = (each("copy.lock", "copy.progress"), each(town, ""))
  on_machine(() => {
    write_file(name, text)
    expect_refusal("{name} --out copy", "is the original, so choose another --out")
    expect read_file(name) == text
  })
}

test "a link that appears in place of the progress doesn't lead a save to the original"
    with scenarios {
  on_machine(() => {
    process = start("town.txt --out copy")
    link_to("town.txt", "copy.progress")
    press(process, "k", "isn't being saved: \"copy.progress\" is the original")
    process.type_text("q")
    expect process.wait_for_exit(5s) == 1 and read_file("town.txt") == town
  })
}

test "a link to the original is refused as the copy, the lock or the progress" with scenarios {
  on_machine(() => {
    for name in ["a", "b.lock", "c.progress"] { link_to("town.txt", name) }
    expect_refusal("town.txt --out a", "is the original")
    expect_refusal("town.txt --out b", "is the original")
    expect_refusal("town.txt --out c", "is the original")
    expect read_file("town.txt") == town
  })
}

test "a save that fails is reported, and doesn't quit" with scenarios {
  on_machine(() => {
    process = start("town.txt")
    press(process, correct_to("mill"), "not saved")
    set_disk_fault(:full)
    press(process, "qy", "Not saved")
    set_disk_fault(:ok)
    quit(process, "qy")
    expect read_file("town.corrected.txt") == town_with_one_fix
  })
}

test "a pipe in place of the copy or the progress is refused, and isn't waited for" with scenarios {
  on_machine(() => {
    main_host().edit_disk((edit disk) => with Fs, Disk, FileInfo, FileControl = edit disk {
      for name in ["a", "b.progress"] {
        file_details.make_pipe("./{name}", 0x1a4) catch e { panic("no pipe: {e}") }
      }
    })

    press(start("town.txt --out a"), "s", "Not saved")
    expect_refusal("town.txt --out b", "b.progress")
  })
}

test "a file that doesn't end in .txt keeps its whole name in its copy's" with scenarios {
  on_machine(() => {
    quit(open_text(town, name: "page.1"), "sq")
    expect read_file("page.1.corrected.txt") == town
  })
}

test "a job resumes with its place, its approvals, what it learned and its undo" with scenarios {
  on_machine(() => {
    quit(start("town.txt"), "\rknqn")
    again = start("town.txt")
    press(again, "", "Resumed after 2 decisions.")
    for text in ["The mill stood", "tirne looks like", "2 doubtful", "not saved"] {
      expect screen(again).contains(text)
    }

    expect learned(screen(again)) == "rn→m×1"
    press(again, "uu", "4 doubtful")
    expect learned(screen(again)) == "nothing"
  })
}

test "a decision that's on the screen survives a kill or a power cut" (cuts_power: Bool)
    with scenarios {
  on_machine(() => {
    process = start("town.txt")
    press(process, "\r", "Fixed rnill")
    if cuts_power { power_loss() } else { process.signal(:kill) }
    _ = process.wait_for_exit(5s)
    quit(start("town.txt"), "sq")
    expect read_file("town.corrected.txt") == town_with_one_fix
  })
}

type Press = accept | second | keep | repeat | undo | next | remove | type_words
type Presses = List<Press> where it.size <= 8

table keys_for(press: Press) -> Text {
  :accept     => "\r"
  :second     => "2"
  :keep       => "k"
  :repeat     => "a"
  :undo       => "u"
  :next       => "n"
  :remove     => correct_to("")
  :type_words => correct_to("\"é\\ 𝔵")
}

// Returns the text's rows and the side panel, and then the saved copy.
fn save_and_quit(process: HostProcess, copy_name: Str) -> (List<Text>, Text?) {
  press(process, "s", "Saved")
  rows = screen(process).lines().first_items(17).map(row => "{row}")
  quit(process, "q")
  (rows, read_file(copy_name))
}

test "a job that's stopped after any keys goes on as if it hadn't been" (
  presses: Presses,
  undos: u8,
) with scenarios {
  (keys, later_keys) = (presses.map(keys_for).join(""), "u".repeat(undos % 3) + "\r")
  on_machine(() => {
    text = "Tbe rnill, tbe rn-\r\nill and tbe rnill of Pruitt's tirne. TBE PRUITT"
    stopped = open_text(text, "--out stopped")
    stopped.type_text(keys + "\x03")
    expect stopped.wait_for_exit(5s) == 130

    (resumed, unbroken) = (start("page.txt --out stopped"), start("page.txt --out unbroken"))
    resumed.type_text(later_keys)
    unbroken.type_text(keys + later_keys)
    expect save_and_quit(resumed, "stopped") == save_and_quit(unbroken, "unbroken")
  })
}

test "whatever fails as it saves, the original is intact and no decision that was shown is lost"
    with scenarios {
  on_machine(() => {
    quit(start("town.txt"), "\rqn")
    process = start("town.txt")
    var is_confirmed = false
    simulate(() => {
      process.type_text("k")
      is_confirmed = becomes_true(5s, () => screen(process).contains("Kept Thackray"))
        and not screen(process).contains("isn't being saved")
      process.type_text("s")
      _ = becomes_true(5s, () => screen(process).contains("aved"))
    })

    process.signal(:kill)
    _ = process.wait_for_exit(5s)
    expect read_file("town.txt") == town
    expect (read_file("town.corrected.txt") else town_with_one_fix) == town_with_one_fix

    again = start("town.txt")
    expect screen(again).contains("The mill stood")
    expect screen(again).contains("Resumed after 2")
      or (not is_confirmed and screen(again).contains("Resumed after 1"))
  })
}

test "of runs that start together, one works at a time, and none saves over another's decision"
    with scenarios {
  on_machine(() => {
    write_file("names.txt", "Pruitt Wetherby Thackray Harmon")
    var exit_codes = List<Int?>()
    simulate(only: [], () => {
      runs = List.filled_by(3, _ => start_command("names.txt", has_terminal: true))
      for process in runs { process.type_text("kq") }
      exit_codes = runs.map(process => process.wait_for_exit(60s))
    })

    worked = exit_codes.count(code => code == 0)
    expect worked >= 1 and exit_codes.count(code => code == 1) == 3 - worked
    press(start("names.txt"), "", "Resumed after {worked} ")
  })
}

test "a signal keeps the reader's place, and writes no copy" with scenarios {
  on_machine(() => {
    process = start("town.txt")
    press(process, "\rn", "line 2")
    process.signal(:term)
    _ = process.wait_for_exit(10s)
    expect read_file("town.corrected.txt") is none
    press(start("town.txt"), "", "rnill is a word that you have fixed")
  })
}

test "a job resumes where the reader stopped, and not where the copy was saved" with scenarios {
  on_machine(() => {
    quit(start("town.txt"), "nspq")
    press(start("town.txt"), "", "town.txt, line 1")
  })
}

test "after any moves and saves, a job resumes at the word that was highlighted" with scenarios {
  run_as_written()  // The test above is rerun with damaged inputs, and covers the same code.
  (earlier_keys, keys) = (each("", "k"), List.filled_by(3, _ => each("n", "p", "s")).join(""))
  on_machine(() => {
    quit(open_text("Pruitt\nWetherby\nThackray\nHarmon", name: "names.txt"), earlier_keys + "q")
    stopped = start("names.txt")
    press(stopped, keys + "?", "correct the word by hand")
    title: Text = screen(stopped).lines()[0]
    quit(stopped, "?q")
    expect screen(start("names.txt")).lines()[0] == title
  })
}

test "a resumed job knows its own copy" with scenarios {
  on_machine(() => {
    quit(start("town.txt"), "\rsq")
    quit(start("town.txt"), "q")
    quit(start("town.txt"), "usq")
    expect read_file("town.corrected.txt") == town
  })
}

test "a glance at a text, and work on the sample, leave no progress file" with scenarios {
  on_machine(() => {
    quit(start("town.txt"), "q")
    quit(start(""), "\rqy")
    expect read_file("town.corrected.txt.progress") is none
    expect read_file("town.corrected.txt.lock") is none
    expect read_file("sample.corrected.txt.progress") is none
    expect read_file("sample.corrected.txt")?.contains("The first mill") == true
  })
}

test "progress that can't be used is refused, and left alone" with scenarios {
  on_machine(() => {
    quit(start("town.txt"), "kq")
    write_file("town.txt", "A " + town)
    expect_refusal("town.txt", "this one has been changed")
    write_file("town.corrected.txt.progress", "notes")
    expect_refusal("town.txt", "it's damaged")
    expect read_file("town.corrected.txt.progress") == "notes"
  })
}

test "two runs can't work on one text at once" with scenarios {
  on_machine(() => {
    first = start("town.txt")
    expect_refusal("./town.txt", "is already being proofread")
    quit(first, "kq")
    press(start("town.txt"), "", "Resumed after 1 decision.")
  })
}

test "progress that can't be saved is reported, and saved once there's room" with scenarios {
  on_machine(() => {
    process = start("town.txt")
    set_disk_fault(:full)
    press(process, "\r", "Your progress isn't being saved")
    set_disk_fault(:ok)
    press(process, "k", "Kept")
    expect not screen(process).contains("isn't being saved")

    set_disk_fault(:full)
    process.type_text("kqn")
    expect process.wait_for_exit(5s) == 1
    set_disk_fault(:ok)
    press(start("town.txt"), "", "Resumed after 2 decisions.")
  })
}

test "a text that isn't UTF-8 comes with a notice, and its bytes are kept" with scenarios {
  on_machine(() => {
    process = open_text(concat([[0x93], "rnill", [0x94]]), name: "old.txt")
    press(process, "", "Some of this isn't UTF-8")
    quit(process, "\rsq")
    expect read_file_bytes("old.corrected.txt") == concat([[0x93], "mill", [0x94]])
  })
}

test "three fixes flag a surname that's misread more often than not" with scenarios {
  on_machine(() => {
    process = open_text("The rnan had sorne tirne. Harrnon and Harrnon and Harrnon met Harmon.")
    press(process, "\r\r", " 2 doubtful")
    press(process, "\r", " 4 doubtful")
    press(process, "u", " 2 doubtful")
    press(process, "\r\ra", " 0 doubtful")
    expect_copy(process, "", "The man had some time. Harmon and Harmon and Harmon met Harmon.")
  })
}

test "a change to a longer word altogether teaches no confusion" with scenarios {
  on_machine(() => {
    process = open_text("He saw tbe zqxj by tlic mill.")
    press(process, correct_to("several") + correct_to("township"), "Fixed zqxj → township")
    expect learned(screen(process)) == "nothing" and not screen(process).contains("×")

    press(process, "\r", "Fixed tlic → the")
    expect learned(screen(process)) == "li→h×1 c→e×1"
  })
}

test "a fix of nothing but capitals can be repeated" with scenarios {
  on_machine(() => {
    process = open_text("Old thackray met thackray.")
    press(process, correct_to("Thackray"), " 1 doubtful")
    press(process, "a", " 0 doubtful")
    expect_copy(process, "", "Old Thackray met Thackray.")
  })
}

test "giving a listed word a capital puts it in no doubt elsewhere" with scenarios {
  on_machine(() => {
    process = open_text("the mill and the river.")
    press(process, correct_to("The"), "Fixed the → The")
    expect screen(process).contains(" 0 doubtful")
  })
}

test "an --out that's the scanned file is refused at the start" with scenarios {
  on_machine(() => expect_refusal("town.txt --out town.txt", "is the original"))
}

test "no job starts whose copy is its original, by any two names for it" with scenarios {
  names = ["town.txt", "./town.txt", "soft", "hard"]
  arguments = "{each(names)} --out {each(names)}"
  on_machine(() => {
    link_to("town.txt", "soft")
    hard_link_to("town.txt", "hard")
    expect_clean_refusal(arguments, "is the original, so choose another --out")
  })
}

test "a word list or a text in UTF-16 is refused" with scenarios {
  on_machine(() => {
    write_file("list.txt", [0xff, 0xfe, 'o', 0, 'x', 0])
    write_file("wide.txt", [0xfe, 0xff, 0, 'o', 0, 'x'])
    expect_clean_refusal(
      "town.txt --words list.txt",
      `"list.txt" is in UTF-16, so save it as UTF-8`,
    )
    expect_clean_refusal("wide.txt", `"wide.txt" is in UTF-16, so save it as UTF-8`)
  })
}

test "a file is taken for UTF-16 just if it begins with either mark, however it's given"
    with scenarios {
  run_as_written()  // The test above is rerun with damaged inputs, and covers the same code.
  (mark, is_refused) = each<(List<u8>, Bool)>(
    ([0xff, 0xfe], true),
    ([0xfe, 0xff], true),
    ([0xef, 0xbb, 0xbf], false),
    ([0xff, 0xff], false),
    ([0xff], false),
    ([' ', 0xff, 0xfe], false),
  )

  contents = concat([mark, each("", "mill")])
  arguments =
    each("odd.txt", "town.txt -w odd.txt", "town.txt -w blank.txt -w odd.txt", "-w odd.txt")
  on_machine(() => {
    write_file("odd.txt", contents)
    if is_refused {
      expect_clean_refusal(arguments, `"odd.txt" is in UTF-16, so save it as UTF-8`)
    } else {
      is_blank = arguments == "odd.txt" and contents == mark
      expect_refusal(
        arguments,
        if is_blank { "there are no words" } else { "can't use the terminal" },
      )
    }
  })
}

test "a text in UTF-16 only opens to resume an earlier version's job on it" with scenarios {
  on_machine(() => {
    write_file(
      "wide.corrected.txt.progress",
      `{"text_digest":"bd7eedde9d3f5d718b31be8b244be78b1273ca700d83b71fd040334a47e311f7",`
        + `"cursor":6,"decisions":[{"word":"b","at":[4],"fix":"h"}]}`,
    )
    write_file("wide.txt", [0xff, 0xfe, 'o', 0, 'x', 0])
    expect_clean_refusal("wide.txt", "save it as UTF-8")

    write_file("wide.txt", [0xff, 0xfe, 'T', 0, 'b', 0, 'e', 0])
    quit(start("wide.txt"), "sq")
    expect read_file_bytes("wide.corrected.txt") == [0xff, 0xfe, 'T', 0, 'h', 0, 'e', 0]
  })
}

test "in the sample, every mistake is flagged, and its first suggestion is right" {
  var app = App.new("sample", "copy", review_of(sample)), fixed = List<Text>()
  while app.review.doubt_at(app.cursor) is not none {
    if "Thackray Pruitt Wetherby cipher".words().has(app.review.text_of(app.cursor)) {
      app.keep()
    } else {
      fixed.push(app.suggestions[0].text)
      app.accept_best()
    }
  }

  expect fixed.join(" ")
    == "mill come time home the team dam from 1802 money of the common the water government small "
      + "came farm family them the woman who church land the Harmon Some matter elms"
}
