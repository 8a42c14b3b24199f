// Saving the copy, and keeping other runs off it. progress.tests has resuming.
import file_details
import server/scenarios {
  main_host, read_file, read_file_bytes, set_disk_fault, start_command, write_file,
}
import ./helpers/machine {
  expect_refusal, on_machine, open_text, press, quit, screen, start, town, town_with_one_fix,
}
import ./helpers/screens { correct_to }

test "s saves a copy, and leaves the original alone" with scenarios {
  on_machine(() => {
    process = start("town.txt")
    press(process, correct_to("mill"), "not saved")
    expect read_file("town.corrected.txt") is none
    press(process, "s", "Saved town.corrected.txt.")
    expect read_file("town.corrected.txt") == town_with_one_fix and read_file("town.txt") == town

    // Its own copy is replaced without a question.
    quit(process, "usq")
    expect read_file("town.corrected.txt") == town
  })
}

test "q asks about fixes that aren't saved" (saves: Bool) with scenarios {
  on_machine(() => {
    process = start("town.txt --out clean.txt")
    press(process, correct_to("mill") + "q", "Save the corrected copy first?")
    quit(process, if saves { "y" } else { "n" })
    expect read_file("clean.txt") == if saves { town_with_one_fix } else { none }
  })
}

test "Esc goes back from that question, and the last --out gets the copy" with scenarios {
  on_machine(() => {
    process = open_text("The rnill stood.", "--out a.txt --out b.txt")
    press(process, "\rq", "Save the corrected copy first?")
    press(process, "\x1b", "q quit")
    expect not screen(process).contains("Save the corrected") and read_file("b.txt") is none
    quit(process, "qy")
    expect read_file("b.txt") == "The mill stood." and read_file("a.txt") is none
  })
}

test "a copy that someone else has changed is only replaced when the reader says so"
    with scenarios {
  on_machine(() => {
    process = start("town.txt")
    press(process, "s", "Saved")
    write_file("town.corrected.txt", "an hour's work")
    press(process, correct_to("mill") + "s", "Replace the file that's there?")
    press(process, "nqyy", "Replace the file that's there?")
    expect read_file("town.corrected.txt") == "an hour's work"
    quit(process, "r")
    expect read_file("town.corrected.txt") == town_with_one_fix
  })
}

test "a save that fails is reported, and doesn't quit" with scenarios {
  on_machine(() => {
    process = start("town.txt")
    press(process, correct_to("mill"), "not saved")
    set_disk_fault(:full)
    press(process, "qy", "Not saved")
    set_disk_fault(:ok)
    quit(process, "qy")
    expect read_file("town.corrected.txt") == town_with_one_fix
  })
}

test "a pipe in place of the copy or the progress is refused, and isn't waited for" with scenarios {
  on_machine(() => {
    main_host().edit_disk((edit disk) => with Fs, Disk, FileInfo, FileControl = edit disk {
      for name in ["a", "b.progress"] {
        file_details.make_pipe("./{name}", 0x1a4) catch e { panic("no pipe: {e}") }
      }
    })

    press(start("town.txt --out a"), "s", "Not saved")
    expect_refusal("town.txt --out b", "b.progress")
  })
}

test "a file that doesn't end in .txt keeps its whole name in its copy's" with scenarios {
  on_machine(() => {
    quit(open_text(town, name: "page.1"), "sq")
    expect read_file("page.1.corrected.txt") == town
  })
}

test "a resumed job knows its own copy" with scenarios {
  on_machine(() => {
    quit(start("town.txt"), "\rsq")
    quit(start("town.txt"), "q")
    quit(start("town.txt"), "usq")
    expect read_file("town.corrected.txt") == town
  })
}

test "a text that isn't UTF-8 comes with a notice, and its bytes are kept" with scenarios {
  on_machine(() => {
    process = open_text(concat([[0x93], "rnill", [0x94]]), name: "old.txt")
    press(process, "", "Some of this isn't UTF-8")
    quit(process, "\rsq")
    expect read_file_bytes("old.corrected.txt") == concat([[0x93], "mill", [0x94]])
  })
}

test "two runs can't work on one text at once" with scenarios {
  on_machine(() => {
    first = start("town.txt")
    expect_refusal("./town.txt", "is already being proofread")
    quit(first, "kq")
    press(start("town.txt"), "", "Resumed after 1 decision.")
  })
}

test "of runs that start together, one works at a time, and none saves over another's decision"
    with scenarios {
  on_machine(() => {
    write_file("names.txt", "Pruitt Wetherby Thackray Harmon")
    var exit_codes = List<Int?>()
    simulate(only: [], () => {
      runs = List.filled_by(3, _ => start_command("names.txt", has_terminal: true))
      for process in runs { process.type_text("kq") }
      exit_codes = runs.map(process => process.wait_for_exit(60s))
    })

    worked = exit_codes.count(code => code == 0)
    expect worked >= 1 and exit_codes.count(code => code == 1) == 3 - worked
    press(start("names.txt"), "", "Resumed after {worked} ")
  })
}
