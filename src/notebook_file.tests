// The notebooks that are refused, and what happens when one can't be written.
import server/scenarios {
  becomes_true, main_host, power_loss, read_file, read_file_bytes, remove_file, set_disk_fault,
  start_command, write_file,
}
import ./helpers/chapters { do_one, on_chapters }
import ./helpers/machine {
  expect_clean_refusal, hard_link_to, link_to, on_machine, open_text, press, quit, screen, start,
  with_notebook,
}

test "a notebook that would write to one of the run's files is refused, by any name"
    with scenarios {
  run_as_written()  // The test below is rerun with damaged inputs, and covers the same code.
  name = each<Path>(
    "one.txt",
    "names.txt",
    "one.corrected.txt",
    "one.corrected.txt.progress",
    "one.corrected.txt.lock",
  )
  notebook = each("{name}", "notes/../{name}", "link", "far", "beside")
  on_chapters(() => {
    for list in ["names.txt", "notes/names.txt"] { write_file(list, "") }
    link_to(name, "link")
    link_to("link", "far")
    link_to(name, "beside.lock")
    expect_clean_refusal("one.txt -w names.txt --notebook {notebook}", "this run already uses")
  })
}

test "so is a hard link, a copy that leads to the notebook, and a file with its lock's name"
    with scenarios {
  on_chapters(() => {
    hard_link_to("one.txt", "hard")
    link_to("town.notes", "link")
    write_file("list.lock", "")
    for arguments in [
      "--notebook hard",
      "--notebook town.notes --out link",
      "--notebook town.notes --out town.notes.lock",
      "--notebook list --words list.lock",
    ] {
      expect_clean_refusal("one.txt {arguments}", "this run already uses")
    }
  })
}

test "a notebook that can't be used is refused with the reason" with scenarios {
  (arguments, reason) = each(
    ("one.txt --notebook two.txt", "it isn't a notebook"),
    ("one.txt --notebook notes/empty", "it isn't a notebook"),
    ("one.txt --notebook half", "it's damaged"),
    ("one.txt --notebook notes", "it isn't a notebook"),
    ("one.txt --notebook nowhere/town.notes", "no such file"),
    ("one.txt --notebook town.notes --words town.notes", "this run already uses"),
    ("--notebook new", "not the sample"),
    ("one.txt --notebook new --notebook new", "given twice"),
    ("--notebook=new one.txt --notebook town.notes", "given twice"),
    ("blank.txt --notebook new", "there are no words"),
  )
  on_chapters(() => {
    quit(start("two.txt {with_notebook}"), "kq")
    whole = read_file_bytes("town.notes") else panic("it was made")
    write_file("half", whole[..whole.size / 2])
    write_file("notes/empty", "")
    expect_clean_refusal(arguments, reason)
  })
}

test "a notebook that can't be read, or made on a full disk, is refused" with scenarios {
  on_chapters(() => {
    quit(start("two.txt {with_notebook}"), "q")
    main_host().edit_disk((edit disk) => { disk.denied = ["town.notes"] })
    expect_clean_refusal("one.txt --notebook town.notes", "access is denied")
    set_disk_fault(:full)
    expect_clean_refusal("one.txt --notebook new", "can't use the notebook")
  })
}

test "a notebook that's in use is refused by any name, until its run is killed" with scenarios {
  on_chapters(() => {
    first = start("one.txt {with_notebook}")
    link_to("town.notes", "soft")
    hard_link_to("town.notes", "hard")
    for name in ["town.notes", "soft", "hard"] {
      expect_clean_refusal("two.txt --notebook {name}", "another run is using it")
    }

    press(first, "k", "Kept")
    expect_clean_refusal("two.txt --notebook soft", "another run is using it")
    quit(start("two.txt"), "q")

    first.signal(:kill)
    _ = first.wait_for_exit(5s)
    press(start("two.txt --notebook soft"), "", "1 other text, 1 keep")
  })
}

test "of texts that start together, each that opens has the earlier keeps, and adds its own"
    with scenarios {
  on_machine(() => {
    names = "Pruitt Wetherby Thackray"
    for text in 0..3 { write_file("{text}.txt", "{text} {names}") }
    var exit_codes = List<Int?>()
    simulate(only: [], () => {
      runs = List.filled_by(3, text => {
        start_command("{text}.txt --notebook town.notes", has_terminal: true)
      })

      for process in runs { process.type_text("kq") }
      exit_codes = runs.map(process => process.wait_for_exit(60s))
    })

    worked = exit_codes.count(code => code == 0)
    expect worked >= 1 and exit_codes.count(code => code == 1) == 3 - worked
    last = open_text(names, with_notebook, "last.txt")
    press(last, "", ", {worked.with_noun("keep")},")
    press(last, "", " {3 - worked} doubtful")
  })
}

fn set_notebook_mode(mode: Int) {
  main_host().edit_disk((edit disk) => with Fs, Disk, FileInfo, FileControl = edit disk {
    file_details.chmod("town.notes", mode) catch e { panic("no chmod: {e}") }
  })
}

test "a notebook that can't be written gets a warning, and the next write catches up"
    with scenarios {
  (keys, brought) = each(("\r", "1 keep, 2 fixes"), ("s", "1 keep, 1 fix"), ("", "1 keep, 1 fix"))
  on_chapters(() => {
    process = start("one.txt {with_notebook}")
    set_notebook_mode(0o444)
    press(process, "k\r", "Fixed rnill")
    press(process, "", "Your notebook isn't being saved")
    set_notebook_mode(0o644)
    press(process, "{keys}e", "Change it to")
    expect screen(process).contains("isn't being saved") == keys.is_empty()
    process.type_text("\x03")
    expect process.wait_for_exit(5s) == 130
    press(start("two.txt {with_notebook}"), "", brought)
  })
}

test "a run fails just if the notebook is behind at the end, and its progress is kept"
    with scenarios {
  on_chapters(() => {
    quit(start("one.txt {with_notebook}"), "q")
    set_notebook_mode(0o444)
    quit(start("one.txt {with_notebook}"), "kuq")
    for keys in ["k", ""] {
      process = start("one.txt {with_notebook}")
      press(process, keys, "Your notebook isn't being saved")
      process.type_text("q")
      expect process.wait_for_exit(5s) == 1
    }

    press(start("one.txt"), "", "Resumed after 1 decision.")
  })
}

test "a file that takes the notebook's place is left alone, and a deleted one comes back whole"
    with scenarios {
  on_chapters(() => {
    quit(start("one.txt {with_notebook}"), do_one)
    process = start("two.txt {with_notebook}")
    write_file("town.notes", "an hour's work")
    press(process, "\r", "isn't being saved: it isn't a notebook")
    expect read_file("town.notes") == "an hour's work"
    remove_file("town.notes")
    quit(process, "kqn")
    press(start("town.txt {with_notebook}"), "", "2 other texts, 2 keeps, 3 fixes.")
  })
}

test "whatever fails as it writes, the notebook keeps the other texts and each decision that was shown"
    with scenarios {
  on_chapters(() => {
    quit(start("one.txt {with_notebook}"), do_one)
    process = start("two.txt {with_notebook}")
    var is_confirmed = false
    simulate(() => {
      process.type_text("\r")
      is_confirmed = becomes_true(5s, () => screen(process).contains("Fixed rnan"))
        and not screen(process).contains("notebook isn't being saved")
    })

    power_loss()
    _ = process.wait_for_exit(5s)
    shown = screen(start("town.txt {with_notebook}"))
    expect shown.contains("2 other texts, 1 keep, 3 fixes.")
      or (not is_confirmed and shown.contains("1 other text, 1 keep, 2 fixes."))
  })
}

test "whatever fails as the notebook is made, the next run can use it" with scenarios {
  on_chapters(() => {
    quit(start("one.txt"), do_one)
    simulate(() => {
      process = start_command("one.txt --notebook town.notes", has_terminal: true)
      _ = becomes_true(5s, () => screen(process).contains("Notebook"))
      process.signal(:kill)
      _ = process.wait_for_exit(5s)
    })

    quit(start("one.txt {with_notebook}"), "qn")
    press(start("two.txt {with_notebook}"), "", "1 other text, 1 keep, 2 fixes.")
  })
}
