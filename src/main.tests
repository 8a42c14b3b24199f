// Starting and stopping: the options, the refusals and the sample.
import server/scenarios { read_file, read_file_bytes, write_file }
import ./app { App }
import ./helpers/machine {
  expect_clean_refusal, expect_refusal, on_machine, open_text, press, quit, screen, start,
}
import ./helpers/reviews { review_of }
import ./helpers/screens { learned }
import ./inputs { sample }

test "the example in README.md runs as it's shown" with scenarios {
  on_machine(() => {
    text = "The rnill stood by tbe river.\nMr. Thackray built the rnill.\n"
    process = open_text(text, name: "town.txt")
    press(process, "\r", "│ tbe looks like")
    expect learned(screen(process)) == "rn→m×1"
    press(process, "a\r", "Thackray is rare")
    quit(process, "ksq")
    expect read_file("town.corrected.txt")
      == "The mill stood by the river.\nMr. Thackray built the mill.\n"
  })
}

test "it opens the file that's named, or else the sample" with scenarios {
  on_machine(() => {
    named = start("town.txt")
    press(named, "", "town.txt, line 1")
    quit(named, "q")

    unnamed = start("")
    press(unnamed, "", "sample, line")
    quit(unnamed, "q")
  })
}

test "Ctrl-C isn't a success" with scenarios {
  on_machine(() => {
    process = start("town.txt")
    process.type_text("\x03")
    expect process.wait_for_exit(5s) == 130
  })
}

test "it says why it can't start" with scenarios {
  on_machine(() => {
    expect_refusal("missing.txt", "no such file")
    expect_refusal("town.txt --words missing.txt", "no such file")
    expect_refusal("town.txt --out nowhere/copy.txt", "choose another --out")
    expect_refusal("blank.txt", "there are no words")
    expect_refusal("town.txt", "can't use the terminal")
  })
}

test "every word list that's named is trusted" with scenarios {
  on_machine(() => {
    write_file("names.txt", "Thackray\n")
    write_file("odd.txt", "tirne\n")
    plain = start("town.txt")
    press(plain, "", "4 doubtful")
    quit(plain, "q")
    press(start("town.txt --words names.txt -w odd.txt"), "", "2 doubtful")
  })
}

test "a word list or a text in UTF-16 is refused" with scenarios {
  on_machine(() => {
    write_file("list.txt", [0xff, 0xfe, 'o', 0, 'x', 0])
    write_file("wide.txt", [0xfe, 0xff, 0, 'o', 0, 'x'])
    expect_clean_refusal(
      "town.txt --words list.txt",
      `"list.txt" is in UTF-16, so save it as UTF-8`,
    )
    expect_clean_refusal("wide.txt", `"wide.txt" is in UTF-16, so save it as UTF-8`)
  })
}

test "a file is taken for UTF-16 just if it begins with either mark, however it's given"
    with scenarios {
  run_as_written()  // The test above is rerun with damaged inputs, and covers the same code.
  (mark, is_refused) = each<(List<u8>, Bool)>(
    ([0xff, 0xfe], true),
    ([0xfe, 0xff], true),
    ([0xef, 0xbb, 0xbf], false),
    ([0xff, 0xff], false),
    ([0xff], false),
    ([' ', 0xff, 0xfe], false),
  )

  contents = concat([mark, each("", "mill")])
  arguments =
    each("odd.txt", "town.txt -w odd.txt", "town.txt -w blank.txt -w odd.txt", "-w odd.txt")
  on_machine(() => {
    write_file("odd.txt", contents)
    if is_refused {
      expect_clean_refusal(arguments, `"odd.txt" is in UTF-16, so save it as UTF-8`)
    } else {
      is_blank = arguments == "odd.txt" and contents == mark
      expect_refusal(
        arguments,
        if is_blank { "there are no words" } else { "can't use the terminal" },
      )
    }
  })
}

test "a text in UTF-16 only opens to resume an earlier version's job on it" with scenarios {
  on_machine(() => {
    write_file(
      "wide.corrected.txt.progress",
      `{"text_digest":"bd7eedde9d3f5d718b31be8b244be78b1273ca700d83b71fd040334a47e311f7",`
        + `"cursor":6,"decisions":[{"word":"b","at":[4],"fix":"h"}]}`,
    )
    write_file("wide.txt", [0xff, 0xfe, 'o', 0, 'x', 0])
    expect_clean_refusal("wide.txt", "save it as UTF-8")

    write_file("wide.txt", [0xff, 0xfe, 'T', 0, 'b', 0, 'e', 0])
    quit(start("wide.txt"), "sq")
    expect read_file_bytes("wide.corrected.txt") == [0xff, 0xfe, 'T', 0, 'h', 0, 'e', 0]
  })
}

test "in the sample, every mistake is flagged, and its first suggestion is right" {
  var app = App.new("sample", "copy", review_of(sample)), fixed = List<Text>()
  while app.review.doubt_at(app.cursor) is not none {
    if "Thackray Pruitt Wetherby cipher".words().has(app.review.text_of(app.cursor)) {
      app.keep()
    } else {
      fixed.push(app.suggestions[0].text)
      app.accept_best()
    }
  }

  expect fixed.join(" ")
    == "mill come time home the team dam from 1802 money of the common the water government small "
      + "came farm family them the woman who church land the Harmon Some matter elms"
}
