// These tests run the real main on a simulated machine.
import extra/tui
import server/scenarios { HostProcess, becomes_true, run_command, start_command, write_file }

const town = "The rnill stood by the river.\r\nMr. Thackray  built the rnill in tirne.\r\n"

fn on_machine(scene: fn()) {
  scenarios.run(main, autostart: false, files: [("town.txt", town), ("blank.txt", " \n")], scene)
}

fn screen(process: HostProcess) -> Text {
  var pane = tui.Pane.new(80, 24, 0)
  _ = pane.push(process.terminal_output().bytes)
  pane.frame(0).text()
}

// Types the keys, and waits for the screen to show the text.
fn press(process: HostProcess, keys: Str, expected: Str) {
  process.type_text(keys)
  expect becomes_true(5s, () => screen(process).contains(expected))
}

fn start(arguments: Str) -> HostProcess {
  process = start_command(arguments, has_terminal: true)
  press(process, "", ", line ")
  process
}

fn quit(process: HostProcess, keys: Str) {
  process.type_text(keys)
  expect process.wait_for_exit(5s) == 0
}

fn expect_refusal(arguments: Str, message: Str) {
  result = run_command(arguments, has_terminal: false)
  expect result.exit_code == 1 and result.stderr.contains(message)
}

test "it opens the file that's named, or else the sample" with scenarios {
  on_machine(() => {
    named = start("town.txt")
    press(named, "", "town.txt, line 1")
    quit(named, "q")

    unnamed = start("")
    press(unnamed, "", "sample, line")
    quit(unnamed, "q")
  })
}

test "Ctrl-C isn't a success" with scenarios {
  on_machine(() => {
    process = start("town.txt")
    process.type_text("\x03")
    expect process.wait_for_exit(5s) == 130
  })
}

test "it says why it can't start" with scenarios {
  on_machine(() => {
    expect_refusal("missing.txt", "no such file")
    expect_refusal("town.txt --words missing.txt", "no such file")
    expect_refusal("blank.txt", "there are no words")
    expect_refusal("town.txt", "can't use the terminal")
  })
}

test "every word list that's named is trusted" with scenarios {
  on_machine(() => {
    write_file("names.txt", "Thackray\n")
    write_file("odd.txt", "tirne\n")
    press(start("town.txt"), "", "4 doubtful")
    press(start("town.txt --words names.txt -w odd.txt"), "", "2 doubtful")
  })
}
