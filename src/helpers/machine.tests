// Runs the real main on a simulated machine.
import file_details
import extra/tui
import server/scenarios {
  HostProcess, becomes_true, main_host, read_file, run_command, start_command, write_file,
}
import ../main

pub const town = "The rnill stood by the river.\r\nMr. Thackray  built the rnill in tirne.\r\n"

pub const town_with_one_fix =
  "The mill stood by the river.\r\nMr. Thackray  built the rnill in tirne.\r\n"

pub const with_notebook = "--notebook town.notes"

pub fn on_machine(scene: fn()) {
  scenarios.run(
    main.main,
    autostart: false,
    files: [("town.txt", town), ("blank.txt", " \n")],
    scene,
  )
}

pub fn screen(process: HostProcess) -> Text {
  var pane = tui.Pane.new(80, 24, 0)
  _ = pane.push(process.terminal_output().bytes)
  pane.frame(0).text()
}

// Types the keys, and waits for the screen to show the text.
pub fn press(process: HostProcess, keys: Str, expected: Str) {
  process.type_text(keys)
  expect becomes_true(5s, () => screen(process).contains(expected))
}

pub fn start(arguments: Str) -> HostProcess {
  process = start_command(arguments, has_terminal: true)
  press(process, "", ", line ")
  process
}

// Writes a text and opens it, with any lists that are given. `options` are any further arguments.
pub fn open_text(
  text: [u8],
  options: Str = "",
  name: Str = "page.txt",
  word_list: Str? = none,
  suspects: Str? = none,
) -> HostProcess {
  var arguments = "{name} {options}"
  write_file(name, text)
  for (option, list) in [("suspects", suspects), ("words", word_list)] {
    write_file("{option}.txt", list else continue)
    arguments.add(" --{option} {option}.txt")
  }

  start(arguments)
}

pub fn quit(process: HostProcess, keys: Str) {
  process.type_text(keys)
  expect process.wait_for_exit(5s) == 0
}

// Types the keys, and then saves the copy of page.txt and quits.
pub fn expect_copy(process: HostProcess, keys: Str, expected: Str) {
  quit(process, "{keys}sq")
  expect read_file("page.corrected.txt") == expected
}

pub fn expect_refusal(arguments: Str, message: Str) {
  result = run_command(arguments, has_terminal: false)
  expect result.exit_code == 1 and result.stderr.contains(message)
}

fn all_files() -> Map<Text, List<u8>> {
  var files = Map<Text, List<u8>>()
  main_host().edit_disk((edit disk) => { files = disk.files })

  // For a while, the fake disk holds a lock that was removed under a name that no file can have.
  files.retain((name, _) => not name.starts_with("\x00"))
  files
}

// Expects a run to end with this message, with nothing drawn and no file made or changed.
pub fn expect_clean_refusal(arguments: Str, message: Str) {
  before = all_files()
  expect_refusal(arguments, message)
  process = start_command(arguments, has_terminal: true)
  expect process.wait_for_exit(5s) == 1 and not process.terminal_output().contains("\x1b")
  expect all_files() == before
}

pub fn link_to(target: Path, name: Str) {
  main_host().edit_disk((edit disk) => with Fs, Disk, FileInfo, FileControl = edit disk {
    file_details.make_symlink(target, "./{name}") catch e { panic("no link: {e}") }
  })
}

pub fn hard_link_to(target: Path, name: Path) {
  main_host().edit_disk((edit disk) => with Fs, Disk, FileInfo, FileControl = edit disk {
    file_details.make_hard_link(target, name) catch e { panic("no link: {e}") }
  })
}
