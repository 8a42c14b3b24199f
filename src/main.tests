// These tests run the real main on a simulated machine.
import file_details
import extra/tui
import server/scenarios {
  HostProcess, becomes_true, run_command, start_command, write_file, power_loss, read_file,
  read_file_bytes, set_disk_fault, main_host, remove_file,
}

const town = "The rnill stood by the river.\r\nMr. Thackray  built the rnill in tirne.\r\n"

const town_with_one_fix =
  "The mill stood by the river.\r\nMr. Thackray  built the rnill in tirne.\r\n"

// These keys change the highlighted word to "mill" by hand.
const type_mill = "e\x15mill\r"

fn on_machine(scene: fn()) {
  scenarios.run(main, autostart: false, files: [("town.txt", town), ("blank.txt", " \n")], scene)
}

fn screen(process: HostProcess) -> Text {
  var pane = tui.Pane.new(80, 24, 0)
  _ = pane.push(process.terminal_output().bytes)
  pane.frame(0).text()
}

// Types the keys, and waits for the screen to show the text.
fn press(process: HostProcess, keys: Str, expected: Str) {
  process.type_text(keys)
  expect becomes_true(5s, () => screen(process).contains(expected))
}

fn start(arguments: Str) -> HostProcess {
  process = start_command(arguments, has_terminal: true)
  press(process, "", ", line ")
  process
}

fn quit(process: HostProcess, keys: Str) {
  process.type_text(keys)
  expect process.wait_for_exit(5s) == 0
}

fn expect_refusal(arguments: Str, message: Str) {
  result = run_command(arguments, has_terminal: false)
  expect result.exit_code == 1 and result.stderr.contains(message)
}

fn link_to_town(name: Str) { link_to("town.txt", name) }

fn link_to(target: Path, name: Str) {
  main_host().edit_disk((edit disk) => with Fs, Disk, FileInfo, FileControl = edit disk {
    file_details.make_symlink(target, "./{name}") catch e { panic("no link: {e}") }
  })
}

fn hard_link_to(target: Path, name: Path) {
  main_host().edit_disk((edit disk) => with Fs, Disk, FileInfo, FileControl = edit disk {
    file_details.make_hard_link(target, name) catch e { panic("no link: {e}") }
  })
}

test "it opens the file that's named, or else the sample" with scenarios {
  on_machine(() => {
    named = start("town.txt")
    press(named, "", "town.txt, line 1")
    quit(named, "q")

    unnamed = start("")
    press(unnamed, "", "sample, line")
    quit(unnamed, "q")
  })
}

test "Ctrl-C isn't a success" with scenarios {
  on_machine(() => {
    process = start("town.txt")
    process.type_text("\x03")
    expect process.wait_for_exit(5s) == 130
  })
}

test "it says why it can't start" with scenarios {
  on_machine(() => {
    expect_refusal("missing.txt", "no such file")
    expect_refusal("town.txt --words missing.txt", "no such file")
    expect_refusal("town.txt --out nowhere/copy.txt", "choose another --out")
    expect_refusal("blank.txt", "there are no words")
    expect_refusal("town.txt", "can't use the terminal")
  })
}

test "every word list that's named is trusted" with scenarios {
  on_machine(() => {
    write_file("names.txt", "Thackray\n")
    write_file("odd.txt", "tirne\n")
    plain = start("town.txt")
    press(plain, "", "4 doubtful")
    quit(plain, "q")
    press(start("town.txt --words names.txt -w odd.txt"), "", "2 doubtful")
  })
}

test "s saves a copy, and leaves the original alone" with scenarios {
  on_machine(() => {
    process = start("town.txt")
    press(process, type_mill, "not saved")
    expect read_file("town.corrected.txt") is none
    press(process, "s", "Saved town.corrected.txt.")
    expect read_file("town.corrected.txt") == town_with_one_fix and read_file("town.txt") == town

    // Its own copy is replaced without a question.
    quit(process, "usq")
    expect read_file("town.corrected.txt") == town
  })
}

test "q asks about fixes that aren't saved" (saves: Bool) with scenarios {
  on_machine(() => {
    process = start("town.txt --out clean.txt")
    press(process, type_mill + "q", "Save the corrected copy first?")
    quit(process, if saves { "y" } else { "n" })
    expect read_file("clean.txt") == if saves { town_with_one_fix } else { none }
  })
}

test "a copy that someone else has changed is only replaced when the reader says so"
    with scenarios {
  on_machine(() => {
    process = start("town.txt")
    press(process, "s", "Saved")
    write_file("town.corrected.txt", "an hour's work")
    press(process, type_mill + "s", "Replace the file that's there?")
    press(process, "nqyy", "Replace the file that's there?")
    expect read_file("town.corrected.txt") == "an hour's work"
    quit(process, "r")
    expect read_file("town.corrected.txt") == town_with_one_fix
  })
}

test "the original is never the copy, even by a link that appears after the start" with scenarios {
  on_machine(() => {
    process = start("town.txt --out copy")
    link_to_town("copy")
    press(process, type_mill + "s", "that would replace the original")
    expect read_file("town.txt") == town
  })
}

test "the original is never the lock or the progress, even if it's empty" with scenarios {
  (name, text) = (each("copy.lock", "copy.progress"), each(town, ""))
  on_machine(() => {
    write_file(name, text)
    expect_refusal("{name} --out copy", "is the original, so choose another --out")
    expect read_file(name) == text
  })
}

test "a link that appears in place of the progress doesn't lead a save to the original"
    with scenarios {
  on_machine(() => {
    process = start("town.txt --out copy")
    link_to_town("copy.progress")
    press(process, "k", "isn't being saved: \"copy.progress\" is the original")
    process.type_text("q")
    expect process.wait_for_exit(5s) == 1 and read_file("town.txt") == town
  })
}

test "a link to the original is refused as the copy, the lock or the progress" with scenarios {
  on_machine(() => {
    for name in ["a", "b.lock", "c.progress"] { link_to_town(name) }
    expect_refusal("town.txt --out a", "is the original")
    expect_refusal("town.txt --out b", "is the original")
    expect_refusal("town.txt --out c", "is the original")
    expect read_file("town.txt") == town
  })
}

test "a save that fails is reported, and doesn't quit" with scenarios {
  on_machine(() => {
    process = start("town.txt")
    press(process, type_mill, "not saved")
    set_disk_fault(:full)
    press(process, "qy", "Not saved")
    set_disk_fault(:ok)
    quit(process, "qy")
    expect read_file("town.corrected.txt") == town_with_one_fix
  })
}

test "a pipe in place of the copy or the progress is refused, and isn't waited for" with scenarios {
  on_machine(() => {
    main_host().edit_disk((edit disk) => with Fs, Disk, FileInfo, FileControl = edit disk {
      for name in ["a", "b.progress"] {
        file_details.make_pipe("./{name}", 0x1a4) catch e { panic("no pipe: {e}") }
      }
    })

    press(start("town.txt --out a"), "s", "Not saved")
    expect_refusal("town.txt --out b", "b.progress")
  })
}

test "a file that doesn't end in .txt keeps its whole name in its copy's" with scenarios {
  on_machine(() => {
    write_file("page.1", town)
    quit(start("page.1"), "sq")
    expect read_file("page.1.corrected.txt") == town
  })
}

test "a job resumes with its place, its approvals, what it learned and its undo" with scenarios {
  on_machine(() => {
    quit(start("town.txt"), "\rknqn")
    again = start("town.txt")
    press(again, "", "Resumed after 2 decisions.")
    for text in ["The mill stood", "tirne looks like", "2 doubtful", "rn → m", "not saved"] {
      expect screen(again).contains(text)
    }

    press(again, "uu", "4 doubtful")
    expect screen(again).contains("As you fix")
  })
}

test "a decision that's on the screen survives a kill or a power cut" (cuts_power: Bool)
    with scenarios {
  on_machine(() => {
    process = start("town.txt")
    press(process, "\r", "Fixed rnill")
    if cuts_power { power_loss() } else { process.signal(:kill) }
    _ = process.wait_for_exit(5s)
    quit(start("town.txt"), "sq")
    expect read_file("town.corrected.txt") == town_with_one_fix
  })
}

type Press = accept | second | keep | repeat | undo | next | remove | type_words
type Presses = List<Press> where it.size <= 8

table keys_for(press: Press) -> Str {
  :accept     => "\r"
  :second     => "2"
  :keep       => "k"
  :repeat     => "a"
  :undo       => "u"
  :next       => "n"
  :remove     => "e\x15\r"
  :type_words => "e\x15\"é\\ 𝔵\r"
}

// Returns the text's rows and the side panel, and then the saved copy.
fn save_and_quit(process: HostProcess, copy_name: Str) -> (List<Text>, Text?) {
  press(process, "s", "Saved")
  rows = screen(process).lines().first_items(17).map(row => "{row}")
  quit(process, "q")
  (rows, read_file(copy_name))
}

test "a job that's stopped after any keys goes on as if it hadn't been" (
  presses: Presses,
  undos: u8,
) with scenarios {
  (keys, later_keys) = (presses.map(keys_for).join(""), "u".repeat(undos % 3) + "\r")
  on_machine(() => {
    write_file("page.txt", "Tbe rnill, tbe rn-\r\nill and tbe rnill of Pruitt's tirne. TBE PRUITT")
    stopped = start("page.txt --out stopped")
    stopped.type_text(keys + "\x03")
    expect stopped.wait_for_exit(5s) == 130

    (resumed, unbroken) = (start("page.txt --out stopped"), start("page.txt --out unbroken"))
    resumed.type_text(later_keys)
    unbroken.type_text(keys + later_keys)
    expect save_and_quit(resumed, "stopped") == save_and_quit(unbroken, "unbroken")
  })
}

test "whatever fails as it saves, the original is intact and no decision that was shown is lost"
    with scenarios {
  on_machine(() => {
    quit(start("town.txt"), "\rqn")
    process = start("town.txt")
    var is_confirmed = false
    simulate(() => {
      process.type_text("k")
      is_confirmed = becomes_true(5s, () => screen(process).contains("Kept Thackray"))
        and not screen(process).contains("isn't being saved")
      process.type_text("s")
      _ = becomes_true(5s, () => screen(process).contains("aved"))
    })

    process.signal(:kill)
    _ = process.wait_for_exit(5s)
    expect read_file("town.txt") == town
    expect (read_file("town.corrected.txt") else town_with_one_fix) == town_with_one_fix

    again = start("town.txt")
    expect screen(again).contains("The mill stood")
    expect screen(again).contains("Resumed after 2")
      or (not is_confirmed and screen(again).contains("Resumed after 1"))
  })
}

test "of runs that start together, one works at a time, and none saves over another's decision"
    with scenarios {
  on_machine(() => {
    write_file("names.txt", "Pruitt Wetherby Thackray Harmon")
    var exit_codes = List<Int?>()
    simulate(only: [], () => {
      runs = List.filled_by(3, _ => start_command("names.txt", has_terminal: true))
      for process in runs { process.type_text("kq") }
      exit_codes = runs.map(process => process.wait_for_exit(60s))
    })

    worked = exit_codes.count(code => code == 0)
    expect worked >= 1 and exit_codes.count(code => code == 1) == 3 - worked
    press(start("names.txt"), "", "Resumed after {worked} ")
  })
}

test "a signal keeps the reader's place, and writes no copy" with scenarios {
  on_machine(() => {
    process = start("town.txt")
    press(process, "\rn", "line 2")
    process.signal(:term)
    _ = process.wait_for_exit(10s)
    expect read_file("town.corrected.txt") is none
    press(start("town.txt"), "", "rnill is a word that you have fixed")
  })
}

test "a job resumes where the reader stopped, and not where the copy was saved" with scenarios {
  on_machine(() => {
    quit(start("town.txt"), "nspq")
    press(start("town.txt"), "", "town.txt, line 1")
  })
}

test "after any moves and saves, a job resumes at the word that was highlighted" with scenarios {
  run_as_written()  // The test above is rerun with damaged inputs, and covers the same code.
  (earlier_keys, keys) = (each("", "k"), List.filled_by(3, _ => each("n", "p", "s")).join(""))
  on_machine(() => {
    write_file("names.txt", "Pruitt\nWetherby\nThackray\nHarmon")
    quit(start("names.txt"), earlier_keys + "q")
    stopped = start("names.txt")
    press(stopped, keys + "?", "correct the word by hand")
    title: Text = screen(stopped).lines()[0]
    quit(stopped, "?q")
    expect screen(start("names.txt")).lines()[0] == title
  })
}

test "a resumed job knows its own copy" with scenarios {
  on_machine(() => {
    quit(start("town.txt"), "\rsq")
    quit(start("town.txt"), "q")
    quit(start("town.txt"), "usq")
    expect read_file("town.corrected.txt") == town
  })
}

test "a glance at a text, and work on the sample, leave no progress file" with scenarios {
  on_machine(() => {
    quit(start("town.txt"), "q")
    quit(start(""), "\rqy")
    expect read_file("town.corrected.txt.progress") is none
    expect read_file("town.corrected.txt.lock") is none
    expect read_file("sample.corrected.txt.progress") is none
    expect read_file("sample.corrected.txt")?.contains("The first mill") == true
  })
}

test "progress that can't be used is refused, and left alone" with scenarios {
  on_machine(() => {
    quit(start("town.txt"), "kq")
    write_file("town.txt", "A " + town)
    expect_refusal("town.txt", "this one has been changed")
    write_file("town.corrected.txt.progress", "notes")
    expect_refusal("town.txt", "it's damaged")
    expect read_file("town.corrected.txt.progress") == "notes"
  })
}

test "two runs can't work on one text at once" with scenarios {
  on_machine(() => {
    first = start("town.txt")
    expect_refusal("./town.txt", "is already being proofread")
    quit(first, "kq")
    press(start("town.txt"), "", "Resumed after 1 decision.")
  })
}

test "progress that can't be saved is reported, and saved once there's room" with scenarios {
  on_machine(() => {
    process = start("town.txt")
    set_disk_fault(:full)
    press(process, "\r", "Your progress isn't being saved")
    set_disk_fault(:ok)
    press(process, "k", "Kept")
    expect not screen(process).contains("isn't being saved")

    set_disk_fault(:full)
    process.type_text("kqn")
    expect process.wait_for_exit(5s) == 1
    set_disk_fault(:ok)
    press(start("town.txt"), "", "Resumed after 2 decisions.")
  })
}

test "in the sample, every mistake is flagged, and its first suggestion is right" {
  var app = App.new("sample", "copy", Review.new(Scan.new(copy sample), [])), fixed = List<Text>()
  while app.review.doubt_at(app.cursor) is not none {
    if "Thackray Pruitt Wetherby cipher".words().has(app.review.text_of(app.cursor)) {
      app.keep()
    } else {
      fixed.push(app.suggestions[0].text)
      app.accept_best()
    }
  }

  expect fixed.join(" ")
    == "mill come time home the team dam from 1802 money of the common the water government small "
      + "came farm family them the woman who church land the Harmon Some matter elms"
}

test "a text that isn't UTF-8 comes with a notice, and its bytes are kept" with scenarios {
  on_machine(() => {
    write_file("old.txt", concat([[0x93], "rnill", [0x94]]))
    process = start("old.txt")
    press(process, "", "Some of this isn't UTF-8")
    quit(process, "\rsq")
    expect read_file_bytes("old.corrected.txt") == concat([[0x93], "mill", [0x94]])
  })
}

// Opens a text afresh, presses the keys and then saves.
fn expect_copy(text: Str, keys: Str, expected: Str, word_list: Str = "") {
  on_machine(() => {
    write_file("page.txt", text)
    write_file("words.txt", word_list)
    quit(start("page.txt --words words.txt"), "{keys}sq")
    expect read_file("page.corrected.txt") == expected
  })
}

test "a fix in a heading doesn't put its capitals into the text below" with scenarios {
  expect_copy(
    "TBE OLD MILL\nIt stood by tbe river. Tbe water was low.",
    "\r\r\r",
    "THE OLD MILL\nIt stood by the river. The water was low.",
  )
}

test "a fix that opens a sentence doesn't put its capital in the middle of one" with scenarios {
  expect_copy(
    "Vvater ran low, and the vvater was warm.",
    "\r\r",
    "Water ran low, and the water was warm.",
  )
}

test "a name that's kept in a heading is offered with a first capital below" with scenarios {
  expect_copy(
    "THE THACKRAY FAMILY\nMrs. Tbackray's farm was sold.",
    "k\r",
    "THE THACKRAY FAMILY\nMrs. Thackray's farm was sold.",
  )
}

test "a word that's listed in capitals is offered in lower case" with scenarios {
  expect_copy("He sold the tannerv.", "\r", "He sold the tannery.", word_list: "TANNERY")
}

test "a name that's typed in a heading is offered with a first capital below" with scenarios {
  expect_copy(
    "CAPTAIN HARRNON\nCaptain Harrnon had a ship.",
    "e\x15HARMON\r\r",
    "CAPTAIN HARMON\nCaptain Harmon had a ship.",
  )
}

test "a name keeps its inner capitals, except in capitals" with scenarios {
  expect_copy("Mckav met MCKAV.", "\r\r", "McKay met MCKAY.", word_list: "McKay")
}

test "what was typed for the very same spelling goes in as it was typed" with scenarios {
  expect_copy("Old harrnon met harrnon.", "e\x15Harmon\r\r", "Old Harmon met Harmon.")
}

test "a first l or I may stand for the other" with scenarios {
  expect_copy(
    "Mr. lngalls did not Iike it.",
    "\r\r",
    "Mr. Ingalls did not like it.",
    word_list: "Ingalls",
  )
}

// Opens a text afresh for the scene.
fn on_page(text: Str, scene: fn(HostProcess)) {
  on_machine(() => {
    write_file("page.txt", text)
    scene(start("page.txt"))
  })
}

fn expect_saved(process: HostProcess, expected: Str) {
  quit(process, "sq")
  expect read_file("page.corrected.txt") == expected
}

test "three fixes flag a surname that's misread more often than not" with scenarios {
  on_page("The rnan had sorne tirne. Harrnon and Harrnon and Harrnon met Harmon.", process => {
    press(process, "\r\r", " 2 doubtful")
    press(process, "\r", " 4 doubtful")
    press(process, "u", " 2 doubtful")
    press(process, "\r\ra", " 0 doubtful")
    expect_saved(process, "The man had some time. Harmon and Harmon and Harmon met Harmon.")
  })
}

test "a right name that three fixes put in doubt is still offered first" with scenarios {
  text = "The rnan had sorne tirne. Varney and Varney and Varney met Vamey and Varnev."
  on_page(text, process => {
    press(process, "\r\r\r", "Fixed tirne")
    press(process, "", " 5 doubtful")
    press(process, "nnnn", "Varnev looks like")
    press(process, "", "1 Varney")
    press(process, "p", "Vamey looks like")
    press(process, "", "1 Varney")
    press(process, "\r", " 1 doubtful")
    press(process, "", "Varnev looks like")
  })
}

test "a change to a longer word altogether teaches no confusion" with scenarios {
  on_page("He saw tbe zqxj by tlic mill.", process => {
    press(process, "e\x15several\re\x15township\r", "Fixed zqxj → township")
    expect screen(process).contains("As you fix") and not screen(process).contains("×")

    press(process, "\r", "Fixed tlic → the")
    expect learned(process) == "li→h×1 c→e×1"
  })
}

const split_name = "McKay met Mc-\nKay's son and Kay."

test "a kept or listed name isn't flagged where a line's end parts it" with scenarios {
  on_page(split_name, process => {
    press(process, "", " 4 doubtful")
    press(process, "k", " 1 doubtful")
    press(process, "", "│ Kay is")
    press(process, "u", " 4 doubtful")

    write_file("names.txt", "McKay")
    press(start("page.txt --words names.txt --out other"), "", " 1 doubtful")
  })
}

test "an earlier version's job that fixed half of such a name resumes" with scenarios {
  on_machine(() => {
    write_file("page.txt", split_name)
    write_file(
      "page.corrected.txt.progress",
      `{"text_digest":"6160fe5c96a207c002fa66614e2d20601fcf1d2f923f6d5d02afeabbe7b7d40c",`
        + `"cursor":14,"decisions":[{"word":"Mc","at":[10],"fix":"Mac"}]}`,
    )
    expect_saved(start("page.txt"), "McKay met Mac-\nKay's son and Kay.")
  })
}

test "soft hyphens don't put a listed word in doubt" with scenarios {
  text = "The set\u{ad}tle\u{ad}ment lay by the riv\u{ad}er."
  on_page(text, process => {
    press(process, "", " 0 doubtful")
    expect_saved(process, text)
  })
}

test "soft hyphens don't hide a misreading" with scenarios {
  on_page("The riv\u{ad}cr rose.", process => press(process, "", " 2 doubtful"))
}

test "a fix of nothing but capitals can be repeated" with scenarios {
  on_page("Old thackray met thackray.", process => {
    press(process, "e\x15Thackray\r", " 1 doubtful")
    press(process, "a", " 0 doubtful")
    expect_saved(process, "Old Thackray met Thackray.")
  })
}

test "giving a listed word a capital puts it in no doubt elsewhere" with scenarios {
  on_page("the mill and the river.", process => {
    press(process, "e\x15The\r", "Fixed the → The")
    expect screen(process).contains(" 0 doubtful")
  })
}

test "a misread decade is offered as a decade" with scenarios {
  expect_copy("In the l860s, the 187Os and l86s.", "\r\r\r", "In the 1860s, the 1870s and 1865.")
}

test "an --out that's the scanned file is refused at the start" with scenarios {
  on_machine(() => expect_refusal("town.txt --out town.txt", "is the original"))
}

fn all_files() -> Map<Text, List<u8>> {
  var files = Map<Text, List<u8>>()
  main_host().edit_disk((edit disk) => { files = disk.files })

  // For a while, the fake disk holds a lock that was removed under a name that no file can have.
  files.retain((name, _) => not name.starts_with("\x00"))
  files
}

// Expects a run to end with this message, with nothing drawn and no file made or changed.
fn expect_clean_refusal(arguments: Str, message: Str) {
  before = all_files()
  expect_refusal(arguments, message)
  process = start_command(arguments, has_terminal: true)
  expect process.wait_for_exit(5s) == 1 and not process.terminal_output().contains("\x1b")
  expect all_files() == before
}

test "no job starts whose copy is its original, by any two names for it" with scenarios {
  names = ["town.txt", "./town.txt", "soft", "hard"]
  arguments = "{each(names)} --out {each(names)}"
  on_machine(() => {
    link_to_town("soft")
    hard_link_to("town.txt", "hard")
    expect_clean_refusal(arguments, "is the original, so choose another --out")
  })
}

test "a word list or a text in UTF-16 is refused" with scenarios {
  on_machine(() => {
    write_file("list.txt", [0xff, 0xfe, 'o', 0, 'x', 0])
    write_file("wide.txt", [0xfe, 0xff, 0, 'o', 0, 'x'])
    expect_clean_refusal(
      "town.txt --words list.txt",
      `"list.txt" is in UTF-16, so save it as UTF-8`,
    )
    expect_clean_refusal("wide.txt", `"wide.txt" is in UTF-16, so save it as UTF-8`)
  })
}

test "a file is taken for UTF-16 just if it begins with either mark, however it's given"
    with scenarios {
  run_as_written()  // The test above is rerun with damaged inputs, and covers the same code.
  (mark, is_refused) = each<(List<u8>, Bool)>(
    ([0xff, 0xfe], true),
    ([0xfe, 0xff], true),
    ([0xef, 0xbb, 0xbf], false),
    ([0xff, 0xff], false),
    ([0xff], false),
    ([' ', 0xff, 0xfe], false),
  )

  contents = concat([mark, each("", "mill")])
  arguments =
    each("odd.txt", "town.txt -w odd.txt", "town.txt -w blank.txt -w odd.txt", "-w odd.txt")
  on_machine(() => {
    write_file("odd.txt", contents)
    if is_refused {
      expect_clean_refusal(arguments, `"odd.txt" is in UTF-16, so save it as UTF-8`)
    } else {
      is_blank = arguments == "odd.txt" and contents == mark
      expect_refusal(
        arguments,
        if is_blank { "there are no words" } else { "can't use the terminal" },
      )
    }
  })
}

test "a text in UTF-16 only opens to resume an earlier version's job on it" with scenarios {
  on_machine(() => {
    write_file(
      "wide.corrected.txt.progress",
      `{"text_digest":"bd7eedde9d3f5d718b31be8b244be78b1273ca700d83b71fd040334a47e311f7",`
        + `"cursor":6,"decisions":[{"word":"b","at":[4],"fix":"h"}]}`,
    )
    write_file("wide.txt", [0xff, 0xfe, 'o', 0, 'x', 0])
    expect_clean_refusal("wide.txt", "save it as UTF-8")

    write_file("wide.txt", [0xff, 0xfe, 'T', 0, 'b', 0, 'e', 0])
    quit(start("wide.txt"), "sq")
    expect read_file_bytes("wide.corrected.txt") == [0xff, 0xfe, 'T', 0, 'h', 0, 'e', 0]
  })
}

const two = "THACKRAY met Thackray's rnan and Pruitt."

// These keys keep the name in one.txt, fix its two misreadings, and quit without saving.
const do_one = "k\r\rqn"

fn on_chapters(scene: fn()) {
  on_machine(() => {
    write_file("one.txt", "Thackray had a rnill and sorne land.")
    write_file("two.txt", two)
    scene()
  })
}

fn start_sharing(arguments: Str) -> HostProcess { start("{arguments} --notebook town.notes") }

fn start_chapter(name: Str, text: Str) -> HostProcess {
  write_file(name, text)
  start_sharing(name)
}

// Types the keys, and waits for this many doubtful words and fixes of "rn" to "m".
fn expect_counts(process: HostProcess, keys: Str, doubtful: Int, rn_to_m: Int) {
  press(process, keys, if rn_to_m == 0 { "As you fix" } else { "rn → m      ×{rn_to_m} " })
  press(process, "", " {doubtful} doubtful")
}

test "texts with one notebook share their keeps and fixes, in both directions" with scenarios {
  on_chapters(() => {
    quit(start_sharing("one.txt"), do_one)
    alone = start("two.txt")
    expect_counts(alone, "", doubtful: 4, rn_to_m: 0)
    expect not screen(alone).contains("Notebook")
    quit(alone, "q")

    sharing = start_sharing("two.txt")
    expect_counts(sharing, "", doubtful: 2, rn_to_m: 2)
    expect screen(sharing).contains("Notebook: 1 other text, 1 keep, 2 fixes.")
    press(sharing, "n", "Pruitt is rare")
    press(sharing, "ps", "Saved")
    expect read_file("two.corrected.txt") == two and not screen(sharing).contains("Notebook")
    expect_counts(sharing, "\r", doubtful: 1, rn_to_m: 3)
    quit(sharing, "qn")

    again = start_sharing("one.txt")
    expect_counts(again, "", doubtful: 0, rn_to_m: 3)
    expect screen(again).contains("Notebook: 1 other text, 0 keeps, 1 fix.")
    expect screen(again).contains("Resumed after 3 decisions.")
  })
}

test "two fixes there and one here make three, and only the one can be undone" with scenarios {
  on_chapters(() => {
    quit(start_sharing("one.txt"), do_one)
    process = start_chapter("page.txt", "In tirne Harrnon and Harrnon and Harrnon met Harmon.")
    expect_counts(process, "", doubtful: 2, rn_to_m: 2)
    expect_counts(process, "\r", doubtful: 4, rn_to_m: 3)
    expect_counts(process, "u", doubtful: 2, rn_to_m: 2)
    press(process, "u", "There's nothing to undo.")
    expect_counts(process, "", doubtful: 2, rn_to_m: 2)
  })
}

fn move_file(from: Str, to: Str) {
  write_file(to, read_file_bytes(from) else panic("there's no {from}"))
  remove_file(from)
}

test "the notebook has just what a text's job holds now, whatever its name" with scenarios {
  on_chapters(() => {
    quit(start_sharing("one.txt"), do_one)
    for _ in 0..3 { quit(start_sharing("one.txt"), "qn") }
    move_file("one.txt", "first.txt")
    move_file("one.corrected.txt.progress", "first.corrected.txt.progress")
    renamed = start_sharing("first.txt")
    expect_counts(renamed, "", doubtful: 0, rn_to_m: 2)
    expect_counts(renamed, "u", doubtful: 1, rn_to_m: 1)
    renamed.signal(:kill)
    _ = renamed.wait_for_exit(5s)

    other = start_sharing("two.txt")
    expect_counts(other, "", doubtful: 2, rn_to_m: 1)
    quit(other, "q")

    remove_file("first.corrected.txt.progress")
    quit(start_sharing("first.txt"), "q")
    expect_counts(start_sharing("two.txt"), "", doubtful: 4, rn_to_m: 0)
  })
}

test "an older job brings in all its decisions, and they outlast its files" with scenarios {
  on_chapters(() => {
    quit(start("one.txt"), do_one)
    expect read_file("town.notes") is none
    quit(start_sharing("one.txt"), "qn")
    for name in ["one.txt", "one.corrected.txt.progress"] { remove_file(name) }
    expect_counts(start_sharing("two.txt"), "", doubtful: 2, rn_to_m: 2)
  })
}

test "what was chosen in other texts is offered after what was chosen here" with scenarios {
  on_machine(() => {
    quit(start_chapter("a.txt", "Old Zqxj met Zqxj."), "e\x15Varney\raqn")
    quit(start_chapter("b.txt", "Then Zqxj came."), "e\x15Thackray\rqn")
    process = start_chapter("c.txt", "Zqxj met Zqxj and Zqxj and Thackray.")
    press(process, "", "Notebook: 2 other texts, 0 keeps, 3 fixes.")
    press(process, "a", "There's no fix to repeat.")
    for text in [" 3 doubtful", "1 Varney      2 Thackray", "chosen ×2     chosen ×1"] {
      expect screen(process).contains(text)
    }

    press(process, "e\x15Pruitt\r", "1 Pruitt      2 Varney      3 Thackray")
  })
}

test "a keep outweighs another text's fix, and changes nothing in a copy" with scenarios {
  on_machine(() => {
    quit(start_chapter("a.txt", "CAPTAIN HARRNON"), "e\x15HARMON\rqn")
    second = start_chapter("page.txt", "Captain Harrnon met Harmou.")
    press(second, "", " 2 doubtful")
    press(second, "\r\r", " 0 doubtful")
    expect_saved(second, "Captain Harmon met Harmon.")

    quit(start_chapter("c.txt", "Old Harrnon came."), "kq")
    fourth = start_chapter("d.txt", "Then Harrnon left.")
    press(fourth, "", " 0 doubtful")
    quit(fourth, "q")
    expect_saved(start_sharing("page.txt"), "Captain Harmon met Harmon.")
  })
}

// A number picks a text, and each step there is a fix or else an undo.
data Sitting { text: u8, steps: Steps, is_killed: Bool }
type Steps = List<Bool> where it.size <= 3
type Sittings = List<Sitting> where it.size <= 4

test "after any sittings, each fix that stands counts once" (sittings: Sittings) with scenarios {
  on_chapters(() => {
    var standing = [0, 0, 0]
    for sitting in sittings {
      text = sitting.text % 3
      process = start_chapter("{text}.txt", "{text} {"rnill ".repeat(12)}")
      for fixes in sitting.steps {
        process.type_text(if fixes { "\r" } else { "u" })
        if fixes { standing[text] += 1 } else if standing[text] > 0 { standing[text] -= 1 }
      }

      press(process, "?", "correct the word by hand")
      if sitting.is_killed { process.signal(:kill) } else { process.type_text("\x03") }
      _ = process.wait_for_exit(5s)
    }

    (texts, fixes) = (standing.count(count => count > 0), standing.sum())
    last = start_sharing("two.txt")
    press(last, "", "{texts.with_noun("other text")}, 0 keeps, {fixes.with_noun("fix", "fixes")}.")
    press(last, "", if fixes == 0 { "As you fix" } else { "×{fixes} " })
  })
}

test "a notebook that would write to one of the run's files is refused, by any name"
    with scenarios {
  run_as_written()  // The test below is rerun with damaged inputs, and covers the same code.
  name = each<Path>(
    "one.txt",
    "names.txt",
    "one.corrected.txt",
    "one.corrected.txt.progress",
    "one.corrected.txt.lock",
  )
  notebook = each("{name}", "notes/../{name}", "link", "far", "beside")
  on_chapters(() => {
    for list in ["names.txt", "notes/names.txt"] { write_file(list, "") }
    link_to(name, "link")
    link_to("link", "far")
    link_to(name, "beside.lock")
    expect_clean_refusal("one.txt -w names.txt --notebook {notebook}", "this run already uses")
  })
}

test "so is a hard link, a copy that leads to the notebook, and a file with its lock's name"
    with scenarios {
  on_chapters(() => {
    hard_link_to("one.txt", "hard")
    link_to("town.notes", "link")
    write_file("list.lock", "")
    for arguments in [
      "--notebook hard",
      "--notebook town.notes --out link",
      "--notebook town.notes --out town.notes.lock",
      "--notebook list --words list.lock",
    ] {
      expect_clean_refusal("one.txt {arguments}", "this run already uses")
    }
  })
}

test "a notebook that can't be used is refused with the reason" with scenarios {
  (arguments, reason) = each(
    ("one.txt --notebook two.txt", "it isn't a notebook"),
    ("one.txt --notebook notes/empty", "it isn't a notebook"),
    ("one.txt --notebook half", "it's damaged"),
    ("one.txt --notebook notes", "it isn't a notebook"),
    ("one.txt --notebook nowhere/town.notes", "no such file"),
    ("one.txt --notebook town.notes --words town.notes", "this run already uses"),
    ("--notebook new", "not the sample"),
    ("one.txt --notebook new --notebook new", "given twice"),
    ("--notebook=new one.txt --notebook town.notes", "given twice"),
    ("blank.txt --notebook new", "there are no words"),
  )
  on_chapters(() => {
    quit(start_sharing("two.txt"), "kq")
    whole = read_file_bytes("town.notes") else panic("it was made")
    write_file("half", whole[..whole.size / 2])
    write_file("notes/empty", "")
    expect_clean_refusal(arguments, reason)
  })
}

test "a notebook that can't be read, or made on a full disk, is refused" with scenarios {
  on_chapters(() => {
    quit(start_sharing("two.txt"), "q")
    main_host().edit_disk((edit disk) => { disk.denied = ["town.notes"] })
    expect_clean_refusal("one.txt --notebook town.notes", "access is denied")
    set_disk_fault(:full)
    expect_clean_refusal("one.txt --notebook new", "can't use the notebook")
  })
}

test "a notebook that's in use is refused by any name, until its run is killed" with scenarios {
  on_chapters(() => {
    first = start_sharing("one.txt")
    link_to("town.notes", "soft")
    hard_link_to("town.notes", "hard")
    for name in ["town.notes", "soft", "hard"] {
      expect_clean_refusal("two.txt --notebook {name}", "another run is using it")
    }

    press(first, "k", "Kept")
    expect_clean_refusal("two.txt --notebook soft", "another run is using it")
    quit(start("two.txt"), "q")

    first.signal(:kill)
    _ = first.wait_for_exit(5s)
    press(start("two.txt --notebook soft"), "", "1 other text, 1 keep")
  })
}

test "of texts that start together, each that opens has the earlier keeps, and adds its own"
    with scenarios {
  on_machine(() => {
    names = "Pruitt Wetherby Thackray"
    for text in 0..3 { write_file("{text}.txt", "{text} {names}") }
    var exit_codes = List<Int?>()
    simulate(only: [], () => {
      runs = List.filled_by(3, text => {
        start_command("{text}.txt --notebook town.notes", has_terminal: true)
      })

      for process in runs { process.type_text("kq") }
      exit_codes = runs.map(process => process.wait_for_exit(60s))
    })

    worked = exit_codes.count(code => code == 0)
    expect worked >= 1 and exit_codes.count(code => code == 1) == 3 - worked
    last = start_chapter("last.txt", names)
    press(last, "", ", {worked.with_noun("keep")},")
    press(last, "", " {3 - worked} doubtful")
  })
}

fn set_notebook_mode(mode: Int) {
  main_host().edit_disk((edit disk) => with Fs, Disk, FileInfo, FileControl = edit disk {
    file_details.chmod("town.notes", mode) catch e { panic("no chmod: {e}") }
  })
}

test "a notebook that can't be written gets a warning, and the next write catches up"
    with scenarios {
  (keys, brought) = each(("\r", "1 keep, 2 fixes"), ("s", "1 keep, 1 fix"), ("", "1 keep, 1 fix"))
  on_chapters(() => {
    process = start_sharing("one.txt")
    set_notebook_mode(0o444)
    press(process, "k\r", "Fixed rnill")
    press(process, "", "Your notebook isn't being saved")
    set_notebook_mode(0o644)
    press(process, "{keys}e", "Change it to")
    expect screen(process).contains("isn't being saved") == keys.is_empty()
    process.type_text("\x03")
    expect process.wait_for_exit(5s) == 130
    press(start_sharing("two.txt"), "", brought)
  })
}

test "a run fails just if the notebook is behind at the end, and its progress is kept"
    with scenarios {
  on_chapters(() => {
    quit(start_sharing("one.txt"), "q")
    set_notebook_mode(0o444)
    quit(start_sharing("one.txt"), "kuq")
    for keys in ["k", ""] {
      process = start_sharing("one.txt")
      press(process, keys, "Your notebook isn't being saved")
      process.type_text("q")
      expect process.wait_for_exit(5s) == 1
    }

    press(start("one.txt"), "", "Resumed after 1 decision.")
  })
}

test "a file that takes the notebook's place is left alone, and a deleted one comes back whole"
    with scenarios {
  on_chapters(() => {
    quit(start_sharing("one.txt"), do_one)
    process = start_sharing("two.txt")
    write_file("town.notes", "an hour's work")
    press(process, "\r", "isn't being saved: it isn't a notebook")
    expect read_file("town.notes") == "an hour's work"
    remove_file("town.notes")
    quit(process, "kqn")
    press(start_sharing("town.txt"), "", "2 other texts, 2 keeps, 3 fixes.")
  })
}

test "whatever fails as it writes, the notebook keeps the other texts and each decision that was shown"
    with scenarios {
  on_chapters(() => {
    quit(start_sharing("one.txt"), do_one)
    process = start_sharing("two.txt")
    var is_confirmed = false
    simulate(() => {
      process.type_text("\r")
      is_confirmed = becomes_true(5s, () => screen(process).contains("Fixed rnan"))
        and not screen(process).contains("notebook isn't being saved")
    })

    power_loss()
    _ = process.wait_for_exit(5s)
    shown = screen(start_sharing("town.txt"))
    expect shown.contains("2 other texts, 1 keep, 3 fixes.")
      or (not is_confirmed and shown.contains("1 other text, 1 keep, 2 fixes."))
  })
}

test "whatever fails as the notebook is made, the next run can use it" with scenarios {
  on_chapters(() => {
    quit(start("one.txt"), do_one)
    simulate(() => {
      process = start_command("one.txt --notebook town.notes", has_terminal: true)
      _ = becomes_true(5s, () => screen(process).contains("Notebook"))
      process.signal(:kill)
      _ = process.wait_for_exit(5s)
    })

    quit(start_sharing("one.txt"), "qn")
    press(start_sharing("two.txt"), "", "1 other text, 1 keep, 2 fixes.")
  })
}

const misread_he = "Then be said that it would be late."

// Opens a text with a list of suspects and a word list, and waits for this many doubtful words.
fn start_suspecting(text: Str, suspects: Str, doubtful: Int, word_list: Str = "") -> HostProcess {
  for (name, contents) in [("page.txt", text), ("wary.txt", suspects), ("words.txt", word_list)] {
    write_file(name, contents)
  }

  process = start("page.txt --suspects wary.txt --words words.txt")
  press(process, "", " {doubtful} doubtful")
  process
}

test "a common word that's a suspect is flagged, and is fixed and undone like any other"
    with scenarios {
  on_page(misread_he, plain => {
    press(plain, "", " 0 doubtful")
    quit(plain, "q")

    process = start_suspecting(misread_he, "be", doubtful: 2)
    for text in ["be is on your list of suspects.", "│ 1 he "] {
      expect screen(process).contains(text)
    }

    press(process, "\r", " 1 doubtful")
    press(process, "s", "Saved")
    expect screen(process).contains("b → h       ×1 ")
    expect read_file("page.corrected.txt") == "Then he said that it would be late."
    expect_counts(process, "u", doubtful: 2, rn_to_m: 0)
  })
}

test "a listed word that's a suspect is fixed in each of its forms" with scenarios {
  on_machine(() => {
    text = "The modem mill, the MODEM school and the Modem's mo-\ndem roof."
    process = start_suspecting(text, "Modem", doubtful: 4, word_list: "modem")
    press(process, "\r\r\r\r", " 0 doubtful")
    expect_saved(process, "The modern mill, the MODERN school and the Modern's mo-\ndern roof.")
  })
}

test "a suspect is still offered, and isn't flagged where it's put in or is half of a word"
    with scenarios {
  on_machine(() => {
    process = start_suspecting("It may bc so, be-\nfore long, and be well.", "be", doubtful: 2)
    for text in ["bc looks like", "1 be   2 by   3 he"] { expect screen(process).contains(text) }
    press(process, "\r", " 1 doubtful")
    press(process, "", "be is on your list of suspects.")
    press(process, "\x1b[C", "well isn't in doubt.")
    expect_saved(process, "It may be so, be-\nfore long, and be well.")
  })
}

test "a number can be a suspect" with scenarios {
  on_machine(() => {
    process = start_suspecting("Then 1 went home in 1861 with 1 horse.", "1", doubtful: 2)
    press(process, "\r", " 1 doubtful")
    expect_saved(process, "Then I went home in 1861 with 1 horse.")
  })
}

test "Tab stops at the suspects of every list, and an empty list flags nothing" with scenarios {
  on_machine(() => {
    quit(
      start_suspecting("Pruitt saw be had tbe arid land.", "", doubtful: 2, word_list: "arid"),
      "q",
    )
    write_file("first.txt", "be\ntbe\n")
    write_file("second.txt", "arid\nbe\n")
    process = start("page.txt --words words.txt --suspects first.txt --suspects second.txt")
    press(process, "", " 4 doubtful")
    press(process, "", "Pruitt is rare")
    for word in ["be", "tbe", "arid"] {
      press(process, "\t", "│ {word} is on your list of suspects.")
    }
  })
}

test "a repeats the fix of a suspect" with scenarios {
  on_machine(() => {
    process =
      start_suspecting("He came arid went arid came.", "arid", doubtful: 2, word_list: "arid")
    press(process, "\ra", " 0 doubtful")
    expect_saved(process, "He came and went and came.")
  })
}

test "suspects go into neither the progress nor the notebook" with scenarios {
  on_machine(() => {
    write_file("page.txt", misread_he)
    write_file("wary.txt", "be")
    quit(start_sharing("page.txt --suspects wary.txt"), "\rqn")
    for (option, doubtful) in [("", 0), (" --suspects wary.txt", 1)] {
      process = start_sharing("page.txt{option}")
      press(process, "", " {doubtful} doubtful")
      expect screen(process).contains("b → h       ×1 ")
      quit(process, "qn")
    }

    press(start_chapter("other.txt", "It will be so."), "", " 0 doubtful")
  })
}

test "a suspect that was kept isn't flagged when the job resumes" with scenarios {
  on_machine(() => {
    quit(start_suspecting(misread_he, "be", doubtful: 2), "kq")
    press(start_suspecting(misread_he, "be", doubtful: 0), "u", " 2 doubtful")
  })
}

test "the sample can have suspects" with scenarios {
  on_machine(() => {
    write_file("wary.txt", "the")
    press(start("--suspects wary.txt"), "", " is on your list of suspects.")
  })
}

test "a list of suspects is refused as a word list is" with scenarios {
  (arguments, reason) = each(
    ("--suspects missing.txt", `"missing.txt": no such file`),
    ("--suspects little.txt", `"little.txt" is in UTF-16`),
    ("--suspects blank.txt --suspects big.txt --notebook new", `"big.txt" is in UTF-16`),
    ("--suspects blank.txt --notebook blank.txt", "this run already uses"),
    ("--suspects list.lock --notebook list", "this run already uses"),
  )
  on_machine(() => {
    write_file("little.txt", [0xff, 0xfe, 'b', 0, 'e', 0])
    write_file("big.txt", [0xfe, 0xff, 0, 'b', 0, 'e'])
    write_file("list.lock", "")
    expect_clean_refusal("town.txt {arguments}", reason)
  })
}

// Returns the keys that correct the next words by hand, to each of these in turn.
fn correct_to(fixes: Str) -> Text { fixes.words().map(fix => "e\x15{fix}\r").join("") }

// Returns the side panel's confusions, as in "rn→m×2 b→h×1".
fn learned(process: HostProcess) -> Text {
  rows = screen(process).lines().filter_map(row => row.cut_text("││").1?.replace(" ", ""))
  rows.map(row => row.replace("│", "")).filter(row => not row.is_empty()).join(" ")
}

test "a misread year follows one fix, until that's undone" with scenarios {
  on_page("In 1S61, 1S62 and 1S63 he was here. He was born in 1S47.", process => {
    press(process, "", "1 1561")
    press(process, correct_to("1861"), "1 1862")
    press(process, "u", "1 1561")
    press(process, correct_to("1861") + "\r\r\r", " 0 doubtful")
    expect learned(process) == "s→8×4"
    expect_saved(process, "In 1861, 1862 and 1863 he was here. He was born in 1847.")
  })
}

test "the reader's confusions make a decade, and work with the look-alikes" with scenarios {
  expect_copy(
    "In 1S61, 1S62 and 1S63 came the 1S70s and 1S4l.",
    correct_to("1861 1862 1863") + "\r\r",
    "In 1861, 1862 and 1863 came the 1870s and 1841.",
  )
}

test "of two digits for one letter, the one that was chosen more comes first" with scenarios {
  on_page("In 1S61, 1S62 and 1S63 came 1S47.", process => {
    press(process, correct_to("1861 1562 1563"), "1 1547    2 1847")
  })
}

test "a letter that looks like no digit is read as the one that it was fixed to" with scenarios {
  on_page("In 1R61 and 1R47.", process => press(process, correct_to("1861"), "1 1847"))
}

test "a compound's hyphen at the end of a line is part of no confusion" with scenarios {
  on_page("the farm-\nbouse, the school-\nbouse and the court-\nbouse. He went bome.", process => {
    press(process, correct_to("farm-house school-house court-house"), " 1 doubtful")
    expect learned(process) == "b→h×3"
    press(process, "\r", " 0 doubtful")
    expect_saved(
      process,
      "the farm-\nhouse, the school-\nhouse and the court-\nhouse. He went home.",
    )
  })
}

test "the line breaks at a compound's hyphen, though a letter was lost beside it" with scenarios {
  on_page("the nort-\neast side, a hal-\nmile from the saw-\nrnill", process => {
    press(process, correct_to("north-east half-mile saw-mill"), " 0 doubtful")
    expect learned(process) == "∅→h×1 ∅→f×1 rn→m×1"
    expect_saved(process, "the north-\neast side, a half-\nmile from the saw-\nmill")
  })
}

test "a hyphen that's typed elsewhere in the word is an addition" with scenarios {
  on_page("the sawmil-\nler came", process => {
    press(process, correct_to("saw-miller"), " 0 doubtful")
    expect learned(process) == "∅→-×1"
    expect_saved(process, "the saw-mil-\nler came")
  })
}

test "a line's hyphen is part of no confusion in the notebook's other texts" with scenarios {
  on_machine(() => {
    quit(start_chapter("a.txt", "the farm-\nbouse"), correct_to("farm-house") + "qn")
    expect learned(start_chapter("b.txt", "He went bome.")) == "b→h×1"
  })
}

test "an earlier version's job on a compound resumes, and puts its notebook right" with scenarios {
  on_machine(() => {
    text = "the nort-\neast side"
    body = `{"texts":{"`
      + progress.digest(text)
      + `":{"keeps":[],"fixes":[{"word":"norteast","fix":"north-east","places":1}]}}}`
    write_file("town.notes", "proofread notebook {progress.digest(body)}\n{body}")
    write_file(
      "page.corrected.txt.progress",
      `{"text_digest":"`
        + progress.digest(text)
        + `","cursor":4,"decisions":[{"word":"norteast","at":[4],"fix":"north-east"}]}`,
    )
    expect_saved(start_chapter("page.txt", text), "the north-\neast side")
    expect learned(start_sharing("town.txt")) == "∅→h×1"
  })
}

test "an I for an l doesn't put a word in capitals" with scenarios {
  expect_copy(
    "WeII, the MiII is old. AII say I'II go. THE OID HAII",
    "\r".repeat(6),
    "Well, the Mill is old. All say I'll go. THE OLD HALL",
  )
}

test "a fix that ends in a comma or a possessive isn't given another after it" with scenarios {
  (text, fix, expected) = each(
    ("Mr. Harrnon came to Harrnon's mill.", "Harmon,", "Mr. Harmon, came to Harmon's mill."),
    ("Mr. Harrnon mill was Harrnon's own.", "Harmon's", "Mr. Harmon's mill was Harmon's own."),
  )
  on_page(text, process => {
    press(process, correct_to(fix), " 1 doubtful")
    expect not screen(process).contains("{fix}'s")
    press(process, "\r", " 0 doubtful")
    expect_saved(process, expected)
  })
}

test "a name that's listed twice takes the scanned capitals, in either order" with scenarios {
  (name, word_list) =
    (each("MacDonal", "Macdonal"), each("Macdonald\nMacDonald", "MacDonald\nMacdonald"))
  expect_copy("Mr. {name}cl came.", "\r", "Mr. {name}d came.", word_list)
}

test "a name that's listed in capitals too is still a name, unless it's common" with scenarios {
  expect_copy(
    "Mr. 8aldwin has a 8rown horse.",
    "\r\r",
    "Mr. Baldwin has a brown horse.",
    word_list: each("BALDWIN\nBaldwin\nBrown", "Baldwin\nBALDWIN\nBrown"),
  )
}
