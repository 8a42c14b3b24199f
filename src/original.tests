// The scanned file is never written to, by any name.
import server/scenarios { read_file, write_file }
import ./helpers/machine {
  expect_clean_refusal, expect_refusal, hard_link_to, link_to, on_machine, press, start, town,
}
import ./helpers/screens { correct_to }

test "an --out that's the scanned file is refused at the start" with scenarios {
  on_machine(() => expect_refusal("town.txt --out town.txt", "is the original"))
}

test "no job starts whose copy is its original, by any two names for it" with scenarios {
  names = ["town.txt", "./town.txt", "soft", "hard"]
  arguments = "{each(names)} --out {each(names)}"
  on_machine(() => {
    link_to("town.txt", "soft")
    hard_link_to("town.txt", "hard")
    expect_clean_refusal(arguments, "is the original, so choose another --out")
  })
}

test "the original is never the copy, even by a link that appears after the start" with scenarios {
  on_machine(() => {
    process = start("town.txt --out copy")
    link_to("town.txt", "copy")
    press(process, correct_to("mill") + "s", "that would replace the original")
    expect read_file("town.txt") == town
  })
}

test "the original is never the lock or the progress, even if it's empty" with scenarios {
  (name, text) = (each("copy.lock", "copy.progress"), each(town, ""))
  on_machine(() => {
    write_file(name, text)
    expect_refusal("{name} --out copy", "is the original, so choose another --out")
    expect read_file(name) == text
  })
}

test "a link that appears in place of the progress doesn't lead a save to the original"
    with scenarios {
  on_machine(() => {
    process = start("town.txt --out copy")
    link_to("town.txt", "copy.progress")
    press(process, "k", "isn't being saved: \"copy.progress\" is the original")
    process.type_text("q")
    expect process.wait_for_exit(5s) == 1 and read_file("town.txt") == town
  })
}

test "a link to the original is refused as the copy, the lock or the progress" with scenarios {
  on_machine(() => {
    for name in ["a", "b.lock", "c.progress"] { link_to("town.txt", name) }
    expect_refusal("town.txt --out a", "is the original")
    expect_refusal("town.txt --out b", "is the original")
    expect_refusal("town.txt --out c", "is the original")
    expect read_file("town.txt") == town
  })
}
