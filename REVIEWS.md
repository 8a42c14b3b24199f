# Reviews

## 2027-01-07, at cb26e63
⏎ stands for a line break. Everything below was seen in the built program, on a terminal.

Tried:
- Suspects with capitals, possessives, numbers, hyphens, keeps, a notebook and `a`, and lists that
  are missing, piped, in UTF-16, or also the copy or the notebook.
- Hand corrections across a line break, pasted text, and the confusions that fixes teach.
- 2,000 random pairs of chapters that share a notebook, with odd Unicode, control characters, bad
  UTF-8, random keys and screens down to 5 columns. None panicked, each resumed to the same copy,
  and wherever everything was undone, the copy was the scan again.
- Odd file names, links, progress cut short, a scan replaced while in use, and two runs at once.
- 500,000 words on one line, long lines with no spaces, and 1,500 Enters in a row, at about 0.06 s
  each. Nothing was slow.

### Bugs
Both come of typing a compound with its own hyphen, where that hyphen ends a line. README.md allows
that: "the hyphen that's there may stand for one that you typed".

**1. The fix teaches a confusion that the reader never corrected, and can lose the real one.**
- Input: "the farm-⏎bouse, the school-⏎bouse and the court-⏎bouse. He went bome." With `e`, correct
  the first three to "farm-house", "school-house" and "court-house". Then press Enter on "bome".
- Right: the panel has b → h ×3, and "home" is first. Each fix changed just a "b" to an "h" in the
  copy, and rankings "must reflect the corrections this reader actually made" (SPEC.md, and rule 3).
  Typing "farmhouse" and so on, which changes those three places in the very same way, does that.
- Seen: the panel has b → -h ×3 and no b → h. "borne" is first, and the copy ends "He went borne."
- Likewise, correcting "saw-⏎rnill" to "saw-mill" lists ∅ → - beside rn → m, though the scanner
  dropped no hyphen.

**2. If the first half lost its last letter, the copy gets two hyphens, and the wrong break.**
- Input: "the nort-⏎east side". With `e`, correct it to "north-east", and save.
- Right: "the north-⏎east side". The typed hyphen is the one that's there, and NOTES.md has it that
  the hyphen and line break stay between the same letters.
- Seen: "the nort-⏎h-east side". Likewise "hal-⏎mile", corrected to "half-mile", is saved as
  "hal-⏎f-mile". Typing "northeast" gives "nort-⏎heast", and I found no way to get the right copy.

### For the owner to decide
These may be deliberate, but could hurt a reader.
1. **A keep silences a suspect, with no notice** (open in NOTES.md). In "It would be late. Then be
   said so.", `k` on the right "be" leaves 0 doubtful. An older keep does it too: keep "arid" in one
   chapter, list it as a suspect later, and "He came arid went arid came." opens with 0 doubtful
   under that notebook.
2. **A suspect matches part of a number or a word.** With the suspect "1", "Then 1 paid 1,000
   dollars." has 2 doubtful, and Enter and `a` save "Then I paid I,000 dollars." With "be", the same
   keys change a "behest" that has a soft hyphen after "be" to "hehest".
3. **A suspect in pieces is missed** (open in NOTES.md). With each word both listed and a suspect,
   "Mc-⏎Kay" and a "modem" with a soft hyphen open with 0 doubtful.
4. **Some entries make suspects of other words.** Listing "it's" flags every "it". Listing "to-day"
   flags every "to" and "day".
5. **A "|" that's alone, or at either end of a word, can't be fixed.** "Then | went home." has 0
   doubtful even with "|" as a suspect, and the cursor only goes to words. Accepting "like" in
   "they |ike it" saves "they |like it".
6. **Opening a renamed chapter empties its part of the notebook, with no notice.** Decide some words
   in t.txt with a notebook, rename it one.txt but not its progress, open it and quit. Another
   chapter then says "0 other texts, 0 keeps, 0 fixes". The old progress file still has them.
7. **A blank line or a form feed after a hyphen parts a word.** After keeping "Thackray", "Thack" is
   still flagged in "Thack-⏎⏎ray", as a double-spaced scan or a page's end would have it.
8. **A wrong letter in the progress isn't noticed,** though NOTES.md says that damaged progress is
   refused. With its "mill" changed to "milk", the job resumes with "milk" as the reader's fix.
9. **An `--out` that's a folder is only refused at the first save,** as "a pipe, a socket or a
   device". The decisions are by then in a progress file that another `--out` won't find.
10. **The copy of a private scan isn't private.** A scan of mode 600 got a copy of mode 644.
