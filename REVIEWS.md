# Reviews

## 2027-01-07, at cb26e63
⏎ stands for a line break. Everything below was seen in the built program, on a terminal.

Tried:
- Suspects with capitals, possessives, numbers, hyphens, keeps, a notebook and `a`, and lists that
  are missing, piped, in UTF-16, or also the copy or the notebook.
- Hand corrections across a line break, pasted text, and the confusions that fixes teach.
- 2,000 random pairs of chapters that share a notebook, with odd Unicode, control characters, bad
  UTF-8, random keys and screens down to 5 columns. None panicked, each resumed to the same copy,
  and wherever everything was undone, the copy was the scan again.
- Odd file names, links, progress cut short, a scan replaced while in use, and two runs at once.
- 500,000 words on one line, long lines with no spaces, and 1,500 Enters in a row, at about 0.06 s
  each. Nothing was slow.

### Bugs
Both come of typing a compound with its own hyphen, where that hyphen ends a line. README.md allows
that: "the hyphen that's there may stand for one that you typed".

**1. The fix teaches a confusion that the reader never corrected, and can lose the real one.**
- Input: "the farm-⏎bouse, the school-⏎bouse and the court-⏎bouse. He went bome." With `e`, correct
  the first three to "farm-house", "school-house" and "court-house". Then press Enter on "bome".
- Right: the panel has b → h ×3, and "home" is first. Each fix changed just a "b" to an "h" in the
  copy, and rankings "must reflect the corrections this reader actually made" (SPEC.md, and rule 3).
  Typing "farmhouse" and so on, which changes those three places in the very same way, does that.
- Seen: the panel has b → -h ×3 and no b → h. "borne" is first, and the copy ends "He went borne."
- Likewise, correcting "saw-⏎rnill" to "saw-mill" lists ∅ → - beside rn → m, though the scanner
  dropped no hyphen.

**2. If the first half lost its last letter, the copy gets two hyphens, and the wrong break.**
- Input: "the nort-⏎east side". With `e`, correct it to "north-east", and save.
- Right: "the north-⏎east side". The typed hyphen is the one that's there, and NOTES.md has it that
  the hyphen and line break stay between the same letters.
- Seen: "the nort-⏎h-east side". Likewise "hal-⏎mile", corrected to "half-mile", is saved as
  "hal-⏎f-mile". Typing "northeast" gives "nort-⏎heast", and I found no way to get the right copy.

### For the owner to decide
These may be deliberate, but could hurt a reader.
1. **A keep silences a suspect, with no notice** (open in NOTES.md). In "It would be late. Then be
   said so.", `k` on the right "be" leaves 0 doubtful. An older keep does it too: keep "arid" in one
   chapter, list it as a suspect later, and "He came arid went arid came." opens with 0 doubtful
   under that notebook.
2. **A suspect matches part of a number or a word.** With the suspect "1", "Then 1 paid 1,000
   dollars." has 2 doubtful, and Enter and `a` save "Then I paid I,000 dollars." With "be", the same
   keys change a "behest" that has a soft hyphen after "be" to "hehest".
3. **A suspect in pieces is missed** (open in NOTES.md). With each word both listed and a suspect,
   "Mc-⏎Kay" and a "modem" with a soft hyphen open with 0 doubtful.
4. **Some entries make suspects of other words.** Listing "it's" flags every "it". Listing "to-day"
   flags every "to" and "day".
5. **A "|" that's alone, or at either end of a word, can't be fixed.** "Then | went home." has 0
   doubtful even with "|" as a suspect, and the cursor only goes to words. Accepting "like" in
   "they |ike it" saves "they |like it".
6. **Opening a renamed chapter empties its part of the notebook, with no notice.** Decide some words
   in t.txt with a notebook, rename it one.txt but not its progress, open it and quit. Another
   chapter then says "0 other texts, 0 keeps, 0 fixes". The old progress file still has them.
7. **A blank line or a form feed after a hyphen parts a word.** After keeping "Thackray", "Thack" is
   still flagged in "Thack-⏎⏎ray", as a double-spaced scan or a page's end would have it.
8. **A wrong letter in the progress isn't noticed,** though NOTES.md says that damaged progress is
   refused. With its "mill" changed to "milk", the job resumes with "milk" as the reader's fix.
9. **An `--out` that's a folder is only refused at the first save,** as "a pipe, a socket or a
   device". The decisions are by then in a progress file that another `--out` won't find.
10. **The copy of a private scan isn't private.** A scan of mode 600 got a copy of mode 644.

## 2027-01-07, at 4e980c9
This review looked where the one above didn't. The code hasn't changed since, so that one's findings
still stand. Everything below was seen in the built program, on a terminal.

Tried:
- Misread years and numbers, fixes that add punctuation or a space, "II" for "ll", and word lists
  that have a name in several capitals.
- Taking back an early keep or `a`, and reopening a job whose copy was deleted.
- The editing keys, Ctrl-Z and `fg`, closing the terminal, a screen of 30 by 8, and running with
  input or output redirected, into the scan or into the program itself. No text or progress was lost.
- Late in a long job: 300,000 words, with up to 8,000 fixes and lists of up to 370,000 words.

### Bugs
**1. A misread year is offered only a wrong year, against what the reader has taught.**
- Input: "In 1S61, 1S62 and 1S63 he was here. He was born in 1S47." With `e`, correct the first
  three to "1861", "1862" and "1863". Then press Enter on "1S47", and save.
- Right: "1847" is first. The panel has s → 8 ×3 and no s → 5, and after a few fixes "similar repairs
  rise to the top elsewhere" (SPEC.md, and rule 3). Years needn't be in any vocabulary: "1547" isn't.
- Seen: the only suggestion is "1547", and the copy ends "born in 1547." A wrong date looks right,
  and is never flagged again. "1847" is only offered if the text has it somewhere else.
- With a decade, not even that puts it first. After the same three fixes, "1S70s" in "the 1S70s, as
  the 1870s began" is offered "1570s" before "1870s". README.md allows a decade to come first, but
  this is the wrong one.

**2. A fix that ends in punctuation or a possessive gets a possessive stuck on after it.**
- Input: "Mr. Harrnon came to Harrnon's mill." With `e`, correct the first to "Harmon,", as for a
  comma that the scanner dropped. Then press Enter on "Harrnon's", and save.
- Right: "Harmon's mill". The reader never chose "Harmon,'s", and it's no word.
- Seen: "Harmon,'s" is first, marked "chosen ×1", and the copy ends "came to Harmon,'s mill."
- Likewise, in "Mr. Harrnon mill was Harrnon's own.", correcting the first to "Harmon's" and pressing
  Enter saves "Harmon's's own".

**3. A listed name gets the wrong capitals if it's listed in other capitals too.** In each case the
right spelling isn't offered at all. Use the list with `--words`, and press Enter.
- With the list "Macdonald⏎MacDonald", "Mr. MacDonalcl came." becomes "Mr. Macdonald came." With
  "MacDonald⏎Macdonald", "Macdonalcl" becomes "MacDonald". Right: "MacDonald" and "Macdonald", each
  of which is listed and has the scanned word's capitals (README.md, Capitals).
- With "BALDWIN⏎Baldwin", as a sorted list has them, "Mr. 8aldwin came." becomes "Mr. baldwin came."
  With those two lines swapped it's "Baldwin", which is right: README.md gives the capital to "a word
  that's listed with a first capital".
- With "Smith⏎Brown", "Mr. 5mith and Mr. 8rown came." becomes "Mr. smith and Mr. brown came.", against
  the same rule. Those are common words too, so the owner may want this, but README.md doesn't say so.

### For the owner to decide
These may be deliberate, but could hurt a reader.
1. **"II" for "ll" puts a short word in capitals.** In "WeII, the MiII is old.", the first word is
   offered "WELL". Even after typing "Well" for it, Enter gives "the MILL". "AII" and "I'II" give
   "ALL" and "I'LL". That follows NOTES.md's rule, but it's a very common misreading.
2. **An early wrong keep or `a` can only be taken back by undoing all that came after,** and there's
   no redo. Keep "tbe" by mistake, and fixing one later neither flags the others nor lets `a` fix
   them. Likewise, after "Harrnon" is made "Harman" everywhere, correcting one place to "Harmon" says
   "There's no fix to repeat.", and leaves the rest as "Harman" with no flag.
3. **A misreading that's left inside a fix is trusted everywhere, with no notice.** In "In tbeold
   days tbe mill stood by tbe river.", just adding the space takes 3 doubtful to 0.
4. **Moving gets slow late in a job with a large list.** With a list of 200,000 made-up words like
   English ones, 50 presses of Right took 0.7 s at the start, 9 s after 1,000 fixes and 24 s after
   3,000. With 370,000, one key took up to 3 s. About 40% of the misreadings were random letters.
5. **"1s" for "is" passes for a number,** even once it's been fixed. In "It 1s old and 1s new.",
   fixing the first leaves 0 doubtful, and `a` does nothing.
6. **A space at a word's line break leaves the hyphen in.** In "the percent and six per-⏎cent and",
   typing "per cent" and pressing `a` saves "per-⏎ cent", which still reads as one word.
7. **A run that can't start can still empty a text's part of the notebook.** Open a text that has
   decisions with another `--out`, and its output redirected. It exits with "can't use the terminal",
   and the notebook has lost that text's keeps and fixes. The first job's progress still has them.
8. **A copy that has gone isn't noticed.** Save, quit, delete the copy and reopen. There's no "not
   saved", and `q` leaves without asking, so there's no copy.
