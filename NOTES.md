# Notes

## Open questions
- Should a confusion of one digit for another, such as 3 → 8, change the digits of a number that the
  text lacks? For now it doesn't, since one such fix would put a wrong date first for every "l837".
- Should rule 13 cover pieces that aren't joined across lines? For now it doesn't. The highlighted
  word is just "Angl" in "Angl-" and "Saxon", so typing "Anglo-" adds a hyphen before the line's.

## Rules that must always hold
1. Nothing in my text changes unless I say so, and the file that I scanned is never written to.
2. The saved copy keeps every other character, space and line break as it was.
3. Suggestions follow the corrections that I really made, including those where two letters stand
   for one.
4. Undoing a fix also undoes what it taught, including what it taught about numbers.
5. A word that I have approved is no longer flagged, anywhere in the text.
6. If I stop, I can carry on later with everything that I had decided.
7. Accepting a suggestion never brings in capitals just because that word stood in a heading or
   opened a sentence somewhere else. There are two exceptions, which the text can't tell from names:
   "lnkwell" gives "Inkwell" if the word is only known with that capital, and "ne'ev" gives "Ne'Er"
   if only a heading has it.
8. In a notebook, each decision that stands counts exactly once, however often I reopen its text,
   and an undone one doesn't count anywhere.
9. Working on one text never loses or changes what the notebook has from the others, even if I'm cut
   off in the middle of a write.
10. A notebook never changes a word: a copy has only the fixes that I made in that text.
11. Listing a suspect never changes whether another word is flagged.
12. Listing a suspect never changes the suggestions for any word. A suspect is still offered wherever
    it was before.
13. A hyphen that ends a line is never doubled by the one that I type for it, and never shows in a
    confusion.
14. The order of the words in my lists, or of the lists, never changes a suggestion.

## Other rules
Suspects
- A suspect is a likely error wherever it was scanned and isn't fixed, whatever the rules under
  Suspicion say. The exceptions are a kept word, and a piece of a kept or listed word (see Hyphens).
- Pieces, such as "Mc-" and "Kay" on two lines or those between soft hyphens, are matched one at a
  time, so the suspect "McKay" isn't found there.
- A keep outweighs the list, so keeping one right "be" clears every "be".
- Keeping a suspect in any capitals, here or in another of the notebook's texts, leaves it flagged
  only where it would be without the list, as "horne" is after "Horne". There it's still said to be
  on the list.
- A suspect's capitals are matched as a kept word's are, so "Weiß" covers "WEISS" and "Weiss".
- Being a suspect doesn't make a word known, so it isn't offered for that.
- The rules for a word list's file go for a list of suspects too, so it can't be the notebook.

Suspicion
- Numbers, initials and Roman numerals in capitals are only flagged as suspects. That takes in
  "4TH", "1860S" and "MDCCCCIIII", but not "1S" or "VVILL".
- A word in no list is flagged as rare until the text has it three times.
- However often it appears, a word in no list is a likely error if it has a digit or a speck in it,
  if it has been fixed elsewhere, or if one confusion would make it a word that's listed or at least
  twice as frequent. That confusion is a built-in look-alike, or one that has been fixed twice.
- A word that's neither listed nor kept is also a likely error if a confusion that has been fixed
  three times, even an extra or a missing letter, would make it another word of the scanned text,
  however rare. That other word keeps any flag that it had, and gets none for this alone.
- A fix of nothing but a possessive, as from "Pruitt's" to "Pruitts", puts no other place in doubt.
  But one of its capital, as from "PRUITT's" to "PRUITT'S", counts as a fix of capitals, and flags
  just the other "PRUITT's".
- A capital inside a word is a likely error, even in a listed word, unless that very spelling was
  listed or typed, or it's the usual one outside headings of a word that the text has three times.
- A word that a fix put into the text counts as listed.
- But if a fix gave a word other capitals, other places with exactly the same spelling as it replaced
  are flagged as fixed elsewhere. That doesn't apply if the word is kept or in a list, in any
  capitals, or if another fix put in that spelling, or to a number, an initial or a numeral.
- Keeping or listing a word covers its other capitals and its possessive. But the name "Horne"
  doesn't excuse "horne" from looking like "home".
- To a kept word, "ß" is the same as "ss", and "ﬁ" as "fi", so keeping "Weiß" covers "WEISS" and
  "Weiss". A word list needs each of them.

Suggestions and learning
- What the reader chose for the same word before comes first, whatever its capitals were there. The
  rest are ranked by how believable the misreading is, and then by how common the word is. Ties go
  by the alphabet, whatever the capitals.
- But a decade comes next after those choices, as "1860s" does for "l860s", with its "s" or "S" as
  scanned. The four characters before that have to read as a year from 1000 to 2990 that ends in 0,
  and at least one has to be a digit already. One that the reader's confusions give comes before one
  that only the look-alikes give.
- The numbers that the reader's confusions give are offered together, just ahead of where the best
  number would rank, so a likelier word still comes first, as "loss" does for "1oss". So is a decade
  whose "s" was misread too. Between digits that were chosen equally often, the commoner number wins.
  If five likelier words would leave them all out, the best one takes the fifth place.
- A confusion that only adds something, or changes a digit to another, makes nothing a number. So
  after 3 → 8, "1S37" still gives "1537", and "1347" only gives "1847" if that's known.
- Each fixed word teaches once, so repeating a fix with `a` counts every place. One undo takes all
  of those back.
- Fixing a word again replaces what its first fix taught. Typing it back as it was scanned unfixes it.
- A removal, or a change to a different word altogether, teaches no confusion, whichever word is
  longer. But a word so short that the change could be one confusion, as from "the" to "a", teaches
  that.
- A confusion of two or more letters that has been fixed three times is offered even where its result
  is in no vocabulary.
- A word that's a likely error itself isn't offered. But if it only looks like a misreading of the
  highlighted word, which is in no list, three fixes that go the other way outweigh that. A word
  that's only flagged as a suspect, or because three fixes would make it another, is still offered.
- A word of over 48 characters teaches no confusion, isn't taken for a misreading, and is only
  offered its own earlier fixes.
- Suggestions that don't fit in one row take two, and then the confusions below them aren't shown.
- Enter only changes a flagged word. A digit changes any word.
- A hand correction may be several words, or empty, but can't hold a tab or a line break.

Capitals
- A scanned word is in capitals if it has at least two, and over twice as many as small letters, as
  in "TlME". So is one with only capitals after a first digit or "l", as in "0F", unless they're all
  "I". Any other mixture, such as "tHe", goes by its first letter.
- An "I" that a suggestion replaces with "l" counts as a digit there, so "IO" gives "LO". A capital
  in the possessive then counts too, so "AII'S" gives "ALL'S". Any other "I" is a capital, so "AII"
  is also offered "AN".
- In a suggestion of several words, a later one gets a capital only if the scanned word has that
  capital inside it, as in "ofLondon".
- "McKAY" is taken for a heading's spelling, unless it's listed so. A name that's only known from
  headings has no inner capitals, so it's offered as "Mckay".
- A listed spelling has the scanned word's capitals if they agree wherever the scan shows a case. A
  misread small letter or a digit shows none, so "rnacDonald" has those of "MacDonald". Of spellings
  with equally many capitals, the one whose capital comes earlier is first.
- A name's other listed spellings are offered just behind the first, unless that's in capitals.
- If the reader chose a spelling with inner capitals for the same word elsewhere, only a listed one
  that has the scanned capitals, where that one hasn't, takes its place.
- A capital after an apostrophe isn't a word's own if it's listed in lower case, as "o'clock" is.
- "Exactly the same spelling" leaves the possessive aside, so capitals that were typed for
  "harrnon's" are offered for "harrnon" too.
- A suggestion has the scanned word's kind of apostrophe, straight or curly, unless it was typed
  for exactly the same spelling.
- A suggestion has the scanned word's possessive, as it was scanned. A fix that changed the
  possessive, as from "it's" to "its", is only offered for exactly the same spelling, as it was typed.
  So is one that put punctuation before the possessive, as from "Jq's" to "Jr.'s".
- No suggestion adds a possessive to something that ends in punctuation or a space, or already has
  one. It first loses those, and any punctuation at its start, so "Harmon,", "(Harmon)" and
  "Harmon's" all give "Harmon's", and count as one choice. One with no word in it gets no possessive.

Hyphens
- A word that's hyphenated across two lines is judged and fixed as one, and its hyphen and line break
  stay between the same letters. If neither half would be flagged alone, as in "well-known" or
  "19th-century", it's only flagged if the whole looks like a misreading or has been fixed elsewhere.
- A letter that only got other capitals counts as left as scanned. Where a doubled letter makes it
  unclear which one was left, the typed hyphen is the line's, so "wel-" and "lit" become "well-" and
  "lit". Of several typed hyphens that could be the line's, it's the nearest.
- Whatever may end a line as a hyphen may be typed as one: "-", "‐", "¬" or a soft hyphen. The copy
  keeps the one that was scanned.
- Numbers aren't joined across lines, and nor is a second half that starts with a capital, unless the
  first is in capitals too.
- Pieces that are parted only by a hyphen at a line's end, or by soft hyphens within a line, aren't
  flagged if together, as scanned, they spell a kept or listed word that wouldn't be flagged. That
  word may be half of a compound whose hyphen ends a line, if it's on no more than two lines itself.

Files
- The text is read as UTF-8. Other bytes are kept, and end a word. Corrections are written as UTF-8.
- A word list is read in the same way, but a hyphen at the end of a line joins nothing.
- A text or a word list that begins with a UTF-16 byte order mark is refused. But such a text still
  opens if it has a saved job to resume (rule 6).
- A text with no words is refused.
- The copy of a file that doesn't end in .txt is named by adding .corrected.txt.
- Saving asks first if the copy's file holds anything that this job didn't save.
- The copy and the progress have to be ordinary files, and not pipes or devices.
- Progress that's damaged, or is for a text that has since changed, is refused and left alone.
- A run is refused at the start if its copy, its .lock or its .progress file would be the scanned
  file, even by a link, and each save checks again. Any progress beside such a copy is left alone,
  and resumes once it's renamed to go with another --out.
- Only one run can work on a copy at a time. It holds a .lock file beside the copy.
- The sample keeps no progress. Its copy is sample.corrected.txt, in the working folder.
- The exit code is 1 if the program can't start, or at the end can't save the progress or catch the
  notebook up. Otherwise it's 130 after Ctrl-C.

Notebook
- In the rules above, a keep or a fix in another of the notebook's texts counts as one made here.
  But what was chosen for a word here comes before what was only chosen there.
- Between two choices that were made equally often here, their places in the other texts decide.
  "chosen ×3" below a suggestion counts the places in all the texts.
- Capitals that were typed for exactly the same spelling in another text also go to the same fix
  that was made here in other capitals.
- The opening message has a row of its own until the first key, so it doesn't hide "Resumed after".
  It counts every keep, even of a word that was kept before. A text whose only fixes were typed back
  as they were scanned isn't counted.
- Jobs on the same scanned contents, as with two --out, are one text. The last one opened counts.
- A run holds a .lock file beside the notebook, or beside the file that a symbolic link leads to.
  It's refused if it can't make one.
- A notebook that can be read and locked but not written gets the warning, even at the start.
- A notebook that has been edited by hand counts as damaged. One that's damaged or replaced by
  another kind of file during a run is left alone, with the warning. One that's deleted is written
  again whole.
- A write replaces the notebook's file, so a hard link to it is then a separate notebook. One that's
  made after a run's first write isn't seen to be in use.
