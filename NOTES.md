# Notes

## Rules that must always hold
1. Nothing in my text changes unless I say so in that text, whatever a notebook brings. The file that
   I scanned is never written to.
2. The saved copy keeps every other character, space and line break as it was.
3. Suggestions follow the corrections that I really made, including those where two letters stand
   for one.
4. Undoing a fix also undoes what it taught, here and in the notebook.
5. A word that I have kept is no longer flagged, anywhere in the text. But keeping the name "Horne"
   doesn't excuse "horne", and a blank line after a hyphen makes two other words of it.
6. If I stop, I can carry on later with everything that I had decided, unless I was warned that my
   progress isn't being saved, or the text is the sample.
7. Accepting a suggestion never brings in capitals just because that word stood in a heading or
   opened a sentence somewhere else. The two exceptions, which the text can't tell from names, are
   "lnkwell" and "ne'ev" in README.md's limits.
8. In a notebook, each decision of the job that I last opened on a text counts exactly once, however
   often I reopen it.
9. Working on one text never loses or changes what the notebook has from the others, even if I'm cut
   off in the middle of a write.
10. Listing a suspect never changes whether another word is flagged, or the suggestions for any word.
11. In a word that's joined across lines, the hyphen that ends the line is never doubled by the one
    that I type for it, and never shows in a confusion, unless an earlier version's notebook brings
    that.
12. The order of the words in my lists, or of the lists, never changes a suggestion.

## Other rules
Flags
- Numbers, initials and Roman numerals in capitals are only flagged as suspects. That takes in
  "4TH", "1860S" and "MDCCCCIIII", but not "1S" or "VVILL".
- A word in no list is flagged as rare until the text has it three times.
- However often it appears, a word in no list is a likely error if it has a digit or a speck in it,
  if it has been fixed elsewhere, or if one confusion would make it a word that's listed or at least
  twice as frequent. That confusion is a built-in look-alike, or one that has been fixed twice and is
  neither an extra nor a missing letter.
- After three fixes, any confusion will do, and so will any other word of the scanned text, however
  rare. That other word keeps any flag that it had, and gets none for this alone.
- A fix of nothing but a possessive, as from "Pruitt's" to "Pruitts", puts no other place in doubt.
- A fix of nothing but capitals flags the other places with exactly the spelling that it replaced, as
  fixed elsewhere. So one from "PRUITT's" to "PRUITT'S" flags just the other "PRUITT's". That doesn't
  apply if the word is kept or in a list, in any capitals, or if another fix put in that spelling.
- A capital inside a word is a likely error, even in a listed word, unless it follows an apostrophe,
  the word was kept, that very spelling was listed or typed, or it's the usual one outside headings
  of a word that the text has three times.
- Otherwise, listing a word covers its possessive and its other capitals, as keeping it does. A word
  that a fix put into the text counts as listed.
- To a kept word or a suspect, "ß" is the same as "ss", and "ﬁ" as "fi". A word list needs each of
  them.
- Keeping a suspect in any capitals leaves it flagged only where it would be without the list, as
  "horne" is after "Horne". There it's still said to be on the list.

Suggestions
- What the reader chose for the same word before comes first, whatever its capitals were there. The
  rest are ranked by how believable the misreading is, and then by how common the word is. Ties go
  by the alphabet, whatever the capitals.
- A word that's a likely error itself isn't offered, unless it's only flagged as a suspect, or
  because three fixes would make it another. If it only looks like a misreading of the highlighted
  word, which is in no list, three fixes that go the other way outweigh that.
- For a word in no list, a confusion of two or more letters that has been fixed three times is
  offered even where its result is in no vocabulary.
- A word of over 48 characters teaches no confusion, isn't taken for a misreading, and is only
  offered its own earlier fixes.
- Suggestions that don't fit in one row take two, and then the confusions below them aren't shown.

Numbers
- A word that's at least half digits is offered the number that the usual look-alikes make of it,
  before any fix. So "lO01" gives "1001", but "lOO1" needs a confusion that has been fixed.
- A decade comes next after the reader's choices, as "1860s" does for "l860s", with its "s" or "S" as
  scanned. The four characters before that have to read as a year from 1000 to 2990 that ends in 0,
  and at least one has to be a digit already. One that the reader's confusions give comes before one
  that only the look-alikes give.
- The numbers that the reader's confusions give are offered together, just ahead of where the best
  number would rank, so a likelier word still comes first, as "loss" does for "1oss". So is a decade
  whose "s" was misread too. Between digits that were chosen equally often, the commoner number wins.
  If five likelier words would leave them all out, the best one takes the fifth place, unless the
  reader chose what's there.
- A confusion that only adds something, or changes a digit to another, makes nothing a number. So
  after 3 → 8, "1S37" still gives "1537", and "1347" only gives "1847" if that's known.

Fixes
- Enter only changes a flagged word. A digit changes any word.
- A hand correction may be several words, or empty, but can't hold a tab or a line break.
- Each fixed word teaches once, so repeating a fix with `a` counts every place. One undo takes all
  of those back. Fixing a word again replaces what its first fix taught.
- A removal, or a change to a different word altogether, teaches no confusion, whichever word is
  longer. But a word so short that the change could be one confusion, as from "the" to "a", teaches
  that.

Capitals
- A scanned word is in capitals if it has at least two, and over twice as many as small letters, as
  in "TlME". So is one with only capitals after a first digit or "l", as in "0F", unless they're all
  "I". Any other mixture, such as "tHe", goes by its first letter.
- An "I" that a suggestion replaces with "l" counts as a digit there, so "IO" gives "LO". A capital
  in the possessive then counts too, so "AII'S" gives "ALL'S". Any other "I" counts as a capital, so
  "AII" is also offered "AN", though a first one gives none to a word that starts with "l".
- In a suggestion of several words, a later one gets a capital only if the scanned word has that
  capital inside it, as in "ofLondon".
- "McKAY" is taken for a heading's spelling, unless it's listed so. A name that's only known from
  headings has no inner capitals, so it's offered as "Mckay".
- A listed spelling has the scanned word's capitals if they agree wherever the scan shows a case. A
  misread small letter or a digit shows none, so "rnacDonald" has those of "MacDonald". Of spellings
  with equally many capitals, the one whose capital comes earlier is first.
- A name's other listed spellings are offered just behind the first, unless that's in capitals.
- If the reader chose a spelling with inner capitals for the same word elsewhere, only a listed one
  that has the scanned capitals, where that one hasn't, takes its place.
- A capital after an apostrophe isn't a word's own if it's listed in lower case, as "o'clock" is.

Possessives and apostrophes
- "Exactly the same spelling" leaves the possessive aside, so capitals that were typed for
  "harrnon's" are offered for "harrnon" too.
- A suggestion has the scanned word's kind of apostrophe, straight or curly, unless it was typed
  for exactly the same spelling.
- A suggestion has the scanned word's possessive, as it was scanned. A fix that changed the
  possessive, as from "it's" to "its", or put punctuation before it, as from "Jq's" to "Jr.'s", is
  only offered where the word and its possessive were both scanned just so, and as it was typed.
- No suggestion adds a possessive to something that ends in punctuation or a space, or already has
  one. It first loses those, and any punctuation at its start, so "Harmon,", "(Harmon)" and
  "Harmon's" all give "Harmon's", and count as one choice. One with no word in it gets no possessive.

Hyphens
- Numbers aren't joined across lines, and nor is a second half that starts with a capital, if the
  first has a small letter.
- If neither half of a joined word would be flagged alone, as in "well-known" or "19th-century", it's
  only flagged if the whole is a suspect, looks like a misreading or has been fixed elsewhere.
- A fix leaves the hyphen and the line break between the same letters, unless it changes most of the
  word's capitals.
- To a typed hyphen, a letter that only got other capitals counts as left as scanned. Where a doubled
  letter makes it unclear which one was left, the typed hyphen is the line's, so "wel-" and "lit"
  become "well-" and "lit". Of several typed hyphens that could be the line's, it's the nearest.
- Whatever may end a line as a hyphen may be typed as one: "-", "‐", "¬" or a soft hyphen. The copy
  keeps the one that was scanned.
- Pieces only lose their flags if the kept or listed word that they spell, as scanned, wouldn't be
  flagged itself. That word may be half of a compound whose hyphen ends a line, if it's on no more
  than two lines itself.

Files
- The text is read as UTF-8. Other bytes are kept, and end a word. Corrections are written as UTF-8.
  A list is read in the same way, but a hyphen at the end of a line joins nothing.
- A text with no words is refused. One in UTF-16 still opens if it has a saved job to resume (rule 6).
- The copy of a file that doesn't end in .txt is named by adding .corrected.txt. The sample's is
  sample.corrected.txt, in the working folder.
- Saving asks first if it would replace something that this job didn't save.
- The copy and the progress have to be ordinary files, and not pipes or devices.
- Progress is refused and left alone if it's for a text that has since changed, doesn't read as
  progress, or names a word that isn't in that place. Other damage, such as a wrong letter in a fix,
  isn't noticed.
- A run is refused at the start if its copy, its .lock or its .progress file would be the scanned
  file, even by a link. Any progress beside such a copy is left alone, and resumes once it's renamed
  to go with another --out.
- Only one run can work on a copy at a time, except the sample's. It holds a .lock file beside the
  copy.
- The exit code is 2 for a command line that can't be understood. It's 1 if the program can't start
  for another reason, or at the end can't save the progress. Otherwise it's 130 after Ctrl-C.

Notebook
- Between two choices that were made equally often here, their places in the other texts decide.
  "chosen ×3" below a suggestion counts the places in all the texts.
- Capitals that were typed for exactly the same spelling in another text also go to the same fix
  that was made here in other capitals.
- The opening message has a row of its own until the first key, so it doesn't hide "Resumed after".
  It counts every keep, even of a word that was kept before. A text whose only fixes were typed back
  as they were scanned isn't counted.
- A run holds a .lock file beside the notebook, or beside the file that a symbolic link leads to.
  It's refused if it can't make one.
- A notebook that can be read and locked but not written gets the warning, even at the start.
- A notebook that has been edited by hand counts as damaged. One that's damaged or replaced by
  another kind of file during a run is left alone, with the warning. One that's deleted is written
  again whole.
- A write replaces the notebook's file, so a hard link to it is then a separate notebook. One that's
  made after a run's first write isn't seen to be in use.
