# Notes

## Open questions
None so far.

## Rules that must always hold
1. Nothing in my text changes unless I say so, and the file that I scanned is never written to.
2. The saved copy keeps every other character, space and line break as it was.
3. Suggestions follow the corrections that I really made, including those where two letters stand
   for one.
4. Undoing a fix also undoes what it taught.
5. A word that I have approved is no longer flagged, anywhere in the text.
6. If I stop, I can carry on later with everything that I had decided.
