# Reviews

## 2027-01-09, at 4b519fc: no bug found

### What I tried, on the built program
- 22,200 pairs on 120 random maps, against a model of my own in exact fractions. Every line and
  verdict matched, as did `compare`'s totals and corrections and the bytes of `check --corrected`.
  On a sample of them, `--first-only` printed `pair`'s first view, and its figure had the same words.
- Odd squares, options, maps and lists: huge numbers, all walls, CR LF, byte-order marks, bad UTF-8,
  markup and control characters in names, a map named twice, and a list that names itself as a map.
- Files cut short, reached through links and `..`, or piped in. Drawing to links, pipes and a map,
  six drawings to one file at once, and a full or closed standard output.
- Replacing the old function as README.md says, with one that prints and raises an exception.
- README.md's sizes, which hold. 200,000 examples took 5.4 s and 220 MB, and a 70 by 70 map 113 s.
- Measuring figures' text in DejaVu Sans. I didn't see one rendered.

### For the owner to decide
These are all documented, so I don't count them as bugs.
1. **`--draw` replaces any file that begins with `<`, with no warning.** With a hand-written
   book.html, `check book.txt --draw book.html` destroyed it. So it would a retouched figure. Another
   list whose first name began with `<b>` was lost too. Should it replace only its own drawings?
2. **`check book.txt --corrected > book.txt` loses the list.** The shell empties it, and the program
   then says that it has no examples. Should there be a safe way to correct a list in place?
3. **`--first-only` still tells of the view back, if the pair is one-way.** For C4 and G5 on the
   courtyard, the text and the figure say "G5 sees C4, but isn't seen back", under "the old ruling
   stands". The authors would have to cut that line by hand. This is NOTES.md's open question.
4. **No report or figure says that the old rule is a stand-in.** Someone who's handed the
   courtyard's 170 corrections would take them for faults of the authors' own function. And if just
   `can_see` is replaced, the reasons are still the stand-in's: I got "sees, stepping on E4".
5. **A tall figure isn't shrunk to fit a sheet.** A1 and T20 on a 20 by 20 map give one that's more
   than twice as tall as it's wide.

### Too unlikely to count
- A bare CR doesn't end a list's line. So in a list with mixed line ends, a comment that ends in one
  hides the example after it, and `check` can exit with 0 though that example is wrong.
- A two-panel figure isn't widened for its captions. At WV201 and WW202, over 600 columns out,
  "old rule: sees, slipping between…" ran 3 pixels past its edge.
