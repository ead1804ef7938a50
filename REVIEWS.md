# Reviews

## 2027-01-09, at 4b519fc: no bug found

### What I tried, on the built program
- 22,200 pairs on 120 random maps, against a model of my own in exact fractions. Every line and
  verdict matched, as did `compare`'s totals and corrections and the bytes of `check --corrected`.
  On a sample of them, `--first-only` printed `pair`'s first view, and its figure had the same words.
- Odd squares, options, maps and lists: huge numbers, all walls, CR LF, byte-order marks, bad UTF-8,
  markup and control characters in names, a map named twice, and a list that names itself as a map.
- Files cut short, reached through links and `..`, or piped in. Drawing to links, pipes and a map,
  six drawings to one file at once, and a full or closed standard output.
- Replacing the old function as README.md says, with one that prints and raises an exception.
- README.md's sizes, which hold. 200,000 examples took 5.4 s and 220 MB, and a 70 by 70 map 113 s.
- Measuring figures' text in DejaVu Sans. I didn't see one rendered.

### For the owner to decide
These are all documented, so I don't count them as bugs.
1. **`--draw` replaces any file that begins with `<`, with no warning.** With a hand-written
   book.html, `check book.txt --draw book.html` destroyed it. So it would a retouched figure. Another
   list whose first name began with `<b>` was lost too. Should it replace only its own drawings?
2. **`check book.txt --corrected > book.txt` loses the list.** The shell empties it, and the program
   then says that it has no examples. Should there be a safe way to correct a list in place?
3. **`--first-only` still tells of the view back, if the pair is one-way.** For C4 and G5 on the
   courtyard, the text and the figure say "G5 sees C4, but isn't seen back", under "the old ruling
   stands". The authors would have to cut that line by hand. This is NOTES.md's open question.
4. **No report or figure says that the old rule is a stand-in.** Someone who's handed the
   courtyard's 170 corrections would take them for faults of the authors' own function. And if just
   `can_see` is replaced, the reasons are still the stand-in's: I got "sees, stepping on E4".
5. **A tall figure isn't shrunk to fit a sheet.** A1 and T20 on a 20 by 20 map give one that's more
   than twice as tall as it's wide.

### Too unlikely to count
- A bare CR doesn't end a list's line. So in a list with mixed line ends, a comment that ends in one
  hides the example after it, and `check` can exit with 0 though that example is wrong.
- A two-panel figure isn't widened for its captions. At WV201 and WW202, over 600 columns out,
  "old rule: sees, slipping between…" ran 3 pixels past its edge.

## 2027-01-09, at 061c63f: no bug found
This review looked where the one above didn't. That one's questions for the owner are still open.

### What I tried, on the built program
- 4,500 examples on 30 maps, up to 710 columns or 110 rows, in all eight turns and mirror images.
  `check --corrected` gave the same rulings each way.
- The 20,914 crosses in their 3,647 figures. Each is on its line, and at the edge of the wall or the
  gap that its caption names. I saw no figure rendered either, for lack of a browser.
- Lists on large maps: 200,000 examples on a 200 by 200 map took 6 s, and 2,000 on a 1,000 by 1,000
  one took 1 s. Also 3,000 maps at once, and 200,000 bad lines, all named even through a slow pipe.
- Ctrl-C, SIGTERM, SIGKILL and killing the Python process, while comparing and while drawing. The
  earlier drawing was always kept. A hidden part of the new one can be left, until the next drawing
  of that name. Pausing the program, or replacing its map as it ran, changed no total.
- Running it through a link, with no environment, with closed streams and without main.foreign.
  File names that aren't UTF-8 or look like options, and drawing to a folder or a dangling link.
- Other old functions, in a scratch copy. One that returns 1 or None, calls `sys.exit(0)` or steps
  off the map's left side ends in 101. One that yields its steps, or prints on import, works.

### For the owner to decide
Neither goes against the spec or the notes, so I don't count them as bugs.
1. **A mistyped folder in `--draw` is only found after all the work, and the report is lost too.**
   On a 70 by 70 map, `compare map.txt --draw nodir/x.html` ran for 110 s, printed no report, and
   exited with 1 and "no such file or folder". A bad map is refused at once. Should this be too?
2. **A wide figure's text shrinks with it on the page.** A2 and AN2 on a map of 40 columns give a
   figure 1,656 pixels wide. By my arithmetic, its captions are under 4 points at a printed width
   of 17 cm. On a 20 by 20 map, the widest figures' are about 6 points.

### Too unlikely to count
- `--draw`'s file is only looked at before the work starts. I saved a map under that name while
  `compare` was running, and the drawing replaced it, though NOTES.md's rule 6 says never.
- `check book.txt --corrected --draw out > out` leaves only the page in `out`, with no warning.
- If a replacement `can_see` changes `rows`, later pairs are asked about on the changed map, with no
  warning. One that left a wall on each target gave 493 corrections for the courtyard, and not 170.
