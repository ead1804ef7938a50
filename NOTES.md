# Notes

## Open questions about the spec
- **Is this the authors' old function?** None was supplied, so legacy/old_sight.py was written from
  the spec's description, as Bresenham's line. If theirs differs, it should replace that file. It
  has to supply both `can_see` and `rough_line`, since the reason given for an old ruling comes from
  the second. If they disagree, the report can say "sees, stepping on C2".
- **Does "partly hidden" agree with an old "sees"?** The old function only says yes or no. Here a
  partly hidden piece counts as seen, so an old "sees" is wrong only if the target is hidden, and
  an old "can't see" is wrong if even one line is clear.
- **Which examples are printed in the rulebook?** The maps don't say, so every pair of open squares
  counts as an example. That's 170 drawings for the courtyard, and over 10,000 for a 20 by 20 map.
- **Must every figure fit on one sheet of paper?** Here a figure only shrinks to the page's width,
  so one whose pieces are a dozen or more rows apart can be taller than a sheet.
- **Does a line that grazes the corner of a single wall get past it?** Here it does, even if it
  grazes one on each side. So with walls on just B1 and B3, C3 is partly hidden from A1, through a
  slit of no width. If grazing blocked a line, it would be hidden.
- **Is a corner that's wedged between two diagonal walls in sight?** Here it is from the target's
  own side of those walls, and isn't from the far side.

## Rules that must always hold
1. Rotating or mirroring a map never changes a new ruling.
2. No sight line passes between two walls that touch at a corner, or through a wall. Nothing else
   blocks one.
3. Each ruling lists its four lines as clear or blocked, and follows from them: visible if all are
   clear, hidden if none is, and otherwise partly hidden.
4. Whenever one piece sees another that can't see it back, under either rule, that's called one-way.
5. No pair of squares is skipped: every wrong old ruling is reported, and no right one is called
   wrong.
6. A drawing never replaces a map, whether or not that map is being read.

## Other rules
- Only walls block sight. Pieces don't, and no piece stands on a wall.
- Only the four corner lines count, so a target is hidden even if the middle of its side shows
  through a slit.
- A piece isn't paired with itself.
- An old one-way sighting that the new rule confirms is listed, but isn't drawn or counted as a
  correction.
- If each piece sees some of the other, the sighting isn't one-way, even if one sees more.
- Columns after Z are AA, AB and so on, and a square's name may be in lower case.
- A map may have CR LF line ends, a byte-order mark, spaces after a row and blank lines at its end.
- If any map is bad, nothing is printed or drawn for the others.
- A drawing shows the two pieces' rectangle and one square around it.
- A drawing only replaces an empty file, or one that begins with `<` as SVG and HTML do. Any other
  file of its name is refused, before the work starts.
- A drawing may go to a pipe or to /dev/stdout, where it comes before the report.
