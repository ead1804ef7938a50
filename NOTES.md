# Notes

## Rules that must always hold
1. Rotating or mirroring a map never changes a new ruling.
2. No sight line passes between two walls that touch at a corner, or through a wall. Nothing else
   blocks one.
3. Each ruling lists its four lines as clear or blocked, and follows from them: visible if all are
   clear, hidden if none is, and otherwise partly hidden.
4. Whenever one piece sees another that can't see it back, under either rule, that's called one-way.
5. `compare` skips no pair of squares: every wrong old ruling is reported, and no right one is
   called wrong.
6. A drawing replaces only an empty file or an earlier drawing, within README.md's limits. So it
   replaces no map or list, whether or not that's being read.
7. Every example in a list is judged once, on its own map, and is called right just when its printed
   ruling is true.
8. The corrected list, checked in the original's place, needs no correcting, and no right example in
   it has changed.
9. `check` and `pair` never disagree on a ruling, its lines or a one-way sighting.
10. The first piece's view, printed or drawn, is the same with `pair --first-only` as without it.
11. A figure says what the text says.
12. No old ruling depends on what the old function did to a map earlier.
13. No comment hides an example behind a carriage return.

## Other rules
- Only walls block sight. Pieces don't, and no piece stands on a wall.
- Only the four corner lines count, so a target is hidden even if the middle of its side shows
  through a slit.
- A line that grazes the corner of a single wall gets past it, even if it grazes one on each side.
  So with walls on just B1 and B3, C3 is partly hidden from A1.
- A corner that's wedged between two diagonal walls is in sight from the target's own side of those
  walls, and isn't from the far side.
- A partly hidden piece counts as seen, in an old ruling and in a printed one.
- A piece isn't paired with itself.
- An old one-way sighting that the new rule confirms is listed by `compare`, but isn't drawn or
  counted as a correction.
- If each piece sees some of the other, the sighting isn't one-way, even if one sees more.
- Columns after Z are AA, AB and so on, and a square's name may be in lower case.
- A map may have CR LF line ends, a byte-order mark, spaces after a row and blank lines at its end.
- If any map is bad, nothing is printed or drawn for the others.
- A drawing shows the two pieces' rectangle and one square around it.
- A drawing may go to a pipe or to /dev/stdout, where it comes before the report. If standard output
  or error leads to a file, the drawing is added to that file, whatever it holds. The stream may also
  be named as /dev/fd/N or /proc/self/fd/N, or by a link straight to one of these names.
- A new drawing's folder that can't be written to is reported before the work, as a missing one is.
- A list is UTF-8. Tabs count as spaces in it, a comment may be indented, and any line may begin
  with a byte-order mark, as when two lists have been joined.
- A comment starts at its `//`, so a carriage return in the blank space before that doesn't make it
  a bad line.
- A listed map may be anywhere: its path may be absolute, climb with `..` or go through a link. The
  list's folder is the one in LIST as it was typed, even if LIST is a link.
- Names that differ in case are different. A name is taken by the first line of five fields that
  has it, even a bad one. Two examples may have the same position, and both count in the totals.
- A bad line gets one reason, the first of: its fields, its name, its ruling, its map, its squares.
- A control character in an example's name or map path is shown as U+FFFD in the report and in a
  figure's title. `--corrected` keeps it.
- A figure is made wider if its title needs the room, and with `--first-only` if any of its text
  does.
- With `--first-only`, the title goes by the first view alone. So it can say that the old ruling
  stands above a one-way note, for a pair whose view back needs correcting.
- `check --corrected` exits by the list that it was given, so with 3 if it corrected anything.
  `--draw` makes the same page with `--corrected` or `--summary` as without.
