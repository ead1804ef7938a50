# Notes

## Rules that must always hold
1. Rotating or mirroring a map never changes a new ruling.
2. No sight line passes between two walls that touch at a corner, or through a wall. Nothing else
   blocks one, not even a piece.
3. Each ruling lists its four lines as clear or blocked, and follows from them alone: visible if all
   are clear, hidden if none is, and otherwise partly hidden. So a target is hidden even if the
   middle of its side shows through a slit.
4. A sighting is called one-way, under either rule, just when one piece sees another that can't see
   it back. So it isn't if each sees some of the other, even if one sees more.
5. `compare` skips no pair of squares: every wrong old ruling is reported, and no right one is
   called wrong.
6. A drawing replaces only an empty file or an earlier drawing, within README.md's limits. So it
   replaces no map or list, whether or not that's being read.
7. Every example in a list is judged once, on its own map, and is called right just when its printed
   ruling is true. No comment hides one behind a carriage return.
8. The corrected list, checked in the original's place, needs no correcting, and no right example in
   it has changed.
9. A ruling, its lines and any one-way sighting are the same in `check` as in `pair`. The first
   piece's view, printed or drawn, is the same with `--first-only` as without it. A figure says what
   the text says.
10. No old ruling depends on what the old function did to a map earlier.

## Other rules
### Sight
- No piece stands on a wall, or is paired with itself.
- A line that grazes the corner of a single wall gets past it, even if it grazes one on each side.
  So with walls on just B1 and B3, C3 is partly hidden from A1.
- A corner that's wedged between two diagonal walls is in sight from the target's own side of those
  walls, and isn't from the far side.
- An old one-way sighting that the new rule confirms is listed by `compare`, but isn't drawn or
  counted as a correction.

### Maps
- Columns after Z are AA, AB and so on, and a square's name may be in lower case.
- A map may have CR LF line ends, a byte-order mark, spaces after a row and blank lines at its end.

### Lists
- A list is UTF-8. Tabs count as spaces in it, and any line may begin with a byte-order mark, as
  when two lists have been joined.
- A comment starts at its `//`. It may be indented, even by blank space that has a carriage return.
- A listed map's path may be absolute, climb with `..` or go through a link. The list's folder is
  the one in LIST as it was typed, even if LIST is a link.
- Names that differ in case are different. A name is taken by the first line of five fields that
  has it, even a bad one. Two examples may have the same position, and both count in the totals.
- A bad line gets one reason, the first of: its fields, its name, its ruling, its map, its squares.
- A control character in an example's name or map path is shown as U+FFFD in the report and in a
  figure's title. `--corrected` keeps it.
- `check --corrected` exits by the list that it was given, so with 3 if it corrected anything.

### Drawings
- A figure shows the two pieces' rectangle and one square around it. It's made wider if its title
  needs the room, and with `--first-only` if any of its text does.
- `--draw` makes the same page with `--corrected` or `--summary` as without.
- On /dev/stdout, a drawing comes before the report. If standard output or error leads to a file, a
  drawing that's sent to that stream is added to the file, whatever it holds. The stream may also be
  named as /dev/fd/N or /proc/self/fd/N, or by a link straight to one of these names.
- A new drawing's folder that can't be written to is reported before the work, as a missing one is.
