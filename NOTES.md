# Notes

## Open questions about the spec
- **Is `lane : 2` a misspelled setting?** Any word can be a heading's corner, and `:` can be an element.
  So a line with a space before its colon is a setting only if it begins with `title`, `lanes` or `hint`.
  Any other is read as the heading, and the refusal blames the line after it. Ruling out `:` as a first
  element would allow a better reason.
- **Should long names need a wider window?** Names differ at 14 columns, but a narrow window cuts the
  table's cells shorter still, to as little as one letter and an ellipsis at 40 columns. Pressing n shows
  their lanes. The game could instead ask for more columns for such a file.

## Rules that must always hold
1. **A right answer always wins.** If I've sorted every element, no lane is empty, and any two lanes
   multiply into a single lane, I win, whichever answer I found and however I numbered the lanes.
2. **Nothing else wins.**
3. **A rejection shows me why.** I see two true products that start from the same pair of lanes and
   land in different ones, in the sorting that I have now.
4. **The small table tells the truth.** It agrees with every product in the large one.
5. **I only ever play on a group.** An instructor's table that isn't a group is refused with a true
   reason, and no group is said not to be one.
6. **Every puzzle that I'm given can be won.**
7. **If I'm told that a number of lanes can't be won, it can't.** The numbers that I'm offered in its
   place are all those that can.
8. **I can tell the elements apart.** No two in an accepted file look the same at the board's 14 columns.
9. **I never have to guess at a rejection.** In a built-in puzzle, at any size of window, I see both of
   its products or I'm asked to enlarge the window.
10. **Resizing is safe.** It never changes my sorting, my verdict or what I've solved.

## Other rules
- A sorting is only judged at Enter. Moving any element takes the verdict away, even a win.
- A sorting is rejected whenever two products clash, even if some elements are unsorted. An unfinished
  sorting with no clash is "Not finished", and the game says what's missing.
- A rejection's two cells needn't be in view together, since its message gives both products.
- Each puzzle keeps its sorting and its "solved" mark until the program ends. Nothing is saved.
- Enter during a collapse skips to its end. After the last puzzle, it goes back to the list.
- A file with a number of lanes that can't be won is refused, with the numbers that can be.
- A simple group with no `lanes` setting gets one puzzle, with a lane for each element.
- A file's rows may come in any order, and its identity needn't be first. Names are compared exactly,
  and can't be invisible, hold control characters or begin with #. Two names can't differ only in
  invisible characters, or in how an accent was typed.
- `title`, `lanes` and `hint` may have spaces or tabs before the colon. After the heading, one of them is
  refused with its line, unless the line's first word is an element, which makes it a row.
- There's no limit on a group's size, or on the number of lanes. Colors repeat after the twelfth lane, or
  after the sixth on a terminal with 16 colors. So with more than six lanes, on any terminal, the
  instructions first say that colors may repeat and that n tells the lanes apart. The table still opens
  with names, unless n has been pressed.
- A name that's wider than 14 columns is cut short in the lanes and the table, but not in a rejection.
  Whatever is cut short on the board ends in an ellipsis.
- If several names look the same once they're cut, the refusal gives the first in the heading that looks
  like an earlier one, and that earlier one, both in full.
- The request to enlarge the window wraps, and is cut short if it still doesn't fit. A collapse waits
  while it shows.
- From 40 by 10 up, the list always shows the chosen puzzle, and a built-in puzzle always shows the picked
  element in its lane, a row of the table and all of any rejection. For that, the introduction and the
  picture are left out, and the instructions cut short. An open hint may still cover the board.
- On a crowded screen, the hint and the keys are cut short before a rejection is. A rejection is whole
  whenever it fits between the title and one row of keys. The title is cut short before the number of
  lanes is.
