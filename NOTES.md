# Notes

## Open questions about the spec
None.

## Rules that must always hold
1. **A right answer always wins.** If I've sorted every element, no lane is empty, and any two lanes
   multiply into a single lane, I win, whichever answer I found and however I numbered the lanes.
2. **Nothing else wins.**
3. **A rejection shows me why.** I see two true products that start from the same pair of lanes and
   land in different ones, in the sorting that I have now.
4. **The small table tells the truth.** It agrees with every product in the large one.
5. **I only ever play on a group.** An instructor's table that isn't a group is refused with a true
   reason, and no group is said not to be one.
6. **Every puzzle that I'm given can be won.**
7. **If I'm told that a number of lanes can't be won, it can't.** The numbers that I'm offered in its
   place are all those that can.
8. **I can tell the elements apart.** The board never draws two of their names as the same characters, at
   any size of window.
9. **I never have to guess at a rejection.** In any puzzle, at any size of window, I see both of its
   products and their lanes, or I'm asked to enlarge the window.
10. **Resizing is safe.** It never changes my sorting, my verdict or what I've solved.
11. **Help tells the truth.** It says that my sorting can still be won exactly when some winning sorting
    has each of my sorted elements in the same numbered lane. Its "must", its "can" and its reasons are true.
12. **From any sorting, following the help leads to a win,** and takes out no more than it has to.
13. **Undo gives back exactly the sorting that I had.**
14. **Going to another number of lanes and back loses nothing.** My sortings, what I can undo and what
    I've solved are as I left them.
15. **+ and - never add a puzzle that the list already has.**
16. **My file never gives me the same puzzle twice.**

## Other rules
- A sorting is only judged at Enter. Moving any element takes the verdict away, even a win, and so does
  undoing. Help takes away a rejection or "Not finished", and while a win shows, ? does nothing.
  A rejection doesn't come back when the help closes, but Enter shows it again.
- A sorting is rejected whenever two products clash, even if some elements are unsorted. An unfinished
  sorting with no clash is "Not finished", and the game says what's missing.
- When the table scrolls to a rejection, at least one of its two cells is in view, if any product is. That
  lasts until the player scrolls, even through a resize. A cell's flag goes before it if there's no room after.
- Help's step is for the picked element if that's unsorted, or else for the first unsorted one. It gives
  the lowest lane that can still win, with "must" if no other can. Following it picks the element after
  the one that it placed.
- Help names the elements to take out in the puzzle's order. Among equally few, it leaves the identity in
  place if it can, and the same sorting always gets the same answer. Taking them out picks the first.
- Help only finds fault with the identity's lane if that's as large as a winning lane. It shows a product
  that leaves the lane if there is one, and otherwise a conjugate that does.
- In a conjugate, an inverse has brackets if its name is longer than one character, as in (rf)⁻¹.
- Help closes when the sorting or the picked element changes, at Enter, at Esc, which also goes back to
  the list, and when + or - leaves the puzzle. Other keys leave it open.
- Undo picks the element that was picked before the change. A key that moved no element isn't a change,
  and all that one x or one ? moved is a single change. The history has no limit.
- Each puzzle keeps its sorting, its history and its "solved" mark until the program ends. Nothing is saved.
- Enter during a collapse skips to its end. After the last puzzle, counting any that were added, it goes
  back to the list.
- + and - open a puzzle as the list does: its hint is closed, a win collapses again, and the table scrolls
  to any rejection. With nowhere to go, they change nothing, so the help and the hint stay open.
- An added puzzle starts with nothing sorted and the first element picked. It has the file's hint, or else
  the general one, and never a built-in puzzle's.
- The title bar mentions + and -. From 80 columns up, a long title is cut short to make room. In a
  narrower window they're only mentioned if they fit beside the whole title.
- A file with a number of lanes that can't be won is refused, with the numbers that can be.
- A simple group with no `lanes` setting gets one puzzle, with a lane for each element.
- A file's rows may come in any order, and its identity needn't be first. Names are compared exactly,
  and can't be invisible, hold control characters or begin with #. Two names can't differ only in
  invisible characters, in characters that the board doesn't draw, or in how an accent was typed.
- `title`, `lanes` and `hint` may have spaces or tabs before the colon. After the heading, one of them is
  refused with its line, unless the line's first word is an element, which makes it a row.
- Any other line with a space before its colon, such as `lane : 2`, is read as the heading, since `lane`
  can be a corner and `:` can be an element. The refusal then blames the line after it.
- Of several missing rows, the refusal is about the first in the heading. If that element is also the corner,
  it gives the line that was read as the heading, and says that the heading may be missing and that # can't
  be a corner.
- There's no limit on a group's size, or on the number of lanes. Colors repeat after the twelfth lane, or
  after the sixth on a terminal with 16 colors. So with more than six lanes, on any terminal, the
  instructions first say that colors may repeat and that n tells the lanes apart. The table still opens
  with names, unless n has been pressed.
- A name that's wider than 14 columns is cut short in the lanes and the table. A rejection has whole names
  if it then fits between the title and one row of keys, and otherwise they're all cut in the same way.
  Whatever is cut short on the board ends in an ellipsis. A narrow window cuts the table's cells shorter
  still, for as long as they all differ.
- "Widen the window" replaces the table's caption too, and goes by all of the group's elements, whether or
  not they're in view. While it shows, w a s d still scroll the table behind it.
- If several names look the same once they're cut, the refusal gives the first in the heading that looks
  like an earlier one, and that earlier one, both in full.
- The request to enlarge the window wraps, and is cut short if it still doesn't fit. A collapse waits
  while it shows.
- From 40 by 10 up, the list always shows the chosen puzzle, and any puzzle all of a rejection. A built-in
  one also shows the picked element in its lane, a row of the table and all that a second ? would do. For
  that, the introduction and the picture are left out, and the instructions cut short. What's wrong with
  the identity's lane is left out unless it fits whole. An open hint may still cover the board. This goes
  for a built-in group with any number of lanes. A rejection's products lose their indent to save a row.
- On a crowded screen, the hint and the keys give way to a rejection or the help. The help is whole
  whenever it fits between the title and one row of keys. An instructor's puzzle may have more names to
  take out than fit, and a second ? still takes them all. The title is cut short before the number of
  lanes is.
