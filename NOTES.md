# Notes

## Open questions about the spec
None.

## Rules that must always hold
1. **A right answer always wins, and nothing else does.** I win exactly when I've sorted every element, no
   lane is empty, and any two lanes multiply into a single lane, whichever answer I found and however I
   numbered the lanes.
2. **A rejection shows me why.** I see two true products, with their lanes, that start from the same pair of
   lanes and land in different ones, in the sorting that I have now. That goes for any puzzle at any size
   of window, unless I'm asked to enlarge it.
3. **The small table tells the truth.** It agrees with every product in the large one.
4. **I only ever play on a group.** An instructor's table that isn't a group is refused with a true
   reason, and no group is said not to be one.
5. **Every puzzle can be won,** and if I'm told that a number of lanes can't be, it can't. The numbers that
   I'm offered in its place are all those that can.
6. **I can tell the elements apart.** The board never draws two of their names as the same characters, at
   any size of window.
7. **Resizing is safe.** It never changes my sorting, my verdict or what I've solved.
8. **Help tells the truth.** It says that my sorting can still be won exactly when some winning sorting
   has each of my sorted elements in the same numbered lane. Its "must", its "can" and its reasons are true.
9. **From any sorting, following the help leads to a win,** and takes out no more than it has to.
10. **Undo gives back exactly the sorting that I had.**
11. **Going to another number of lanes and back loses nothing.** My sortings, what I can undo and what
    I've solved are as I left them.
12. **The list never has the same puzzle twice,** whether it came with the game, from my file, or from + or -.

## Other rules

### Verdicts
- A sorting is only judged at Enter. Moving any element takes the verdict away, even a win, and so does
  undoing.
- A sorting is rejected whenever two products clash, even if some elements are unsorted. An unfinished
  sorting with no clash is "Not finished", and the game says what's missing.
- Enter during a collapse skips to its end. After the last puzzle, counting any that were added, it goes
  back to the list.

### Undo
- Undo picks the element that was picked before the change. The history has no limit.
- A key that moved no element isn't a change, and all that one x or one ? moved is a single change.

### Help
- Help takes away a rejection or "Not finished", and while a win shows, ? does nothing. A rejection
  doesn't come back when the help closes, but Enter shows it again.
- Help closes when the sorting or the picked element changes, at Enter, at Esc, which also goes back to
  the list, and when + or - leaves the puzzle. Other keys leave it open.
- Its step is for the picked element if that's unsorted, or else for the first unsorted one. Following it
  picks the element after the one that it placed.
- It names the elements to take out in the puzzle's order, and the same sorting always gets the same
  answer. Taking them out picks the first.
- When it finds fault with the identity's lane, it shows a product that leaves the lane if there is one,
  and otherwise a conjugate that does. In a conjugate, an inverse has brackets if its name is longer than
  one character, as in (rf)⁻¹.

### Going from puzzle to puzzle
- However a puzzle is opened, its hint is closed and a win collapses again. The choice that n makes lasts
  from one puzzle to the next.
- With nowhere to go, + and - change nothing, so the help and the hint stay open.
- A puzzle that they add has the file's hint, or else the general one, and never a built-in puzzle's.

### The table
- The table scrolls to a rejection at Enter, and when its puzzle is opened. At least one of its two cells is
  then in view, if any product is. That lasts until the player scrolls, even through a resize.
- A cell's flag goes before it if there's no room after.
- Colors repeat after the twelfth lane, or after the sixth on a terminal with 16 colors. So with more than
  six lanes, on any terminal, the instructions first say that colors may repeat and that n tells the lanes
  apart.

### Names
- Names are compared exactly, and can't be invisible, hold control characters or begin with #. Two names
  can't differ only in how an accent was typed.
- If several names look the same once they're cut, the refusal gives the first in the heading that looks
  like an earlier one, and that earlier one, both in full.
- Whatever is cut short on the board ends in an ellipsis.
- A rejection has whole names if it then fits between the title and one row of keys, and otherwise they're
  all cut to 14 columns, as on the board. Help never cuts a name.
- "Widen the window" replaces the table's caption too, and goes by all of the group's elements, whether or
  not they're in view. The keys w a s d scroll the table behind it.

### Small windows
- The request to enlarge the window wraps, and is cut short if it still doesn't fit. A collapse waits
  while it shows.
- To keep a puzzle or a row of the board in view, the list's introduction and the picture are left out, and
  the instructions are cut short. What's wrong with the identity's lane is left out unless it fits whole.
  An open hint may cover the board.
- The board, the hint and the keys give way to a rejection or the help, and a rejection's products lose
  their indent to save a row. The help is whole whenever it fits between the title and one row of keys. If
  it has more names to take out than fit, a second ? takes them all.
- The title is cut short before the number of lanes is. From 80 columns up, it's also cut short to make
  room for a mention of + and -. A narrower window only mentions them if they fit beside the whole title.

### An instructor's file
- Its rows may come in any order, and its identity needn't be first. There's no limit on a group's size,
  or on the number of lanes.
- A simple group with no `lanes` setting gets one puzzle, with a lane for each element.
- `title`, `lanes` and `hint` may have spaces or tabs before the colon. After the heading, one of them is
  refused with its line, unless the line's first word is an element, which makes it a row.
- Any other line with a space before its colon, such as `lane : 2`, is read as the heading, since `lane`
  can be a corner and `:` can be an element. The refusal then blames the line after it.
- Of several missing rows, the refusal is about the first in the heading. If that element is also the corner,
  it gives the line that was read as the heading, and says that the heading may be missing and that # can't
  be a corner.
