# Sort the Symmetries

A terminal puzzle that gives a feel for quotient groups. You sort a small group's elements, such as
the turns and flips of a square, into lanes, and a colored multiplication table regroups as you go.
You win when no lane is empty and any two lanes multiply into a single lane. Then the table collapses
into the lanes' own. If you're wrong, you see two products that show why.

    stet build
    tmp/main                                    # eleven puzzles, which fit on 80 by 24
    tmp/main tables/units-mod-15.txt            # an instructor's table
    tmp/main --check tables/units-mod-15.txt    # checks it and lists its puzzles, without playing

| Key | What it does |
|-|-|
| ↑ ↓ | Pick an element |
| ← → | Slide it from lane to lane |
| 1 to 9 | Put it in that lane, and pick the next. 0 makes it unsorted |
| Enter | Check the sorting, even a partial one. After a win, go on to the next puzzle |
| Space | After a win, unfold the table or fold it again |
| ? | Get help that starts from your own sorting. Press it again to do what the help says |
| u | Undo the last change to this puzzle's sorting |
| + - | Try the same group with more lanes, or fewer |
| h | Show or hide a hint |
| n | Show lane numbers in the table, so that you can play without colors |
| w a s d | Scroll a table that doesn't fit |
| x | Clear the lanes |
| Esc, q | Go back to the list, or quit |

A cell is its row times its column. For the shapes, a·b means "do a, and then b".

One group can have several quotients, so + and - go to the next number of lanes that can be won, even
after a win. The clock has 1, 2, 3, 4, 6 and 12. Each number is a puzzle of its own, with its own
sorting, history and "solved" mark. One that isn't in the list yet is added to its end, and stays until
you quit.

Your sorting can still be won if some winning sorting has each of its sorted elements in the same
numbered lane. If so, help gives you one step, or says to press Enter. If not, it names the fewest
elements to take out, and stars them in their lanes. If the identity's lane is the right size but isn't
a normal subgroup, it also shows why. Help stops at 64 elements, and in a larger group it only says so.

The window needs at least 40 columns and 10 rows. A smaller one shows only "Enlarge the window to 40 by
10". Meanwhile q still quits, the game's other keys do nothing, and the game waits as you left it.

## Your own table

    # The three settings are optional, and come before the table.
    title: The Klein four-group
    lanes: 2
    hint: Give e any one partner.

    *  e  a  b  c
    e  e  a  b  c
    a  a  e  c  b
    b  b  c  e  a
    c  c  b  a  e

The heading is a corner mark and then the elements. Each row is an element and then its products.
Put spaces or tabs between names. `lanes` can list several numbers, for a puzzle each. Without it,
you get every number that can be won, apart from 1 and the group's size. A table that isn't a group,
or a number of lanes that can't be won, is refused with the reason and exit code 1. Players can reach
the numbers that you leave out with + and -, and get your hint there too.

The board has 14 columns for a name, and cuts a wider one to fit, ellipsis included. A file is refused
if two names would then look the same, as rotate_clockwise_0 and rotate_clockwise_90 would.

## What's proved

For every table and every sorting:
- Checking a sorting wins exactly when every element is sorted, no lane is empty, and any two lanes
  multiply into a single lane. The judge always reaches a verdict.
- A rejection holds two true products that start from the same pair of lanes and land in different
  ones. No way of sorting the remaining elements could then have won.
- A win's small table agrees with every product in the large one, and is a group itself.
- A game's verdict is true of its sorting as it stands, and never left over from an earlier one.
- A table passes the group check exactly when it's a group, the flaw that's found in any other is
  real, and only groups can be played.
- Only a win marks a puzzle as solved, and no move takes the mark away.
- In a win, the identity's lane is a normal subgroup, and the lanes are its cosets.
- Help says that a sorting can still be won exactly when it can, and that it wins only when it does. A
  step has the lowest lane that can still win, and is a "must" exactly when no other lane can.
- What help takes out is enough, no fewer would do, and the identity stays if it can among equally few.
  A fault in the identity's lane is real, and none is missed when that lane is the right size.
- Open help is true of the sorting and the picked element as they stand. Following it takes nothing out
  of a sorting that can still be won, and leads from any sorting to a win, in a group of up to 64.
  Help always answers, unless it runs out of stack or memory.
- Each change to a sorting is remembered once, and undo gives back exactly the sorting and the picked
  element from before it.
- Stepping the lanes up or down opens the same group with the nearest number that can be won, and closes
  the help that was open. If there's no such number, it changes nothing.
- A step changes no puzzle's sorting, picked element, verdict, history or solved mark, and a step back
  opens the very puzzle that was left. It never adds a puzzle that the list already has, and one that it
  adds has nothing sorted and the first element picked.
- Every puzzle can be won. The search for a solution finds one whenever there is one, and always
  ends. It can't crash, unless it runs out of stack or memory.
- Once a file has been read, it's accepted exactly when its table is a group and each number of lanes
  that it lists can be won. Its puzzles have that table, those names and those numbers of lanes. If it
  lists none, they include every number that can be won, above 1 and below the group's size.
- No two names in an accepted file are the same once they're cut to 14 columns, even with invisible
  characters left out. That the board cuts them just so, and which characters are invisible, is only tested.

The other proofs start after a file's text has been read into a table, and stop at the verdicts, help
and tables that are handed to the screen. They don't say how long anything takes.

**Checked at run time:** that each built-in table is a group, and that its number of lanes can be won.

**Only tested:**
- That the screen is faithful. Tests read the lanes, both tables, the colors, the flags and the messages
  back from it, and compare them with what was typed, with the elements and the lanes shuffled.
- The help's wording and its stars. Tests compare them with what a second ? does, and with the table.
- The keys, and when the help closes, against plain versions of the game and the list.
- Which hint an added puzzle gets.
- That resizing never changes a game. That from 40 by 10 up, the list shows the chosen puzzle, and a
  built-in group, with any number of lanes, shows all of a rejection, all that a second ? would do and,
  with the hint closed, the picked element and a row of the table.
- That help answers within a second, on six switches, which have the most wins of any group it covers.
- Reading a file into a table, and the wording of refusals.
- That the built-in groups match their names and pictures.
- That a few large tables, of up to 720 elements, are checked within a minute. A group with very many
  normal subgroups takes much longer than others of its size.
- That + and - answer within a second, on the integers mod 720. To skip a number they have to rule it out,
  as loading a file without `lanes` does, and the game waits meanwhile. For seven switches times a
  triangle's moves, which has 768 elements, skipping 3 lanes took about half a minute.
