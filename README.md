# Sort the Symmetries

This is a terminal puzzle for algebra students who know the definition of a quotient group and want a
feel for one. You sort a small group's elements, such as the turns and flips of a square, into lanes, and
a colored multiplication table regroups as you go. You win when every element is sorted, no lane is empty,
and any two lanes multiply into a single lane. The table then collapses into the lanes' own table, which is
the quotient group. If you're wrong, you see two products that show why.

Eleven puzzles come with the game, and an instructor can add a table of their own.

## Your first puzzle

Build the game and start it, in a window of 80 columns by 24 rows or more.

    stet build
    tmp/main

Press Enter to open the first puzzle, "Turns of a square, into 2 lanes". Its elements are e, which does
nothing, and r, r² and r³, which are one, two and three quarter turns. A digit puts the picked element in
that lane, and picks the next one.

Type `1122` and press Enter. That puts e and r in lane 1, and r² and r³ in lane 2. The game rejects it, and
flags two cells of the table with a `!`.

    No:  lane 1  times  lane 1  lands in two different lanes.
      !  e  ·  e  =  e  in  lane 1 .
      !  r  ·  r  =  r²  in  lane 2 .

Now press `x` to clear the lanes, type `1212` and press Enter. That puts the even numbers of quarter turns
in lane 1 and the odd ones in lane 2, and it wins.

    Solved! The lanes form a group of 2 elements, called a quotient group.
    Its identity is  lane 1 , a normal subgroup. The lanes are its cosets.

The table shrinks to two rows and two columns, in which lane 2 times lane 2 is lane 1, just as odd plus odd
is even. Once it has, press Enter for the next puzzle, or `q` to quit.

## How to play

| Key | What it does |
|-|-|
| ↑ ↓ | Pick an element. |
| ← → | Slide it from lane to lane. |
| 1 to 9 | Put it in that lane, and pick the next. 0 makes it unsorted. |
| Enter | Check the sorting, even a partial one. After a win, go on to the next puzzle. |
| Space | After a win, unfold the table or fold it again. |
| ? | Get help that starts from your own sorting. Press it again to do what the help says. |
| u | Undo the last change to this puzzle's sorting. |
| + - | Try the same group with more lanes, or fewer. |
| h | Show or hide a hint. |
| n | Show lane numbers in the table, so that you can play without colors. |
| w a s d | Scroll a table that doesn't fit. |
| x | Clear the lanes. |
| Esc | Go back to the list of puzzles. |
| q | Quit. |

A cell of the table is its row times its column. For the shapes, a·b means "do a, and then b".

Each puzzle keeps its sorting, its history and its "solved" mark until you quit. Nothing is saved.

**More or fewer lanes.** One group can have several quotients, so + and - go to the next number of lanes
that can be won, even after a win. The clock can be won with 1, 2, 3, 4, 6 or 12. Each number is a puzzle
of its own, and one that isn't in the list yet is added to its end.

**Help.** Your sorting can still be won if some winning sorting has each of its sorted elements in the same
numbered lane. If so, help gives you one step, or says to press Enter. If not, it names the fewest
elements to take out, and stars them in their lanes. It also finds fault with the identity's lane, but only
if that's as large as a winning lane and isn't a normal subgroup. Help stops at 64 elements, and in a larger
group it only says so.

**Small windows.** The eleven puzzles fit whole on 80 by 24, and the game needs at least 40 columns
and 10 rows. A smaller window shows only "Enlarge the window to 40 by 10". Meanwhile q still quits, the
game's other keys do nothing, and the game waits as you left it.

A narrow window cuts long names short in the table. If two would then look the same, "Widen the window"
shows in the table's place. You can still play, n shows the table with lane numbers, and a win still
collapses into the small table.

## Your own table

To play a table of your own, give its file, as in `tmp/main tables/units-mod-15.txt`. With `--check`, the
game only checks the file and lists its puzzles.

    $ tmp/main --check tables/units-mod-15.txt
    Multiplication mod 15: a group of 8 elements, into 2 lanes
    Multiplication mod 15: a group of 8 elements, into 4 lanes

With no file, `--check` lists the eleven built-in puzzles. A file looks like this one.

    # The three settings are optional, and come before the table.
    title: The Klein four-group
    lanes: 2
    hint: Give e any one partner.

    *  e  a  b  c
    e  e  a  b  c
    a  a  e  c  b
    b  b  c  e  a
    c  c  b  a  e

The heading is a corner mark and then the elements. A line that begins with # is a comment, so a corner
can't begin with #, and it can't hold a colon either. Each row is an element and then its products.
Put spaces or tabs between names.

`lanes` can list several numbers, for a puzzle each. One that's listed twice counts once, where it first
appears. Without `lanes`, you get every number that can be won, apart from 1 and the group's size. Players
can reach the numbers that you leave out with + and -, and get your hint there too.

A table that isn't a group is refused with the reason, and a number of lanes that can't be won is refused
with the numbers that can. Either way, the exit code is 1.

The board has 14 columns for a name, and cuts a wider one to fit, ellipsis included. A file is refused
if two names would then look the same, as rotate_clockwise_0 and rotate_clockwise_90 would, or if they
only differ in characters that are invisible or aren't drawn.

## Limits

- Look-alike letters, such as Latin a and Cyrillic а, are different names.
- A file's lines end in LF or CR LF. CR alone isn't supported.
- The game is for small groups. One with very many normal subgroups can be slow to load, and the game can
  stall while + or - rules out a number of lanes. One such group took about half a minute to rule out 3
  lanes. Each of its 768 elements is a choice of which of seven on/off switches to toggle, together with one
  of a triangle's six turns and flips. To multiply two, you do one and then the other. A textbook would
  call it the direct product (Z₂)⁷ × S₃.

## What's proved

These hold for every table and every sorting. The proofs stop at what's handed to the screen, so the
keys and the drawing are only tested. No proof says how long anything takes. `stet prove` checks the
proofs, and `stet test --scripts` runs the tests.

### Winning
- Checking a sorting always gives a verdict. It's a win exactly when every element is sorted, no lane is
  empty, and any two lanes multiply into a single lane.
- A rejection has two true products that start from the same pair of lanes and land in different ones.
  No way of sorting the remaining elements could then have won.
- A win's small table agrees with every product in the large one, and is a group itself. The identity's
  lane is a normal subgroup, and the lanes are its cosets.
- A verdict is about your sorting as it is now, and is never left over from an earlier one.
- Only a win marks a puzzle as solved, and no move takes the mark away.
- Every puzzle can be won.

### Help, in a group of up to 64 elements
- Help says that your sorting can still be won exactly when it can, and that it wins only when it does.
- It suggests the lowest lane that can still win, and says "must" exactly when no other lane can.
- What it takes out is enough, and no fewer would do. If there's a tie, it leaves the identity in if it
  can. It takes nothing out of a sorting that can still be won.
- If the identity's lane is the right size but isn't a normal subgroup, help finds a reason. Any reason
  that it gives is true.
- It's about your sorting and the picked element as they are now. Following it leads from any sorting
  to a win.
- It always answers, unless the program runs out of stack or memory.

### Undo, and more or fewer lanes
- Each change to a sorting is remembered once. Undo gives back exactly the sorting and the picked element
  from before it.
- Asking for more or fewer lanes opens the same group with the nearest number that can be won, and closes
  the help. If there's no such number, nothing changes.
- Doing so changes no puzzle's sorting, picked element, verdict, history or solved mark. Going straight
  back opens the very puzzle that you left.
- A puzzle that's added has nothing sorted and the first element picked.
- If the list starts with no puzzle twice, it never has one twice, whatever you press.

### Your own table, once it's been read from the file
- A table is accepted exactly when it's a group and each number of lanes that you list can be won. If it's said
  not to be a group, the flaw that was found is real.
- Its puzzles have your table, your names and your numbers of lanes, in the order that those first appear.
  If you list none, they include every number that can be won, above 1 and below the group's size.
- It never gives the same puzzle twice.
- The search for a win finds one whenever there is one. It always ends, and can't crash unless the
  program runs out of stack or memory.
- No two names give the same characters when each is drawn by itself in 14 columns, even once those that
  are known to be invisible are left out. That the board shows the same is only tested.

## What's checked as the game starts

Each time that it starts with the built-in puzzles, the game checks that each table is a group and that its
number of lanes can be won. Before play, it checks that the list has no puzzle twice.

## What's only tested

- The screen shows the lanes, both tables, the colors, a rejection's cells and the messages truly.
- The board never draws two names alike, and asks for a wider window just when the table would.
- A table that scrolls to a rejection shows one of its flagged cells.
- The help is worded truly, and stars the elements that it names.
- Each key does what it should, which includes closing the help or leaving it open.
- An added puzzle gets the right hint.
- Resizing never changes a game.
- From 40 by 10 up, the list shows the chosen puzzle, and any puzzle shows all of a rejection. A
  built-in group, with any number of lanes, then shows all that a second ? would do. With the hint closed,
  it also shows the picked element in its lane, and a row of the table.
- A file is read into the table that it describes, and refusals are worded truly.
- The built-in groups match their names and pictures.
- Help answers within a second on the group of six on/off switches, which has 64 elements and the most
  ways to win.
- A few large tables, of up to 720 elements, are checked within a minute, and + and - answer within a
  second on the integers mod 720.
