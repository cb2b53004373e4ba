# Reviews

## 2027-01-08, at 8e35809

### Bug: a file is accepted with two names that are drawn exactly alike
This is minor, since it takes a rare character, but the puzzle is then unreadable.

    python3 -c 'print("* e a b A\ne e a b A\na a b A e\nb b A e a\nA A e a b".replace("A", "a\ufff9"))' > alike.txt
    tmp/main --check alike.txt

- **Right answer:** a refusal with exit code 1, as when U+FFF9 comes before the a, or U+200B after it.
  Rule 8 in NOTES.md says that no two elements look the same, and that names can't differ only in
  invisible characters.
- **What it did:** it printed "a group of 4 elements, into 2 lanes" and exited with 0. In play, the lanes
  and the table's headings read e, a, b, a. The extra character is never sent to the terminal, so no
  font would help.
- The same happens with a followed by U+0600, by U+1161, or by U+200B and then the accent U+0304. Below
  U+20000, about 270 characters pass the test of names and aren't drawn after an a.

### For the owner to decide
These are gaps that README.md or NOTES.md leaves open, and that could hurt a user.
1. **While + or - skips a number, even Ctrl-C waits.** With seven switches times a triangle's moves (768
   elements) and `lanes: 2 4`, + took 34 s. Going straight back took as long, though both puzzles were in
   the list. Nothing shows meanwhile, and Ctrl-C took 32 s to work. Loading that table took 33 s with
   no `lanes`, and refusing `lanes: 3` took 70 s. Is a group of that size meant to be played?
2. **An instructor's rejection can be cut off,** since rule 9 only covers built-in puzzles. Load the
   integers mod 4 as turn_0_degrees_clockwise, turn_90_degrees_clockwise and so on, and type 1122 and Enter
   at 40 by 10. The second product ends "in lane …", with no request to enlarge the window. SPEC.md says
   that every rejection shows two products that land in different lanes.
3. **Look-alike letters count as different names,** such as Latin a and Cyrillic а, or the micro sign µ
   and Greek μ. A file with both is accepted. Should rule 8 cover them?

### What else I tried, and found no bug in
- 1,400 random moves in the built program, against a model of my own, on four shuffled groups. They
  mixed sorting, undo, + and -, the list, resizing and following the help to a win, and two files listed
  a number of lanes twice. All 50 wins and 31 rejections were right, and no work or solved mark was lost.
- The clock and the quaternions with added numbers of lanes, at 80 by 24 and 40 by 10. A group of one
  element. 2,000 moves, all undone. The shapes' moves and the hints, by reading them.
- Over 30 odd files: empty, cut short, doubled, UTF-16, with no corner, with control codes, with huge
  numbers of lanes, through a link and through a pipe. Wide, accented and emoji names, in play.
- Help on six switches with 2 to 64 lanes took under 0.1 s. On two groups of 720 elements, loading,
  checking a sorting and + each took under a second.

## 2027-01-08, a second review, at 660a6a3
I looked where the review above didn't. Both bugs are minor, and neither affects who wins or loses any work.

### Bug 1: a table whose corner is # is refused with a false reason

    printf '# e a\ne e a\na a e\n' > corner.txt
    tmp/main --check corner.txt

- **Right answer:** a group of 2 elements, since NOTES.md says that "any word can be a corner", and # is a
  natural sign for an operation. If that line has to be a comment, the refusal should point to it.
- **What it did:** it printed "e has no row" and exited with 1. But e's row is there, on line 2, and nothing
  tells the instructor that the corner is the trouble.
- A corner with a colon, such as `Z2:` or `:`, is refused too, as an unknown setting. That refusal does
  give the right line.

### Bug 2: the table can scroll to a place that shows neither of a rejection's cells
At 40 by 10, open puzzle 6 (the clock), type 310100100101 and press Enter.

- **Right answer:** one of the two flagged cells, 1h·11h or 3h·3h, is in view. NOTES.md says that "the table
  scrolls to any rejection", and only excuses the two cells from being in view together.
- **What it did:** it scrolled to row 1h and columns 3h, 6h and 9h, where no cell is flagged. Coming back
  by Esc and Enter, or by + and -, goes to the same place. The message below the table is whole and true.
- It's rare. I found this sorting by a search, and 556 random rejections all showed a flagged cell.

### For the owner to decide
1. **In a narrow window, different products can read the same,** as NOTES.md allows. Load the integers
   mod 4 as rotate_by_0, rotate_by_90, rotate_by_180 and rotate_by_270. Every cell and column heading reads
   "ro…" at 40 columns, and "rotate_…" at 50, though rule 8 is "I can tell the elements apart". At 60 they're
   whole. Should the game ask for a wider window?
2. **A file whose lines end in CR alone,** as old Mac programs save them, is read as one line. A good
   table then gets "line 1: e heads two columns", or "there's no table in it" if it begins with a comment.
   Should it be read, or refused for its line endings?

### What else I tried, and found no bug in
- 1,500 shuffled tables with up to three damaged cells, against a checker of my own. All 645 groups were
  accepted, and all 855 refusals gave a true reason.
- Names that resemble the format or the screen's marks, such as 3:00, C#, `title:`, ? and *2. Odd file
  names, a folder, misspelled settings, and a long hint with a tab and an escape code.
- Terminals with 16 colors and with none. After q, Ctrl-C and four signals, sent during a collapse, the
  terminal was put back. Ctrl-Z and a resize, and replacing the file during play, lost nothing. With no
  terminal it says so, and it ends when its terminal closes.
- 25 runs of 50 keys, with Esc, Tab, Home and the page keys among them, ended on the same screen whether
  they came one at a time or all at once. After 40,000 moves in one puzzle, a key took about 2 ms.
- The hint together with help, "Not finished" and a win, at 40 by 10.
- Following the help to a win on the permutations of four things, and on the integers mod 24 with 24
  lanes, and scrolling the latter's small table. A rejection and help on 48 matrices with long names.
- Loading nine groups of 24 to 1,024 elements. The slowest took 1.1 s.
