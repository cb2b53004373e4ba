# Reviews

## 2027-01-08, at 8e35809

### Bug: a file is accepted with two names that are drawn exactly alike
This is minor, since it takes a rare character, but the puzzle is then unreadable.

    python3 -c 'print("* e a b A\ne e a b A\na a b A e\nb b A e a\nA A e a b".replace("A", "a\ufff9"))' > alike.txt
    tmp/main --check alike.txt

- **Right answer:** a refusal with exit code 1, as when U+FFF9 comes before the a, or U+200B after it.
  Rule 8 in NOTES.md says that no two elements look the same, and that names can't differ only in
  invisible characters.
- **What it did:** it printed "a group of 4 elements, into 2 lanes" and exited with 0. In play, the lanes
  and the table's headings read e, a, b, a. The extra character is never sent to the terminal, so no
  font would help.
- The same happens with a followed by U+0600, by U+1161, or by U+200B and then the accent U+0304. Below
  U+20000, about 270 characters pass the test of names and aren't drawn after an a.

### For the owner to decide
These are gaps that README.md or NOTES.md leaves open, and that could hurt a user.
1. **While + or - skips a number, even Ctrl-C waits.** With seven switches times a triangle's moves (768
   elements) and `lanes: 2 4`, + took 34 s. Going straight back took as long, though both puzzles were in
   the list. Nothing shows meanwhile, and Ctrl-C took 32 s to work. Loading that table took 33 s with
   no `lanes`, and refusing `lanes: 3` took 70 s. Is a group of that size meant to be played?
2. **An instructor's rejection can be cut off,** since rule 9 only covers built-in puzzles. Load the
   integers mod 4 as turn_0_degrees_clockwise, turn_90_degrees_clockwise and so on, and type 1122 and Enter
   at 40 by 10. The second product ends "in lane …", with no request to enlarge the window. SPEC.md says
   that every rejection shows two products that land in different lanes.
3. **Look-alike letters count as different names,** such as Latin a and Cyrillic а, or the micro sign µ
   and Greek μ. A file with both is accepted. Should rule 8 cover them?

### What else I tried, and found no bug in
- 1,400 random moves in the built program, against a model of my own, on four shuffled groups. They
  mixed sorting, undo, + and -, the list, resizing and following the help to a win, and two files listed
  a number of lanes twice. All 50 wins and 31 rejections were right, and no work or solved mark was lost.
- The clock and the quaternions with added numbers of lanes, at 80 by 24 and 40 by 10. A group of one
  element. 2,000 moves, all undone. The shapes' moves and the hints, by reading them.
- Over 30 odd files: empty, cut short, doubled, UTF-16, with no corner, with control codes, with huge
  numbers of lanes, through a link and through a pipe. Wide, accented and emoji names, in play.
- Help on six switches with 2 to 64 lanes took under 0.1 s. On two groups of 720 elements, loading,
  checking a sorting and + each took under a second.
