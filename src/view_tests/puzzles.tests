// The puzzles that the screen's tests play.
import random
import ../catalog
import ../helpers { cyclic_table, names_of, posed }
import ../lesson
import ../puzzle { Puzzle }
import ../topic { Element, Topic }
import ../view { in_puzzle }

// A puzzle by its number in the list, counting from 1.
pub fn built_in(number: Size) -> Puzzle { catalog.puzzles()[number - 1] }

// The same puzzle under other names. Like an instructor's, it has no pictures.
pub fn renamed(puzzle: Puzzle, names: [Text]) -> Puzzle {
  elements = names.map(name => Element { name })
  posed(Topic { ..puzzle.topic.value, elements }, puzzle.lane_count, puzzle.hint)
}

// The puzzles of an instructor's file, in which these names add up like hours on a clock.
pub fn from_file(names: [Text], settings: Str = "") -> List<Puzzle> {
  lesson.puzzles("{settings}\n{cyclic_table(names)}", "Z")
}

pub type Origin = built_in | added

// One of the puzzles that come with the game, or one that + and - add for a built-in group.
pub fn some_puzzle(origin: Origin, edit rng: random.Rng) -> Puzzle {
  number = rng.between(1, 11)
  if origin is :built_in { return built_in(number) }

  added = in_puzzle(number, "---+++++").app.games[11..].map(game => game.puzzle)
  added[rng.below(added.size)]
}

// What a name might be padded with. These are wrapped and cut in different places.
const paddings: List<Text> = ["_", "a-", "回", "e\u{301}", "(", ")", "…", "\u{200b}"]

// Any built-in group, with any number of lanes, under names that an instructor's file could have.
pub fn some_renamed_puzzle(edit rng: random.Rng) -> Puzzle {
  listed = some_puzzle(if rng.below(4) == 0 { :added } else { :built_in }, edit rng)
  (before, after) = (paddings[rng.below(paddings.size)], paddings[rng.below(paddings.size)])
  longest = [8, 30, 400][rng.below(3)]
  renamed(listed, names_of(listed).map(name => {
    before.repeat(rng.below(4)) + name + after.repeat(rng.below(longest))
  }))
}
