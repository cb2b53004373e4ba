// That resizing is safe. What each window shows is tested with its subject.
import random
import ../view { Player, down, escape, left, right, some_size, up }

test "resizing changes nothing, and nor does a key in a window that's too small" (seed: u64) {
  var rng = random.new(seed), resized = Player.new(), steady = Player.new()
  choices: List<Text> = [
    up,
    down,
    left,
    right,
    escape,
    "\r",
    "\r",
    "1",
    "x",
    "x1212\r",
    "u",
    "?",
    "?",
    "h",
    "n",
    " ",
  ]
  for _ in 0..20 {
    keys = choices[rng.below(choices.size)]
    (columns, rows) = some_size(edit rng)
    resized.session.resize((columns, rows))
    if columns < 40 or rows < 10 {
      _ = resized.press("{keys}sd")
    } else {
      _ = resized.press(keys)
      _ = steady.press(keys)
    }

    expect resized.app == steady.app
  }

  resized.session.resize((80, 24))
  expect resized.read_after("") == steady.read_after("")
}
