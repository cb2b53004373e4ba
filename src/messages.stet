// What the game says below the lanes and the table.
import extra/term_ui as ui
import extra/tui { Run, Style }
import ./game { Game }
import ./tile

const muted = Style { dim: true }

pub fn show(game: Game, shows_hint: Bool) {
  selected_element(game)
  if shows_hint {
    ui.text("Hint: {game.puzzle.hint}", style: Style { color: :cyan })
  }
}

fn selected_element(game: Game) {
  topic = game.puzzle.topic.value
  element = topic.elements[game.selected]
  ui.row(gap: 2, () => {
    if not element.picture.is_empty() {
      picture(topic.elements[topic.group.identity].picture, muted)
      picture(["", "→"], muted)
      picture(element.picture, Style { bold: true })
    }

    ui.column(width: :fill, () => {
      ui.styled_text([name_tag(game, game.selected), Run { text: " {element.meaning}" }])
      ui.text("Fill every lane, so that any two lanes multiply into just one.", style: muted)
    })
  })
}

fn picture(lines: [Text], style: Style) {
  ui.column(width: :fit, () => for line in lines { ui.label(line, style: style) })
}

fn name_tag(game: Game, element: Size) -> Run {
  Run {
    text: " {game.puzzle.topic.name(element)} ",
    style: tile.lane_style(game.sorting.lanes[element]),
  }
}
