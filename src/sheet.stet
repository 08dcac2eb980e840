// The page that a student gets.
import markup
import ./choices { Choices, letter }
import ./layout { at, heading, line_across, page_width, text }
import ./loose_page
import ./pictures { panel_size, square_size }
import ./rules { Visible }

// This takes neither the answer nor the rules, so it can't give them away.
pub fn draw(name: Str, visible: Visible, offered: Choices) -> Text {
  var parts: List<Html> = [
    heading(60, 76, 28, "Complete the pattern square"),
    text(60, 106, 16, "Question {name}. Which picture belongs in the empty panel?"),
    at(
      (page_width - square_size) / 2,
      140,
      pictures.square(visible.map(panel => pictures.panel(panel, :loose)) + [pictures.gap()]),
    ),
    line_across(680),
  ]

  for choice, panel in offered.panels {
    parts.push(
      at(
        61 + choice % 4 * (panel_size + 26),
        736 + choice / 4 * (panel_size + 56),
        "<g class=\"choice\">{heading(2, -10, 20, letter(choice))}{pictures.panel(panel, :loose)}</g>",
      )
    )
  }

  loose_page.svg_file("Question {name}", parts)
}
