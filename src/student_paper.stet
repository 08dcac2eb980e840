// The pages of a paper that a student gets: an answer form, and then the questions.
import markup
import ./choices { Choices, letter }
import ./layout { at, centered_text, heading, line_across, scaled, text }
import ./pictures
import ./rules { Visible }

// All that a student may see of a question. It has neither the answer nor the rules, so these pages
// can't give them away.
pub data Puzzle { visible: Visible, choices: Choices }

// The longest paper fills two columns of the form.
const form_rows = 30

fn form_line(number: Int) -> Html {
  letters = List.filled_by(8, choice => centered_text(56 + choice * 36, 0, 16, letter(choice)))
  "<g class=\"form-line\">{heading(0, 0, 16, "{number}")}{letters}</g>\n"
}

fn front_page(total: Int) -> Html {
  var parts: List<Html> = [
    heading(60, 76, 28, "Complete the pattern square"),
    text(60, 134, 16, "Name"),
    line_across(136, left: 112),
    text(
      60,
      176,
      16,
      "In each question, which picture belongs in the empty panel? Ring its letter below.",
    ),
  ]
  for i in 0..total {
    parts.push(at(60 + i / form_rows * 400, 226 + i % form_rows * 30, form_line(i + 1)))
  }

  Html.join(parts)
}

// This makes every panel 30 mm wide. Two questions, with four rows of choices each, then fill a
// page.
const panel_scale = 0.75

// The square stands on the left, and the choices in two columns on the right.
fn half_page(number: Int, puzzle: Puzzle) -> Html {
  shown = puzzle.visible.map(panel => pictures.panel(panel, :paper))
  square = pictures.square(shown + [pictures.gap()])
  var parts: List<Html> = [
    heading(0, 20, 22, "Question {number}"),
    at(0, 64, scaled(panel_scale, square)),
  ]
  for choice, panel in puzzle.choices.panels {
    picture = scaled(panel_scale, pictures.panel(panel, :paper))
    lettered: Html = "<g class=\"choice\">{heading(-20, 18, 18, letter(choice))}{picture}</g>"
    parts.push(at(440 + choice % 2 * 160, choice / 2 * 128, lettered))
  }

  "<g class=\"question\">{parts}</g>"
}

pub fn pages(puzzles: [Puzzle]) -> List<Html> {
  // Each puzzle is drawn once, under the number of its place in the list.
  claim before half_page(number, drawn) {
    number == half_page.calls.size + 1 and drawn == puzzles[number - 1]
  }

  claim half_page.calls.size == puzzles.size

  var all: List<Html> = [front_page(puzzles.size)]
  for i, puzzle in puzzles {
    half = half_page(i + 1, puzzle)
    if i % 2 == 0 {
      all.push(at(60, 52, half))
    } else {
      all[all.size - 1].add("{line_across(582)}{at(60, 608, half)}")
    }
  }

  all
}
