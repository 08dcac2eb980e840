// The page that the tutor keeps: the finished square, its rules, and why each other choice is
// wrong.
import markup
import unicode/wrapping
import ./choices { ChoiceIndex, letter }
import ./layout { at, heading, line_across, scaled, text }
import ./loose_page
import ./panels { Panel }
import ./pictures { Style }
import ./questions { Question }
import ./rules { Rule, Visible }
import ./sentences

// The rules stand to the right of the square. A line divides both from two columns of choices.
const rules_left = 436
const rules_top = 154
const dividing_line = 540
const choice_width = 376
const choice_height = 140

// An SVG can't measure its text, so lines are wrapped at a cautious number of characters.
fn wrapped(words: Str, characters: Int) -> List<Text> {
  wrapping.at_spaces(words, F64(characters), part => F64(part.size))
}

fn finished_square(question: Question, style: Style) -> Html {
  answer: Html = "{pictures.panel(question.missing_panel(), style)}{pictures.highlight(style)}"
  shown = question.visible.map(panel => pictures.panel(panel, style))
  scaled(0.7, pictures.square(shown + [answer]))
}

fn rules_column(stated: [Rule], visible: Visible, answer: Panel) -> Html {
  var paragraphs = List<Html>(), y = 0
  for rule in stated {
    var lines: List<Html> = [heading(0, y, 17, sentences.title(rule.feature))]
    for line in wrapped(sentences.explain(rule, visible, answer), 48) {
      y += 20
      lines.push(text(0, y, 15, line))
    }

    paragraphs.push("<g class=\"rule\">{lines}</g>")
    y += 36
  }

  Html.join(paragraphs)
}

// Returns a heading for a choice, and a sentence for each rule that it breaks.
fn verdict(question: Question, choice: ChoiceIndex) -> (Text, List<Text>) {
  broken = question.broken_by(choice)
  if broken.is_empty() {
    return ("{letter(choice)} is right", ["It follows all three rules."])
  }

  panel = question.choices.panels[choice]
  (
    "{letter(choice)} breaks {broken.size.with_noun("rule", "rules")}",
    broken.map(rule => sentences.fault(rule.feature, panel, question.missing_panel())),
  )
}

fn verdict_lines(summary: Str, faults: [Text]) -> Html {
  var lines: List<Html> = [heading(124, 16, 17, summary)], y = 18
  for fault in faults {
    for line in wrapped(fault, 36) {
      y += 18
      lines.push(text(124, y, 14, line))
    }
  }

  Html.join(lines)
}

fn choice_row(question: Question, choice: ChoiceIndex, style: Style) -> Html {
  var picture = pictures.panel(question.choices.panels[choice], style)
  if choice == question.answer { picture.add(pictures.highlight(style)) }

  (summary, faults) = verdict(question, choice)
  "<g class=\"choice\">{scaled(0.7, picture)}{verdict_lines(summary, faults)}</g>"
}

// Returns all of a key but the two lines at its top.
pub fn body(question: Question, style: Style) -> List<Html> {
  var parts: List<Html> = [
    at(60, 140, finished_square(question, style)),
    at(
      rules_left,
      rules_top,
      rules_column(question.rules, question.visible, question.missing_panel()),
    ),
    line_across(dividing_line),
  ]
  for choice in 0..8 {
    left = 60 + choice % 2 * choice_width
    top = 576 + choice / 2 * choice_height
    parts.push(at(left, top, choice_row(question, choice, style)))
  }

  parts
}

pub fn draw(name: Str, question: Question) -> Text {
  top: List<Html> = [
    heading(60, 76, 28, "The answer is {letter(question.answer)}"),
    text(60, 106, 16, "Key to question {name}"),
  ]
  loose_page.svg_file("Key to question {name}", top + body(question, :loose))
}
