// The pages of a paper that the tutor keeps: a marking list, and then each question's key.
import markup
import ./choices { letter }
import ./key
import ./layout { at, heading, line_across, text }
import ./levels { Level }
import ./mixes { Mix }
import ./questions { Question }
import ./rules { Rule }

data Column { title: Text, left: Int }

const columns: [Column; 6] = [
  Column { title: "Question", left: 60 },
  Column { title: "Answer", left: 140 },
  Column { title: "Level", left: 212 },
  Column { title: "Shape", left: 292 },
  Column { title: "Count", left: 456 },
  Column { title: "Shading", left: 620 },
]

// Returns a rule as the command line spells it, with a mark if it runs down the columns.
fn rule_name(rule: Rule) -> Text {
  name = rule.pattern.name.replace("_", "-")
  match rule.direction {
    :rows => name
    :columns => "{name} (columns)"
  }
}

fn marking_line(number: Int, level: Level, question: Question) -> Html {
  [shape, count, shading] = question.rules
  words: [Text; 6] = [
    "{number}",
    letter(question.answer),
    level.name,
    rule_name(shape),
    rule_name(count),
    rule_name(shading),
  ]
  cells = List.filled_by(columns.size, i => text(columns[i].left, 0, 13, words[i]))
  "<g class=\"marking-line\">{cells}</g>\n"
}

fn scores(mix: Mix) -> Html {
  var blanks = List<Html>()
  for i, level in Level.all.filter(level => mix.share(level) > 0) {
    blanks.push(text(i * 250, 0, 22, "{level.title} __ / {mix.share(level)}"))
  }

  "<g class=\"scores\">{blanks}</g>"
}

// The lines close up to fit in this height, which leaves 4 mm for each of the longest paper's.
const list_top = 112
const list_height = 960

fn marking_list(mix: Mix, set: [Question]) -> Html {
  // Each question has one line, under the number of its place in the list.
  claim before marking_line(number, level, listed) {
    number == marking_line.calls.size + 1
      and level == mix.level_of(number)
      and listed == set[number - 1]
  }

  claim marking_line.calls.size == set.size

  var parts: List<Html> = [heading(60, 76, 28, "Marking list")]
  for column in columns {
    parts.push(heading(column.left, list_top - 6, 13, column.title))
  }

  parts.push(line_across(list_top))

  pitch = min(28, list_height / set.size)
  for i, question in set {
    bottom = list_top + (i + 1) * pitch
    parts.push(at(0, bottom - pitch / 2 + 4, marking_line(i + 1, mix.level_of(i + 1), question)))

    // A line under every fifth question guides the eye across the page.
    if (i + 1) % 5 == 0 { parts.push(line_across(bottom)) }
  }

  parts.push(at(60, list_top + list_height + 38, scores(mix)))
  Html.join(parts)
}

fn key_page(number: Int, question: Question) -> Html {
  top: List<Html> = [
    heading(60, 76, 28, "Key to question {number}"),
    heading(60, 110, 20, "The answer is {letter(question.answer)}"),
  ]
  Html.join(top + key.body(question, :paper))
}

pub fn pages(mix: Mix, set: [Question]) -> List<Html> {
  require set.size == mix.total()

  // Each question has one key, under the number of its place in the list.
  claim before key_page(number, drawn) {
    number == key_page.calls.size + 1 and drawn == set[number - 1]
  }

  claim key_page.calls.size == set.size

  var all: List<Html> = [marking_list(mix, set)]
  for i, question in set { all.push(key_page(i + 1, question)) }
  all
}
