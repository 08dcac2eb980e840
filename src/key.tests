import random
import ./maker
import ./panels { Feature, Value }
import ./plans { askable_rules }
import ./rules { Direction, Pattern }
import ./squares { white_circles, with_values }
import ./tracks

fn sample(seed: Int) -> Question {
  var rng = random.new(seed)
  maker.start(edit rng, [
    Rule { feature: :shape, pattern: :one_of_each, direction: :rows },
    Rule { feature: :places, pattern: :overlay, direction: :columns },
    Rule { feature: :shading, pattern: :increase, direction: :rows },
  ]).finish()
}

test "the key names the answer, states three rules and judges every choice" (seed: Int) {
  question = sample(seed)
  svg = draw("7-1", question)
  expect svg.contains(">The answer is {letter(question.answer)}<")
  expect svg.contains(">{letter(question.answer)} is right<") and svg.count(" is right<") == 1
  expect svg.count("class=\"panel\"") == 9 + 8
  expect svg.count(">Along each row, ") == 2 and svg.count(">Down each column, ") == 1
  expect svg.count(" breaks 1 rule<") == 3
  expect svg.count(" breaks 2 rules<") == 3
  expect svg.count(" breaks 3 rules<") == 1
  expect svg.count(">Shape: ") == 4 and svg.count(">Shading: ") == 4
}

// A letter's width in Helvetica and Arial, in thousandths of the font's size.
table letter_width(c: Char) -> Int {
  '\''                                   => 191
  'i' or 'j' or 'l'                      => 222
  ' ' or ',' or '.' or ':' or 'f' or 't' => 278
  '-' or '(' or ')' or 'r'               => 333
  'c' or 'k' or 's' or 'v' or 'x' or 'y' or 'z' => 500
  'w'                                    => 722
  'm'                                    => 833
  'a'..='z' or '0'..='9'                 => 556
  'T'                                    => 611
  'A' or 'P' or 'S'                      => 667
  'C' or 'D' or 'H'                      => 722
  else                                   => 1015  // Nothing is wider.
}

// How far to the right and down some lines of SVG text reach, with the tails of their letters.
data Reach { right: Int, bottom: Int }

fn reach(lines: Html) -> Reach {
  var right = 0, bottom = 0
  for element in lines.xml().split_text("<text ").list()[1..] {
    (attributes, some(rest)) = element.cut('>') else panic("the tag isn't closed")
    [x, y, size] = attributes.split('"').filter_map(part => part.to_int())
      else panic("a line has a place and a size")
    words = rest.cut('<').0.replace("&#39;", "'")
    right = max(right, x + (words.char_list().sum(letter_width) * size).ceil_div(1000))
    bottom = max(bottom, y + size.ceil_div(4))
  }

  Reach { right, bottom }
}

// A rule, with one feature's values in a square that obeys it.
data Example { rule: Rule, values: [Value; 8], end: Value }

// Returns an example of each thing that a key can say about a rule. The words depend on the first
// and last lines, or for places, just on the ending.
fn examples(rule: Rule) -> List<Example> {
  var rng = random.new(1), found = List<Example>()
  ends = tracks.endings(rule)
  if rule.feature == :places {
    return ends.map(end => Example { rule, values: tracks.invent(edit rng, rule, end, none), end })
  }

  // Any value can end a line that stays the same.
  drawable = tracks.endings(Rule { ..rule, pattern: :same })
  starts = drawable.flat_map(a => drawable.map(b => (a, b)))
  for (a, b) in starts {
    for c in drawable {
      if rule.predict(with_values(rule.feature, laid_out(rule, a, b, c, a, b))) != c { continue }
      for (x, y) in starts {
        values = laid_out(rule, a, b, c, x, y)
        predicted = rule.predict(with_values(rule.feature, values))
        end = ends.first_where(end => predicted == end) else continue
        found.push(Example { rule, values, end })
      }
    }
  }

  found
}

// Two lines of a, b, c, and one that starts x, y.
fn laid_out(rule: Rule, a: Value, b: Value, c: Value, x: Value, y: Value) -> [Value; 8] {
  match rule.direction {
    :rows => [a, b, c, a, b, c, x, y]
    :columns => [a, a, x, b, b, y, c, c]
  }
}

fn column_of(chosen: [Example]) -> Html {
  var visible = [white_circles(1); 8], answer = white_circles(1)
  for example in chosen {
    feature = example.rule.feature
    for i, value in example.values { visible[i] = visible[i].having(feature, value) }
    answer = answer.having(feature, example.end)
  }

  rules_column(chosen.map(example => example.rule), visible, answer)
}

// A printer may leave out the last 10 mm of the paper.
const printable_width = layout.page_width - 40

test "whatever the rules say, they stay above the dividing line and on the paper" {
  set_time_limit(120s)
  var tallest = List<Example>()
  for feature in [Feature.shape, each(Feature.count, :places), :shading] {
    all = askable_rules(feature).flat_map(examples)
    reaches = all.map(example => reach(column_of([example])))
    expect reaches.all(extent => rules_left + extent.right <= printable_width)
    tallest.push(all[reaches.find_max_by(extent => extent.bottom) else panic("there are examples")])
  }

  expect rules_top + reach(column_of(tallest)).bottom < dividing_line
}

// Returns each thing that a key can say is wrong with a feature.
fn all_faults(feature: Feature) -> List<Text> {
  ends = Set.of(askable_rules(feature).flat_map(tracks.endings)).keys()
  var faults = Set<Text>()
  for end in ends {
    answer = white_circles(1).having(feature, end)
    for decoy in ends.filter(other => tracks.is_near(feature, end, other)) {
      faults.add(sentences.fault(feature, answer.having(feature, decoy), answer))
    }
  }

  faults.keys()
}

test "whatever a choice's faults are, they stay clear of the next choices" {
  summary = "H breaks 3 rules"
  var tallest = List<Text>()
  for feature in [Feature.shape, each(Feature.count, :places), :shading] {
    faults = all_faults(feature)
    reaches = faults.map(fault => reach(verdict_lines(summary, [fault])))
    expect reaches.all(extent => extent.right < choice_width)
    tallest.push(
      faults[reaches.find_max_by(extent => extent.bottom) else panic("there are faults")]
    )
  }

  expect reach(verdict_lines(summary, tallest)).bottom < choice_height
}
