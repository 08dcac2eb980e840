// How well a student can do by a trick, without working out the rules. Chance is 12.5%.
import random
import ./choices { letter }
import ./levels { Request }
import ./maker { Plan }
import ./named_rules { NamedRules }
import ./panels { Feature, Panel }
import ./plans { plan }
import ./questions { Question }
import ./rules { Pattern, Visible }
import ./sets { set_of, three_increases }

type Trick =
  | most_common   // The most matches among the visible panels.
  | rarest        // The fewest.
  | nothing_new   // The most features that are seen at all.
  | unlike_lines  // The fewest matches among the four panels of the last row and column.
  | seen_twice    // The most features that are seen exactly twice.

// How many of the panels have this one's shape, count and shading.
fn sightings(panels: [Panel], choice: Panel) -> List<Int> {
  [Feature.shape, :count, :shading].map(
    feature => panels.count(seen => seen.value(feature) == choice.value(feature))
  )
}

fn score(trick: Trick, visible: Visible, choice: Panel) -> Int {
  match trick {
    :most_common => sightings(visible, choice).sum()
    :rarest => -sightings(visible, choice).sum()
    :nothing_new => sightings(visible, choice).count(times => times > 0)
    :unlike_lines => -sightings([visible[2], visible[5], visible[6], visible[7]], choice).sum()
    :seen_twice => sightings(visible, choice).count(times => times == 2)
  }
}

// How often a trick is right, if the student picks at random among the choices that it ties.
fn percent_right(trick: Trick, set: [Question]) -> F64 {
  wins = set.sum(question => {
    scores = question.choices.panels.map(choice => score(trick, question.visible, choice))
    mine = scores[question.answer]
    if scores.max() == mine { 1.0 / F64(scores.count(other => other == mine)) } else { 0.0 }
  })

  100.0 * wins / F64(set.size)
}

// README.md has this table. On 3,000 questions, a rate's standard deviation is under one point.
test "each trick is right as often as README.md says" {
  set_time_limit(120s)
  (request, percents) = each(
    (Request { level: :easy }, [3, 21, 22, 13, 59]),
    (Request { level: :medium }, [5, 23, 12, 31, 27]),
    (Request { level: :hard }, [6, 19, 12, 40, 26]),
    (three_increases, [4, 29, 5, 70, 13]),
    (Request { level: :easy, named: NamedRules { count: :same } }, [0, 15, 33, 0, 100]),
  )
  set = set_of(request, 7, 3000)
  for i, trick in Trick.all {
    expect (percent_right(trick, set) - F64(percents[i])).abs() < 3.0
  }
}

fn questions_for(rules: Plan, count: Size) -> List<Question> {
  var rng = random.new(7)
  List.filled_by(count, _ => maker.start(edit rng, rules).finish())
}

test "picking the rarest features, or crossing out new ones, is wrong two times in three" {
  rules = plan(each(Pattern.same, :one_of_each), :increase, each(Pattern.same, :one_of_each), :rows)
  set = questions_for(rules, 500)
  expect percent_right(:rarest, set) < 33.0
  expect percent_right(:nothing_new, set) < 33.0
}

// A guesser who never looks at the square should be right one time in eight, which is 500 of 4,000
// with a standard deviation of 21.
test "guessing from the choices alone does no better than chance" {
  rules = plan(:increase, each(Pattern.increase, :sum, :difference, :overlay), :decrease, :rows)
  var by_letter = [0; 8], by_rank = [0; 8]
  for question in questions_for(rules, 4000) {
    by_letter[question.answer] += 1

    // This covers "most figures, most corners and darkest", and each of its opposites.
    ranked = question.choices.panels.sorted_by(
      panel => (panel.value(:count), panel.places, panel.shape.corners, panel.shading.darkness)
    )
    by_rank[ranked.find(question.missing_panel()) else panic("it's a choice")] += 1
  }

  expect by_letter.all(wins => 400 <= wins <= 600)
  expect by_rank.all(wins => 400 <= wins <= 600)
}

test "a question whose first square gives its places away gets another, and keeps its letter" {
  question = set_of(Request { level: :medium }, 4711, 1887)[1886]
  scores = question.choices.panels.map(
    choice => question.visible.count(seen => seen.shape == choice.shape)
      + question.visible.count(seen => seen.places == choice.places)
      + question.visible.count(seen => seen.shading == choice.shading)
  )
  expect letter(question.answer) == "G"
  expect scores.count(score => score >= scores[question.answer]) > 1
}
