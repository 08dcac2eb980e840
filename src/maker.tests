import random
import ./panels { Feature }
import ./rules { Direction, Pattern, applies }

fn plan(shape: Pattern, figures: Pattern, shading: Pattern, direction: Direction) -> Plan {
  feature: Feature = if applies(figures, :count) { :count } else { :places }
  [
    Rule { feature: :shape, pattern: shape, direction },
    Rule { feature, pattern: figures, direction },
    Rule { feature: :shading, pattern: shading, direction },
  ]
}

fn simple_pattern() -> Pattern { each(Pattern.same, :one_of_each, :increase, :decrease) }

test "every mix of rules makes a question" {
  rules = plan(simple_pattern(), each(Pattern.all), simple_pattern(), each(Direction.all))
  var rng = random.new(7)
  question = make(edit rng, rules)
  for rule in rules {
    expect rule.predict(question.visible) == question.missing_panel().value(rule.feature)
  }
}

// These plans have the fewest squares to choose from, so they're the likeliest to have an answer
// for which every draft is discarded.
test "a plan of three steady changes always finds a square" {
  pattern = each(Pattern.increase, :decrease)
  var rng = random.new(7)
  rules = plan(pattern, pattern, pattern, :rows)
  for _ in 0..300 { expect make(edit rng, rules).rules == rules }
}

// A guesser who never looks at the square should be right one time in eight, which is 500 of 4,000
// with a standard deviation of 21.
test "guessing from the choices alone does no better than chance" {
  rules = plan(:increase, each(Pattern.increase, :sum, :difference, :overlay), :decrease, :rows)
  var rng = random.new(7), by_letter = [0; 8], by_rank = [0; 8]
  for _ in 0..4000 {
    question = make(edit rng, rules)
    by_letter[question.answer] += 1

    // This covers "most figures, most corners and darkest", and each of its opposites.
    ranked = question.choices.panels.sorted_by(
      panel => (panel.value(:count), panel.places, panel.shape.corners, panel.shading.darkness)
    )
    by_rank[ranked.find(question.missing_panel()) else panic("it's a choice")] += 1
  }

  expect by_letter.all(wins => 400 <= wins <= 600)
  expect by_rank.all(wins => 400 <= wins <= 600)
}

test "when shape and shading are both one of each, a shape doesn't tell its shading" (seed: Int) {
  var rng = random.new(seed)
  question = make(edit rng, plan(:one_of_each, :one_of_each, :one_of_each, :rows))
  expect Set.of(question.visible.map(panel => (panel.shape, panel.shading))).size == 8
}

// How often a guesser is right who picks at random among the choices with the highest score.
fn win_rate(rules: Plan, score: fn(Visible, Panel) -> Int) -> F64 {
  var rng = random.new(7), wins = 0.0
  for _ in 0..500 {
    question = make(edit rng, rules)
    scores = question.choices.panels.map(panel => score(question.visible, panel))
    mine = scores[question.answer]
    if scores.max() == mine { wins += 1.0 / F64(scores.count(other => other == mine)) }
  }

  wins / 500.0
}

// How many of the visible panels have this one's shape, count and shading.
fn sightings(visible: Visible, panel: Panel) -> List<Int> {
  [Feature.shape, :count, :shading].map(
    feature => visible.count(seen => seen.value(feature) == panel.value(feature))
  )
}

test "picking the rarest features, or crossing out new ones, is wrong two times in three" {
  rules = plan(each(Pattern.same, :one_of_each), :increase, each(Pattern.same, :one_of_each), :rows)
  expect win_rate(rules, (visible, panel) => -sightings(visible, panel).sum()) < 0.33
  expect win_rate(rules, (visible, panel) => sightings(visible, panel).count(n => n > 0)) < 0.33
}
