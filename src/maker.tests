import random
import ./chance { is_at_least_one_in }
import ./panels { Feature }
import ./plans { askable_rules, plan }
import ./rules { Direction, Pattern, applies }
import ./squares { with_values }

fn simple_pattern() -> Pattern { each(Pattern.same, :one_of_each, :increase, :decrease) }

test "every plan of rules makes a question" {
  rules = plan(simple_pattern(), each(Pattern.all), simple_pattern(), each(Direction.all))
  var rng = random.new(7)
  question = start(edit rng, rules).finish()
  for rule in rules {
    expect rule.predict(question.visible) == question.missing_panel().value(rule.feature)
  }
}

// These plans have the fewest squares to choose from, so they're the likeliest to have an answer
// for which every draft is discarded.
test "a plan of three steady changes always finds a square" {
  pattern = each(Pattern.increase, :decrease)
  var rng = random.new(7)
  rules = plan(pattern, pattern, pattern, :rows)
  for _ in 0..300 { expect start(edit rng, rules).finish().rules == rules }
}

// A rule, with the answer's value of its feature and the other value that the choices offer.
data Offer { rule: Rule, end: Value, decoy: Value }

fn all_offers(feature: Feature) -> List<Offer> {
  askable_rules(feature).flat_map(rule => {
    ends = tracks.endings(rule)
    ends.flat_map(end => {
      decoys = ends.filter(other => tracks.is_near(feature, end, other))

      // A wrong set of places is never shown on purpose, so one of each count stands for all.
      var counts = Set<Int>()
      used = decoys.filter(decoy => feature != :places or counts.add(decoy.count_ones()))
      used.map(decoy => Offer { rule, end, decoy })
    })
  })
}

// Whether no known rule about this track's feature disagrees with its ending, and no reading leads
// to its decoy. That stands for other sets of places, so a mirror mustn't lead to any wrong one.
fn is_clear(offer: Offer, values: [Value; 8]) -> Bool {
  feature = offer.rule.feature
  visible = with_values(feature, values)
  answer = blank.having(feature, offer.end)
  wrong_count = blank.having(feature, offer.decoy).value(:count)
  is_arguable = Reading.all.any(reading => Direction.all.any(direction => {
    value = reading.predict(direction, visible) else return false
    reading.is_tried([offer.rule])
      and value != answer.value(reading.feature)
      and (reading.feature == :places or value == wrong_count)
  }))

  if is_arguable { return false }

  shown: List<Feature> = if feature is :count | :places { [:count, :places] } else { [feature] }
  shown.all(other => Pattern.all.all(pattern => Direction.all.all(direction => {
    predicted = Rule { feature: other, pattern, direction }.predict(visible)
    not applies(pattern, other) or predicted is none or predicted == answer.value(other)
  })))
}

fn invent_for(edit rng: Rng, offer: Offer) -> [Value; 8] {
  invent_track(edit rng, offer.rule, offer.end, offer.decoy)
}

// A draft's three tracks are drawn separately, and it passes if each does what one of the next
// three tests asks. So for any plan and choices, at least one draft in 1,000 passes, and the chance
// that all of `max_drafts` fail is below 10^-43.
test "one shape track in ten is clear, and has the decoy at least as often as the answer" {
  var rng = random.new(1)
  for offer in all_offers(:shape) {
    expect is_at_least_one_in(10, () => {
      values = invent_for(edit rng, offer)
      is_clear(offer, values)
        and values.count(value => value == offer.decoy) >= values.count(value => value == offer.end)
    })
  }

  expect max_drafts >= 100 * 1000
}

test "one track of counts or places in ten is clear" {
  set_time_limit(120s)
  var rng = random.new(1)
  for offer in all_offers(each(Feature.count, :places)) {
    expect is_at_least_one_in(10, () => is_clear(offer, invent_for(edit rng, offer)))
  }
}

test "one shading track in ten is clear, and out of step with the shapes" {
  // These are the only two ways to lay out one of each, but for the names of the shapes.
  corners: [Value; 8] = each([3, 4, 5, 4, 5, 3, 5, 3], [3, 4, 5, 5, 3, 4, 4, 5])
  var rng = random.new(1), visible = with_values(:shape, corners)
  for offer in all_offers(:shading) {
    rules = plan(:one_of_each, :same, offer.rule.pattern, offer.rule.direction)
    expect is_at_least_one_in(10, () => {
      values = invent_for(edit rng, offer)
      for i, value in values { visible[i] = visible[i].having(:shading, value) }
      is_clear(offer, values) and not is_in_lockstep(rules, visible)
    })
  }
}

// Deals the choices that three offers make, and searches for a square.
fn square_for(edit rng: Rng, offers: [Offer; 3], taken: [Visible]) -> Visible {
  var right = blank, wrong = blank
  for offer in offers {
    right = right.having(offer.rule.feature, offer.end)
    wrong = wrong.having(offer.rule.feature, offer.decoy)
  }

  dealt = Choices.deal(edit rng, right, wrong)
  answer = dealt.panels.find(right) else panic("it wasn't dealt")
  question = lead_to(
    edit rng,
    [offers[0].rule, offers[1].rule, offers[2].rule],
    dealt,
    answer,
    Reading.all,
    taken,
  ).finish()
  expect question.missing_panel() == right
  question.visible
}

// The same, through the real search. Each offer of a count or of places gets at least two turns.
test "every offer of shapes, with every offer of shadings, leads to a question" {
  set_time_limit(120s)
  figures = all_offers(:count) + all_offers(:places)
  shadings = all_offers(:shading)
  var rng = random.new(1), made = 0
  for shape in all_offers(:shape) {
    for shading in shadings {
      offers = [shape, figures[made % figures.size], shading]
      expect square_for(edit rng, offers, []).all(panel => panel.places != 0)
      made += 1
    }
  }

  expect made == 176 * 104 and figures.size == 288 + 7904
}

// Whether at least this many different tracks turn up for an offer, and are clear.
fn has_clear_tracks(edit rng: Rng, offer: Offer, wanted: Int) -> Bool {
  var found = Set<[Value; 8]>()
  for _ in 0..30 * wanted {
    values = invent_for(edit rng, offer)
    if is_clear(offer, values) { found.add(values) }
    if found.size == wanted { return true }
  }

  false
}

// With one good track of shapes, that makes 36 squares. Only questions with the same missing panel
// can take them, and no panel is the answer as often as one time in 29. So the chance that a set
// uses them up is below 10^-10. The fewest are for counts that increase to 4.
test "every offer has 18 clear tracks of counts or places, or two of shadings" {
  set_time_limit(120s)
  (feature, wanted) = each((Feature.count, 18), (Feature.places, 18), (Feature.shading, 2))
  var rng = random.new(1)
  for offer in all_offers(feature) { expect has_clear_tracks(edit rng, offer, wanted) }
}

// The same, through the real search, for the plans that have the fewest squares.
test "every offer of three steady changes leads to 36 different squares" {
  set_time_limit(120s)
  rules =
    plan(each(Pattern.increase, :decrease), each(Pattern.increase, :decrease), :increase, :rows)
  offers = rules.map(rule => all_offers(rule.feature).filter(offer => offer.rule == rule))
  var rng = random.new(1)
  for shape in offers[0] {
    for count in offers[1] {
      for shading in offers[2] {
        var taken = List<Visible>()
        for _ in 0..36 {
          taken.push(square_for(edit rng, [shape, count, shading], taken))
        }

        expect Set.of(taken).size == 36
      }
    }
  }
}

test "when shape and shading are both one of each, a shape doesn't tell its shading" (seed: Int) {
  var rng = random.new(seed)
  question = start(edit rng, plan(:one_of_each, :one_of_each, :one_of_each, :rows)).finish()
  expect Set.of(question.visible.map(panel => (panel.shape, panel.shading))).size == 8
}
