import ./chance { is_at_least_one_in }
import ./plans { askable_rules }
import ./rules { Direction, Pattern }
import ./squares { with_values }

fn expect_leads_to(edit rng: Rng, rule: Rule, end: Value, to_show: Value?) -> [Value; 8] {
  values = invent(edit rng, rule, end, to_show)
  visible = with_values(rule.feature, values)
  expect rule.predict(visible) == end
  values
}

test "a rule about a number leads to each of its endings, and shows each decoy" {
  (feature, pattern) = each(
    (Feature.count, Pattern.sum),
    (Feature.count, Pattern.difference),
    (each(Feature.shape, :count, :shading), each(Pattern.same, :one_of_each, :increase, :decrease)),
  )
  rule = Rule { feature, pattern, direction: each(Direction.all) }
  var rng = random.new(1)
  for end in endings(rule) {
    decoys = endings(rule).filter(decoy => is_near(feature, end, decoy))
    expect not decoys.is_empty()
    for decoy in decoys {
      expect expect_leads_to(edit rng, rule, end, decoy).has(decoy)
    }
  }
}

test "a rule about places leads to each of its endings, with no empty panel" {
  pattern = each(Pattern.overlay, :cancel, :common, :erase, :turn)
  rule = Rule { feature: :places, pattern, direction: each(Direction.all) }
  ends = endings(rule)
  var rng = random.new(1)
  for end in ends {
    expect ends.any(other => is_near(:places, end, other))
    expect not expect_leads_to(edit rng, rule, end, none).has(0)
  }
}

test "the two endings that are offered differ by one figure" (seed: Int) {
  var rng = random.new(seed)
  (a, b) =
    pick_two_endings(edit rng, Rule { feature: :places, pattern: :overlay, direction: :rows })
  expect (a ^ b).count_ones() == (if a.count_ones() == b.count_ones() { 2 } else { 1 })
}

// At that rate, the chance that all of `max_tries` fail is below 10^-43.
test "for every rule, ending and decoy, at least one try in twenty works" {
  set_time_limit(120s)
  rule = each(Feature.all.flat_map(askable_rules))
  ends = endings(rule)
  var rng = random.new(1)
  for end in ends {
    var wishes: List<Value?> = [none]
    if rule.feature != :places {
      for decoy in ends.filter(other => is_near(rule.feature, end, other)) { wishes.push(decoy) }
    }

    for to_show in wishes {
      expect is_at_least_one_in(
        20,
        () => try_to_invent(edit rng, rule, ends, end, to_show) is not none,
      )
    }
  }

  expect max_tries >= 100 * 20
}
