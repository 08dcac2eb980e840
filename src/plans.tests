// Rules and plans for tests.
import ./maker { Plan }
import ./panels { Feature }
import ./rules { Direction, Pattern, Rule, applies }

// Every rule that a question can give to a feature.
pub fn askable_rules(feature: Feature) -> List<Rule> {
  patterns: List<Pattern> = match feature {
    :shape | :shading => [:same, :one_of_each, :increase, :decrease]
    :count => [:same, :one_of_each, :increase, :decrease, :sum, :difference]
    :places => [:overlay, :cancel, :common, :erase, :turn]
  }

  patterns.flat_map(pattern => Direction.all.map(direction => Rule { feature, pattern, direction }))
}

pub fn plan(shape: Pattern, figures: Pattern, shading: Pattern, direction: Direction) -> Plan {
  feature: Feature = if applies(figures, :count) { :count } else { :places }
  [
    Rule { feature: :shape, pattern: shape, direction },
    Rule { feature, pattern: figures, direction },
    Rule { feature: :shading, pattern: shading, direction },
  ]
}
