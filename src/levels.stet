// Chooses which rules a question hides, from its level and the rules that the tutor named.
import random { Rng }
import ./maker { Plan }
import ./named_rules { BasicPattern, NamedRules }
import ./panels { Feature }
import ./rules { Direction, Pattern, Rule, applies }
import ./tracks { pick }

pub table Level | title: Str {
  easy          | "Easy"
  medium        | "Medium"
  hard          | "Hard"
}

// What the tutor asks for. The level chooses each rule that isn't named.
pub data Request { level: Level, named: NamedRules = NamedRules {} }

fn basic_patterns(level: Level) -> List<BasicPattern> {
  match level {
    :easy => [:same, :one_of_each]
    :medium => [:same, :one_of_each, :increase, :decrease]
    :hard => [:one_of_each, :increase, :decrease]
  }
}

pub fn count_patterns(level: Level) -> List<Pattern> {
  match level {
    :easy => [:one_of_each, :increase, :decrease]
    :medium => [:increase, :decrease, :sum, :overlay]
    :hard => [:sum, :difference, :overlay, :cancel, :common, :erase, :turn]
  }
}

fn direction(edit rng: Rng, level: Level) -> Direction {
  match level {
    :easy | :medium => :rows
    :hard => pick(edit rng, Direction.all)
  }
}

// Whether a plan has a known rule for each feature, with each pattern that the tutor named.
pub spec fn Request.is_met_by(self, plan: Plan) -> Bool {
  [shape, figures, shading] = plan
  shape.feature == :shape
    and figures.feature is :count | :places
    and shading.feature == :shading
    and (every rule in plan { applies(rule.pattern, rule.feature) })
    and (@named.shape is none or @named.shape?.pattern == shape.pattern)
    and (@named.count is none or @named.count == figures.pattern)
    and (@named.shading is none or @named.shading?.pattern == shading.pattern)
}

pub fn Request.plan(self, edit rng: Rng) -> Plan {
  claim @is_met_by(result)

  shape = @named.shape else pick(edit rng, basic_patterns(@level))
  count = @named.count else pick(edit rng, count_patterns(@level))
  shading = @named.shading else pick(edit rng, basic_patterns(@level))
  figures: Feature = if applies(count, :count) { :count } else { :places }
  [
    Rule { feature: :shape, pattern: shape.pattern, direction: direction(edit rng, @level) },
    Rule { feature: figures, pattern: count, direction: direction(edit rng, @level) },
    Rule { feature: :shading, pattern: shading.pattern, direction: direction(edit rng, @level) },
  ]
}
