// Turns what the tutor asks for into questions, and chooses which rules each one hides.
import random { Rng }
import xxh
import ./history
import ./maker { Plan, Search }
import ./named_rules { BasicPattern, NamedRules }
import ./panels { Feature }
import ./questions { Question }
import ./rules { Direction, Pattern, Rule, Visible, applies }
import ./tracks { pick }

pub table Level | title: Str {
  easy          | "Easy"
  medium        | "Medium"
  hard          | "Hard"
}

// What the tutor asks for. The level chooses each rule that isn't named.
pub data Request { level: Level, named: NamedRules = NamedRules {} }

fn basic_patterns(level: Level) -> List<BasicPattern> {
  match level {
    :easy => [:same, :one_of_each]
    :medium => [:same, :one_of_each, :increase, :decrease]
    :hard => [:one_of_each, :increase, :decrease]
  }
}

pub fn count_patterns(level: Level) -> List<Pattern> {
  match level {
    :easy => [:one_of_each, :increase, :decrease]
    :medium => [:increase, :decrease, :sum, :overlay]
    :hard => [:sum, :difference, :overlay, :cancel, :common, :erase, :turn]
  }
}

fn direction(edit rng: Rng, level: Level) -> Direction {
  match level {
    :easy | :medium => :rows
    :hard => pick(edit rng, Direction.all)
  }
}

// Whether a plan has a known rule for each feature, with each pattern that the tutor named.
pub spec fn Request.is_met_by(self, plan: Plan) -> Bool {
  [shape, figures, shading] = plan
  shape.feature == :shape
    and figures.feature is :count | :places
    and shading.feature == :shading
    and (every rule in plan { applies(rule.pattern, rule.feature) })
    and (@named.shape is none or @named.shape?.pattern == shape.pattern)
    and (@named.count is none or @named.count == figures.pattern)
    and (@named.shading is none or @named.shading?.pattern == shading.pattern)
}

pub fn Request.plan(self, edit rng: Rng) -> Plan {
  claim @is_met_by(result)

  shape = @named.shape else pick(edit rng, basic_patterns(@level))
  count = @named.count else pick(edit rng, count_patterns(@level))
  shading = @named.shading else pick(edit rng, basic_patterns(@level))
  figures: Feature = if applies(count, :count) { :count } else { :places }
  [
    Rule { feature: :shape, pattern: shape.pattern, direction: direction(edit rng, @level) },
    Rule { feature: figures, pattern: count, direction: direction(edit rng, @level) },
    Rule { feature: :shading, pattern: shading.pattern, direction: direction(edit rng, @level) },
  ]
}

// Each question has its own stream, so asking for more leaves the earlier ones as they were. It
// depends on the whole request, or one set's keys would give away the answers to another.
fn Request.stream(self, seed: Int, number: Int) -> Rng {
  // Tutors rely on this request keeping the questions that it has always made.
  if self == (Request { level: :medium }) { return random.stream(seed, number) }

  // Any change to this text gives every other request new questions.
  random.new(xxh.xxh64("{seed} {number} {@level.name} {@named.stream_text()}"))
}

// Starts the search for the question with this number, counting from 1.
pub fn Request.original(self, seed: Int, number: Int) -> Search {
  claim @is_met_by(result.draft.rules)

  var rng = @stream(seed, number)
  plan = @plan(edit rng)
  maker.start(edit rng, plan)
}

// A set's first 200 questions all have different squares. After that, one may repeat.
pub const without_repeats = 200

pub fn Request.originals(self, seed: Int) -> List<Search> {
  claim result.size == without_repeats
  claim every search in result { @is_met_by(search.draft.rules) }
  claim every i, search in result { search.draft == @original(seed, i + 1).draft }

  List.filled_by(without_repeats, i => @original(seed, i + 1))
}

// The questions that a request makes from one seed. `opening` has the first 200. They're made
// together, whichever are wanted, since the square that one gets depends on the others.
pub type LooseSet {
  pub readonly request: Request,
  pub readonly seed: Int,
  pub readonly opening: List<Question>,
}
  claim @opening.size == without_repeats
  claim every question in @opening { @request.is_met_by(question.rules) }
  claim every i in 0..@opening.size, j in 0..i { @opening[i].visible != @opening[j].visible }

pub fn Request.set(self, seed: Int) -> LooseSet uses nothing {
  claim terminates
  claim result.request == self and result.seed == seed
  claim result.opening == history.settle(@originals(seed), handed_out: :originals)

  opening = history.settle(@originals(seed), handed_out: :originals)
  LooseSet { request: self, seed, opening }
}

// Returns the question with this number, counting from 1.
pub fn LooseSet.question(self, number: Int) -> Question uses nothing {
  require number >= 1
  claim terminates
  claim @request.is_met_by(result.rules)
  claim if number <= without_repeats { result == @opening[number - 1] }

  // A later one is settled by itself, so it may be a repeat.
  claim if number > without_repeats {
    result == history.settle([@request.original(@seed, number)], handed_out: :originals)[0]
  }

  if number <= without_repeats { return @opening[number - 1] }
  history.settle([@request.original(@seed, number)], handed_out: :originals)[0]
}
