// Turns what the tutor asks for into questions, and chooses which rules each one hides.
part proofs/levels

import random { Rng }
import xxh
import ./maker { Made, Plan }
import ./panels { Feature }
import ./questions { Question }
import ./rules { Direction, Pattern, Rule, Visible, applies }
import ./tracks { pick }

pub table Level | title: Str {
  easy          | "Easy"
  medium        | "Medium"
  hard          | "Hard"
}

// The patterns that a question may give to its shape or its shading.
pub table BasicPattern | pattern: Pattern {
  same                 | :same
  one_of_each          | :one_of_each
  increase             | :increase
  decrease             | :decrease
}

// What the tutor asks for. The level chooses each pattern that isn't given.
pub data Request {
  level: Level,
  shape: BasicPattern? = none,
  count: Pattern? = none,
  shading: BasicPattern? = none,
}

fn basic_patterns(level: Level) -> List<BasicPattern> {
  match level {
    :easy => [:same, :one_of_each]
    :medium => [:same, :one_of_each, :increase, :decrease]
    :hard => [:one_of_each, :increase, :decrease]
  }
}

pub fn count_patterns(level: Level) -> List<Pattern> {
  match level {
    :easy => [:one_of_each, :increase, :decrease]
    :medium => [:increase, :decrease, :sum, :overlay]
    :hard => [:sum, :difference, :overlay, :cancel, :common, :erase, :turn]
  }
}

fn direction(edit rng: Rng, level: Level) -> Direction {
  match level {
    :easy | :medium => :rows
    :hard => pick(edit rng, Direction.all)
  }
}

// Whether a plan has a known rule for each feature, with each pattern that the tutor named.
pub spec fn Request.is_met_by(self, plan: Plan) -> Bool {
  [shape, figures, shading] = plan
  shape.feature == :shape
    and figures.feature is :count | :places
    and shading.feature == :shading
    and (every rule in plan { applies(rule.pattern, rule.feature) })
    and (@shape is none or @shape?.pattern == shape.pattern)
    and (@count is none or @count == figures.pattern)
    and (@shading is none or @shading?.pattern == shading.pattern)
}

pub fn Request.plan(self, edit rng: Rng) -> Plan {
  claim @is_met_by(result)

  shape = @shape else pick(edit rng, basic_patterns(@level))
  count = @count else pick(edit rng, count_patterns(@level))
  shading = @shading else pick(edit rng, basic_patterns(@level))
  figures: Feature = if applies(count, :count) { :count } else { :places }
  [
    Rule { feature: :shape, pattern: shape.pattern, direction: direction(edit rng, @level) },
    Rule { feature: figures, pattern: count, direction: direction(edit rng, @level) },
    Rule { feature: :shading, pattern: shading.pattern, direction: direction(edit rng, @level) },
  ]
}

// Each question has its own stream, so asking for more leaves the earlier ones as they were. It
// depends on the whole request, or one set's keys would give away the answers to another.
fn Request.stream(self, seed: Int, number: Int) -> Rng {
  // Tutors rely on this request keeping the questions that it has always made.
  if self == (Request { level: :medium }) { return random.stream(seed, number) }

  // Any change to this text gives every other request new questions.
  named = "{@shape?.name else "-"} {@count?.name else "-"} {@shading?.name else "-"}"
  random.new(xxh.xxh64("{seed} {number} {@level.name} {named}"))
}

fn Request.make(self, seed: Int, number: Int, taken: [Visible]) -> Made {
  var rng = @stream(seed, number)
  plan = @plan(edit rng)
  maker.make(edit rng, plan, taken)
}

// Returns the square that a question has always had, unless that has a second answer.
fn Request.own_square(self, seed: Int, number: Int) -> Visible? {
  made = @make(seed, number, [])
  if made.is_mended { none } else { made.question.visible }
}

// A set's first 200 questions all have different squares. After that, one may repeat.
pub const without_repeats = 200

// Returns the question with this number, counting from 1, in the request's set for a seed.
// `earlier` has the squares of the questions before it, as far as the 200th.
pub fn Request.question(self, seed: Int, number: Int, earlier: [Visible]) -> Question uses nothing {
  claim terminates
  claim @is_met_by(result.rules)
  claim if number <= without_repeats { not earlier.has(result.visible) }

  // It keeps its own square, unless that would be a repeat.
  claim if @own_square(seed, number) is some(own)
      and (number > without_repeats or not earlier.has(own)) {
    result.visible == own
  }

  // If it gets another, that isn't a later question's own.
  claim if @own_square(seed, number) != result.visible {
    every later in number + 1..without_repeats + 1 { @own_square(seed, later) != result.visible }
  }

  // Whichever square it gets, it has the same choices, rules and letter.
  claim {
    alone = @make(seed, number, []).question
    (result.choices.panels, result.rules, result.answer)
      == (alone.choices.panels, alone.rules, alone.answer)
  }

  Made { question, is_mended } = @make(seed, number, [])
  is_kept = not is_mended and not earlier.has(question.visible)
  if is_kept or number > without_repeats { return question }

  // The later questions count even if they weren't asked for, or asking for more would change this
  // one.
  var taken = copy earlier
  for later in number + 1..without_repeats + 1 {
    invariant every done in number + 1..later {
      if @own_square(seed, done) is some(square) { taken.has(square) }
    }

    if @own_square(seed, later) is some(square) { taken.push(square) }
  }

  @make(seed, number, taken).question
}

// Whether a set begins with these squares, when each question is given the ones before it.
spec fn Request.begins_with(self, seed: Int, squares: [Visible]) -> Bool {
  last = squares.last() else return true
  earlier = squares[..squares.size - 1]
  @begins_with(seed, earlier)
    and @question(seed, squares.size, earlier) returns _
    and @question(seed, squares.size, earlier).visible == last
}

// Whether these are the squares of the set's questions before this one, as far as the 200th.
pub spec fn Request.leads_up_to(self, seed: Int, number: Int, squares: [Visible]) -> Bool {
  squares.size == min(number - 1, without_repeats) and @begins_with(seed, squares)
}

// Returns the `earlier` that a question needs. They're made again, since which square a question
// gets depends on those before it. That's never more than 200, however high the number is.
pub fn Request.squares_before(self, seed: Int, number: Int) -> List<Visible> uses nothing {
  require number >= 1
  claim @leads_up_to(seed, number, result)

  var squares = List<Visible>()
  for earlier in 1..min(number, without_repeats + 1) {
    squares.push(@question(seed, earlier, squares).visible)
  }

  squares
}
