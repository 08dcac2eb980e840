// Makes a question for a plan of three rules.
import random { Rng }
import ./choices { ChoiceIndex, Choices }
import ./panels { Panel, Value }
import ./questions { Draft, Question }
import ./rules { Rule, Visible }
import ./tracks

// A rule for the shape, one for the count or the places, and one for the shading.
pub type Plan = [Rule; 3]

// `is_mended` says that an earlier draft was discarded only because another reading of its counts
// led to a wrong choice. Tutors may have that draft's sheet, from before the readings were tried.
pub data Made { question: Question, is_mended: Bool }

// The three rules of a plan overwrite all of this.
const blank = Panel { shape: :circle, places: 0, shading: :white }

fn deal_choices(edit rng: Rng, plan: Plan) -> Choices {
  var one = blank, other = blank
  for rule in plan {
    (a, b) = tracks.pick_two_endings(edit rng, rule)
    one = one.having(rule.feature, a)
    other = other.having(rule.feature, b)
  }

  Choices.deal(edit rng, one, other)
}

// Whether to insist that the wrong choices' value appears in the square. If it always did, the
// answer would be the choice least like the visible panels. If it never did, a student could cross
// out whatever looks new. One time in four was measured to hold both tricks lowest. Sets of places
// hardly ever recur, so neither trick works on them.
fn shows_decoy(edit rng: Rng, rule: Rule) -> Bool { rule.feature != :places and rng.below(4) == 0 }

// Returns one feature's visible values. `end` is the answer's, and `decoy` is the other one
// offered.
fn invent_track(edit rng: Rng, rule: Rule, end: Value, decoy: Value) -> [Value; 8] {
  to_show: Value? = if shows_decoy(edit rng, rule) { decoy } else { none }
  tracks.invent(edit rng, rule, end, to_show)
}

fn invent_square(edit rng: Rng, plan: Plan, dealt: Choices, answer: Panel) -> Visible {
  var visible = [blank; 8]
  for rule in plan {
    end = answer.value(rule.feature)
    wrong = dealt.panels.first_where(panel => panel.value(rule.feature) != end)
      else panic("the choices offer two values of each feature")
    values = invent_track(edit rng, rule, end, wrong.value(rule.feature))
    for i, value in values { visible[i] = visible[i].having(rule.feature, value) }
  }

  visible
}

// Two one-of-each rules can fall into step, so that circles are always white, say. That leaves the
// student just one rule to find for the two features.
fn is_in_lockstep(plan: Plan, visible: Visible) -> Bool {
  [shape, _, shading] = plan
  shape.pattern == :one_of_each
    and shading.pattern == :one_of_each
    and Set.of(visible.map(panel => (panel.shape, panel.shading))).size == 3
}

// In every case, tests find that at least one draft in 1,000 passes, and that there are far more
// squares than a set will take. So only a bug uses these up.
const max_drafts = 100_000

// Builds a square that leads to one of the choices, and isn't taken.
fn lead_to(
  edit rng: Rng,
  plan: Plan,
  dealt: Choices,
  answer: ChoiceIndex,
  taken: [Visible],
) -> Made {
  // A discarded draft doesn't deal or draw again, or the answers whose squares are easier to make
  // would turn up more often.
  claim result.question.choices.panels == dealt.panels and result.question.answer == answer
  claim result.question.rules == plan
  claim not taken.has(result.question.visible)
  claim result.is_mended == Draft.check failed :arguable

  var is_mended = false
  for _ in 0..max_drafts {
    visible = invent_square(edit rng, plan, dealt, dealt.panels[answer])
    if is_in_lockstep(plan, visible) or taken.has(visible) { continue }
    question = Draft { visible, choices: dealt, rules: plan, answer }.check() catch flaw {
      match flaw {
        :ambiguous(_) | :gameable => {}
        :arguable => is_mended = true
        :not_one_right => panic("the square was made to lead to the answer")
      }

      continue
    }

    return Made { question, is_mended }
  }

  panic("every square that leads to this answer is discarded")
}

// The choices come first, then the answer is drawn from them by lot, and only then is a square made
// to lead to it. So nothing about the choices says which is right.
pub fn make(edit rng: Rng, plan: Plan, taken: [Visible] = []) -> Made {
  claim terminates
  claim result.question.rules == plan
  claim not taken.has(result.question.visible)

  // There's one deal and one search, whose question is returned whatever it looks like.
  claim deal_choices.calls.size == 1 and lead_to.calls.size == 1
  claim last deal_choices returned offered
    and last lead_to(_, _, _, drawn, _) returned _
    and result.question.choices.panels == offered.panels
    and result.question.answer == drawn

  dealt = deal_choices(edit rng, plan)
  answer = rng.below(8)
  lead_to(edit rng, plan, dealt, answer, taken)
}
