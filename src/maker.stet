// Makes a question for a plan of three rules.
//
// `start` deals the choices and searches for a square that leads to one of them. If that square
// won't do, the search can be carried on, and `finish` does so until it has a question.
import random { Rng }
import ./choices { ChoiceIndex, Choices }
import ./panels { Panel, Value }
import ./questions { Draft, Question }
import ./readings { Reading }
import ./rules { Rule, Visible }
import ./tracks

// A rule for the shape, one for the count or the places, and one for the shading.
pub type Plan = [Rule; 3]

// A search for one question's square. `draft` has the latest that it found, and `rng` is where it
// stopped.
pub type Search { pub readonly draft: Draft, rng: Rng }
  claim @draft.is_sound()

// The three rules of a plan overwrite all of this.
const blank = Panel { shape: :circle, places: 0, shading: :white }

fn deal_choices(edit rng: Rng, plan: Plan) -> Choices {
  var one = blank, other = blank
  for rule in plan {
    (a, b) = tracks.pick_two_endings(edit rng, rule)
    one = one.having(rule.feature, a)
    other = other.having(rule.feature, b)
  }

  Choices.deal(edit rng, one, other)
}

// Whether to insist that the wrong choices' value appears in the square. If it always did, the
// answer would be the choice least like the visible panels. If it never did, a student could cross
// out whatever looks new. One time in four was measured to hold both tricks lowest. Sets of places
// hardly ever recur, so neither trick works on them.
fn shows_decoy(edit rng: Rng, rule: Rule) -> Bool { rule.feature != :places and rng.below(4) == 0 }

// Returns one feature's visible values. `end` is the answer's, and `decoy` is the other one
// offered.
fn invent_track(edit rng: Rng, rule: Rule, end: Value, decoy: Value) -> [Value; 8] {
  to_show: Value? = if shows_decoy(edit rng, rule) { decoy } else { none }
  tracks.invent(edit rng, rule, end, to_show)
}

fn invent_square(edit rng: Rng, plan: Plan, dealt: Choices, answer: Panel) -> Visible {
  var visible = [blank; 8]
  for rule in plan {
    end = answer.value(rule.feature)
    wrong = dealt.panels.first_where(panel => panel.value(rule.feature) != end)
      else panic("the choices offer two values of each feature")
    values = invent_track(edit rng, rule, end, wrong.value(rule.feature))
    for i, value in values { visible[i] = visible[i].having(rule.feature, value) }
  }

  visible
}

// Two one-of-each rules can fall into step, so that circles are always white, say. That leaves the
// student just one rule to find for the two features.
fn is_in_lockstep(plan: Plan, visible: Visible) -> Bool {
  [shape, _, shading] = plan
  shape.pattern == :one_of_each
    and shading.pattern == :one_of_each
    and Set.of(visible.map(panel => (panel.shape, panel.shading))).size == 3
}

// In every case, tests find that at least one draft in 1,000 passes, and that there are far more
// squares than a set will take. So only a bug uses these up.
const max_drafts = 100_000

// Builds a square that leads to one of the choices, withstands the heeded readings and isn't taken.
fn lead_to(
  edit rng: Rng,
  plan: Plan,
  dealt: Choices,
  answer: ChoiceIndex,
  heeded: [Reading],
  taken: [Visible],
) -> Search {
  // A discarded draft doesn't deal or draw again, or the answers whose squares are easier to make
  // would turn up more often.
  claim result.draft.choices.panels == dealt.panels and result.draft.answer == answer
  claim result.draft.rules == plan
  claim result.draft.withstands(heeded) and not taken.has(result.draft.visible)

  for _ in 0..max_drafts {
    visible = invent_square(edit rng, plan, dealt, dealt.panels[answer])
    if is_in_lockstep(plan, visible) or taken.has(visible) { continue }
    draft = Draft { visible, choices: dealt, rules: plan, answer }
    flaw = draft.flaw(heeded) else return Search { draft, rng }
    if flaw is :not_one_right { panic("the square was made to lead to the answer") }
  }

  panic("every square that leads to this answer is discarded")
}

// The choices come first, then the answer is drawn from them by lot, and only then is a square made
// to lead to it. So nothing about the choices says which is right.
pub fn start(edit rng: Rng, plan: Plan) -> Search {
  claim terminates
  claim result.draft.rules == plan

  // There's one deal and one search, whose draft is returned whatever it looks like.
  claim deal_choices.calls.size == 1 and lead_to.calls.size == 1
  claim last deal_choices returned offered
    and last lead_to(_, _, _, drawn, _, _) returned _
    and result.draft.choices.panels == offered.panels
    and result.draft.answer == drawn

  // It passes over no sound square for a reading's sake, or as a repeat.
  claim before lead_to(_, _, _, _, heeded, taken) { heeded.is_empty() and taken.is_empty() }

  dealt = deal_choices(edit rng, plan)
  answer = rng.below(8)
  lead_to(edit rng, plan, dealt, answer, heeded: [], taken: [])
}

// Whether two searches have the same choices, rules and letter.
pub spec fn Search.is_same_question(self, other: Search) -> Bool {
  other.draft.choices.panels == @draft.choices.panels
    and other.draft.rules == @draft.rules
    and other.draft.answer == @draft.answer
}

// Goes on to the next square that withstands these readings and isn't taken.
pub fn Search.next(self, heeded: [Reading], taken: [Visible]) -> Search {
  claim terminates
  claim @is_same_question(result)
  claim result.draft.withstands(heeded) and not taken.has(result.draft.visible)

  var rng = @rng
  lead_to(edit rng, @draft.rules, @draft.choices, @draft.answer, heeded, taken)
}

// Whether a question is this draft, with another square just if a reading calls for that.
pub spec fn Search.is_finished_as(self, question: Question) -> Bool {
  question.choices.panels == @draft.choices.panels
    and question.rules == @draft.rules
    and question.answer == @draft.answer
    and (question.visible == @draft.visible) == @draft.withstands(Reading.all)
}

// If any reading leads to a wrong choice, the question gets another square, which isn't taken.
pub fn Search.finish(self, taken: [Visible] = []) -> Question {
  claim terminates
  claim @is_finished_as(result)
  claim result.visible == @draft.visible or not taken.has(result.visible)

  @draft.check() catch _ {
    @next(Reading.all, taken).draft.check() catch _ { panic("the search heeded every reading") }
  }
}
