// Makes a question for a plan of three rules.
//
// That takes two passes. `make` finds the square that the first edition had, which tutors may have
// handed out. `revise` then replaces it, but only if a newer reading leads to a wrong choice.
import random { Rng }
import ./choices { ChoiceIndex, Choices }
import ./panels { Panel, Value }
import ./questions { Draft, Question }
import ./readings { Reading }
import ./rules { Rule, Visible }
import ./tracks

// A rule for the shape, one for the count or the places, and one for the shading.
pub type Plan = [Rule; 3]

// The readings that the first edition tried.
const first_readings: [Reading; 3] = [:same_total, :own_step, :same_steps]

// A question as the first edition had it. `rng` is where the search for its square stopped.
//
// `is_mended` says that an earlier draft was discarded only because one of that edition's readings
// led to a wrong choice. Tutors may have that draft's sheet, from before any reading was tried.
pub type Made { pub readonly draft: Draft, pub readonly is_mended: Bool, rng: Rng }
  claim @draft.is_sound() and @draft.withstands(first_readings)

// The three rules of a plan overwrite all of this.
const blank = Panel { shape: :circle, places: 0, shading: :white }

fn deal_choices(edit rng: Rng, plan: Plan) -> Choices {
  var one = blank, other = blank
  for rule in plan {
    (a, b) = tracks.pick_two_endings(edit rng, rule)
    one = one.having(rule.feature, a)
    other = other.having(rule.feature, b)
  }

  Choices.deal(edit rng, one, other)
}

// Whether to insist that the wrong choices' value appears in the square. If it always did, the
// answer would be the choice least like the visible panels. If it never did, a student could cross
// out whatever looks new. One time in four was measured to hold both tricks lowest. Sets of places
// hardly ever recur, so neither trick works on them.
fn shows_decoy(edit rng: Rng, rule: Rule) -> Bool { rule.feature != :places and rng.below(4) == 0 }

// Returns one feature's visible values. `end` is the answer's, and `decoy` is the other one
// offered.
fn invent_track(edit rng: Rng, rule: Rule, end: Value, decoy: Value) -> [Value; 8] {
  to_show: Value? = if shows_decoy(edit rng, rule) { decoy } else { none }
  tracks.invent(edit rng, rule, end, to_show)
}

fn invent_square(edit rng: Rng, plan: Plan, dealt: Choices, answer: Panel) -> Visible {
  var visible = [blank; 8]
  for rule in plan {
    end = answer.value(rule.feature)
    wrong = dealt.panels.first_where(panel => panel.value(rule.feature) != end)
      else panic("the choices offer two values of each feature")
    values = invent_track(edit rng, rule, end, wrong.value(rule.feature))
    for i, value in values { visible[i] = visible[i].having(rule.feature, value) }
  }

  visible
}

// Two one-of-each rules can fall into step, so that circles are always white, say. That leaves the
// student just one rule to find for the two features.
fn is_in_lockstep(plan: Plan, visible: Visible) -> Bool {
  [shape, _, shading] = plan
  shape.pattern == :one_of_each
    and shading.pattern == :one_of_each
    and Set.of(visible.map(panel => (panel.shape, panel.shading))).size == 3
}

// In every case, tests find that at least one draft in 1,000 passes, and that there are far more
// squares than a set will take. So only a bug uses these up.
const max_drafts = 100_000

// Builds a square that leads to one of the choices, and isn't taken.
fn lead_to(
  edit rng: Rng,
  plan: Plan,
  dealt: Choices,
  answer: ChoiceIndex,
  taken: [Visible],
) -> Made {
  // A discarded draft doesn't deal or draw again, or the answers whose squares are easier to make
  // would turn up more often.
  claim result.draft.choices.panels == dealt.panels and result.draft.answer == answer
  claim result.draft.rules == plan
  claim not taken.has(result.draft.visible)
  claim result.is_mended == Draft.flaw returned some(:arguable(_))

  var is_mended = false
  for _ in 0..max_drafts {
    visible = invent_square(edit rng, plan, dealt, dealt.panels[answer])
    if is_in_lockstep(plan, visible) or taken.has(visible) { continue }
    draft = Draft { visible, choices: dealt, rules: plan, answer }
    flaw = draft.flaw(first_readings) else return Made { draft, is_mended, rng }
    match flaw {
      :ambiguous(_) | :gameable => {}
      :arguable(_) => is_mended = true
      :not_one_right => panic("the square was made to lead to the answer")
    }
  }

  panic("every square that leads to this answer is discarded")
}

// The choices come first, then the answer is drawn from them by lot, and only then is a square made
// to lead to it. So nothing about the choices says which is right.
pub fn make(edit rng: Rng, plan: Plan, taken: [Visible] = []) -> Made {
  claim terminates
  claim result.draft.rules == plan
  claim not taken.has(result.draft.visible)

  // There's one deal and one search, whose draft is returned whatever it looks like.
  claim deal_choices.calls.size == 1 and lead_to.calls.size == 1
  claim last deal_choices returned offered
    and last lead_to(_, _, _, drawn, _) returned _
    and result.draft.choices.panels == offered.panels
    and result.draft.answer == drawn

  dealt = deal_choices(edit rng, plan)
  answer = rng.below(8)
  lead_to(edit rng, plan, dealt, answer, taken)
}

// Whether a question is this one, with another square just if a newer reading calls for that.
pub spec fn Made.is_revised_as(self, question: Question) -> Bool {
  question.choices.panels == @draft.choices.panels
    and question.rules == @draft.rules
    and question.answer == @draft.answer
    and (question.visible == @draft.visible) == @draft.withstands(Reading.all)
}

// If the question needs another square, this carries on the search for one that isn't taken.
pub fn Made.revise(self, taken: [Visible] = []) -> Question {
  claim terminates
  claim @is_revised_as(result)
  claim result.visible == @draft.visible or not taken.has(result.visible)

  var rng = @rng, draft = @draft
  for _ in 0..max_drafts {
    return draft.check() catch _ {
      draft = lead_to(edit rng, @draft.rules, @draft.choices, @draft.answer, taken).draft
      continue
    }
  }

  panic("every square that leads to this answer has a second answer")
}

// Revises questions whose squares all differ. One that gets another square takes nobody else's.
pub fn revise_all(set: [Made]) -> List<Question> {
  proved require every i in 0..set.size, j in 0..i { set[i].draft.visible != set[j].draft.visible }
  claim result.size == set.size
  claim every i, question in result { set[i].is_revised_as(question) }
  claim every i in 0..result.size, j in 0..i { result[i].visible != result[j].visible }

  var taken = set.map(made => made.draft.visible), revised = List<Question>()
  for at, made in set {
    invariant revised.size == at
    invariant every i in 0..at {
      set[i].is_revised_as(revised[i]) and taken.has(revised[i].visible)
    }

    invariant every i in 0..at, later in at..set.size {
      revised[i].visible != set[later].draft.visible
    }

    question = made.revise(taken)
    taken.push(question.visible)
    revised.push(question)
  }

  revised
}
