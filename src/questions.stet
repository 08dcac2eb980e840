// A question, and the checks that a draft has to pass to become one.
import ./choices { ChoiceIndex, Choices, alike }
import ./panels { Feature, Panel }
import ./readings { Reading, fits }
import ./rules { Direction, Pattern, Rule, Visible, applies, obeys }

// `rules` are the ones that the key states.
pub data Draft { visible: Visible, choices: Choices, rules: [Rule; 3], answer: ChoiceIndex }

pub type Flaw =
  | ambiguous(Rule)    // This rule fits the visible panels too, and predicts something else.
  | not_one_right      // The stated rules don't pick out the answer, and only the answer.
  | gameable           // The answer looks more like the visible panels than any other choice does.
  | arguable(Reading)  // This reading leads to a wrong choice.

pub type Question {
  pub readonly visible: Visible,
  pub readonly choices: Choices,
  pub readonly rules: [Rule; 3],
  pub readonly answer: ChoiceIndex,
}
  // A known rule that fits the visible panels can't be completed by anything but the answer.
  claim every rule: Rule, missing: Int {
    if applies(rule.pattern, rule.feature) and obeys(rule, @visible, missing) {
      missing == @choices.panels[@answer].value(rule.feature)
    }
  }
  // No reading that's tried leads to a wrong choice.
  claim every reading: Reading {
    is_harmless(reading, @rules, @visible, @choices.panels, @choices.panels[@answer])
  }
  // The answer obeys the stated rules, and no other choice does.
  claim every choice in 0..8 {
    obeys_all(@rules, @visible, @choices.panels[choice]) == (choice == @answer)
  }
  // Among the visible panels, some wrong choice is at least as common as the answer in every
  // feature. So it scores as much, whichever features a student counts and however each is weighed.
  claim has_match(@visible, @choices.panels, @choices.panels[@answer])

spec fn obeys_all(stated: [Rule], visible: Visible, panel: Panel) -> Bool {
  every rule in stated { obeys(rule, visible, panel.value(rule.feature)) }
}

fn is_broken(rule: Rule, visible: Visible, panel: Panel) -> Bool {
  claim result == not obeys(rule, visible, panel.value(rule.feature))

  rule.predict(visible) != panel.value(rule.feature)
}

spec fn is_unambiguous(visible: Visible, answer: Panel) -> Bool {
  every rule: Rule, missing: Int {
    if applies(rule.pattern, rule.feature) and obeys(rule, visible, missing) {
      missing == answer.value(rule.feature)
    }
  }
}

// Returns a known rule that fits the visible panels and doesn't lead to this answer, if there is
// one.
fn rival_rule(visible: Visible, answer: Panel) -> Rule? {
  claim if result is none { is_unambiguous(visible, answer) }
  claim if result is not none { not is_unambiguous(visible, answer) }

  for feature in Feature.all {
    for pattern in Pattern.all {
      for direction in Direction.all {
        rule = Rule { feature, pattern, direction }
        if not applies(pattern, feature) { continue }
        if rule.predict(visible) is some(value) and value != answer.value(feature) {
          prove obeys(rule, visible, value)
          return rule
        }
      }
    }
  }

  none
}

// Whether each choice that a reading leads to, if it's tried, has the answer's count or places.
spec fn is_harmless(
  reading: Reading,
  stated: [Rule; 3],
  visible: Visible,
  panels: [Panel; 8],
  answer: Panel,
) -> Bool {
  every direction: Direction {
    every panel in panels {
      if reading.is_tried(stated)
          and fits(reading, direction, visible, panel.value(reading.feature)) {
        panel.value(reading.feature) == answer.value(reading.feature)
      }
    }
  }
}

// Whether none of these readings leads to a wrong choice.
pub spec fn Draft.withstands(self, heeded: [Reading]) -> Bool {
  every reading in heeded {
    is_harmless(reading, @rules, @visible, @choices.panels, @choices.panels[@answer])
  }
}

// Whether a reading is tried, and gives a value that some choice has but the answer doesn't.
fn Draft.is_misled_by(self, reading: Reading) -> Bool {
  claim result
    == not is_harmless(reading, @rules, @visible, @choices.panels, @choices.panels[@answer])

  if not reading.is_tried(@rules) { return false }
  right = @choices.panels[@answer].value(reading.feature)
  for direction in Direction.all {
    value = reading.predict(direction, @visible) else continue
    if value != right and @choices.panels.any(panel => panel.value(reading.feature) == value) {
      return true
    }
  }

  false
}

// Returns one of these readings that leads to a wrong choice, if there is one.
pub fn Draft.rival_reading(self, heeded: [Reading]) -> Reading? {
  claim (result is none) == @withstands(heeded)

  heeded.first_where(reading => @is_misled_by(reading))
}

// Whether one panel is at least as common as another among the visible ones, in all four features.
spec fn is_as_common(visible: Visible, panel: Panel, other: Panel) -> Bool {
  alike(visible, panel, :shape) >= alike(visible, other, :shape)
    and alike(visible, panel, :count) >= alike(visible, other, :count)
    and alike(visible, panel, :places) >= alike(visible, other, :places)
    and alike(visible, panel, :shading) >= alike(visible, other, :shading)
}

spec fn has_match(visible: Visible, panels: [Panel; 8], answer: Panel) -> Bool {
  any panel in panels { panel != answer and is_as_common(visible, panel, answer) }
}

fn sightings(visible: Visible, panel: Panel, feature: Feature) -> Int {
  visible.count(seen => seen.value(feature) == panel.value(feature))
}

// Whether each wrong choice has a feature that's seen less often than the answer's.
fn is_gameable(visible: Visible, panels: [Panel; 8], answer: Panel) -> Bool {
  claim result == not has_match(visible, panels, answer)

  for panel in panels {
    if panel == answer { continue }
    is_rarer = Feature.all.any(
      feature => sightings(visible, panel, feature) < sightings(visible, answer, feature)
    )
    if not is_rarer { return false }
  }

  true
}

// Whether a draft is all that a question has to be, leaving the readings aside.
pub spec fn Draft.is_sound(self) -> Bool {
  is_unambiguous(@visible, @choices.panels[@answer])
    and has_match(@visible, @choices.panels, @choices.panels[@answer])
    and every choice in 0..8 {
      obeys_all(@rules, @visible, @choices.panels[choice]) == (choice == @answer)
    }
}

// Returns what's wrong with a draft, if anything. Of the readings, it looks at just these.
pub fn Draft.flaw(self, heeded: [Reading]) -> Flaw? {
  // A good draft is never discarded. The tests that a square is always found rely on this.
  claim (result is none) == (@is_sound() and @withstands(heeded))
  claim if result is some(:arguable(_)) { @is_sound() and not @withstands(heeded) }

  panels = @choices.panels
  answer = panels[@answer]
  if rival_rule(@visible, answer) is some(rule) { return :ambiguous(rule) }

  for choice, panel in panels {
    is_right = not @rules.any(rule => is_broken(rule, @visible, panel))
    if is_right != (choice == @answer) { return :not_one_right }
  }

  if is_gameable(@visible, panels, answer) { return :gameable }
  if @rival_reading(heeded) is some(reading) { return :arguable(reading) }

  none
}

// This is the only way to make a Question.
pub fn Draft.check(self) -> Question {
  claim succeeds == (@is_sound() and @withstands(Reading.all))
  claim if succeeds {
    result.visible == @visible
      and result.choices.panels == @choices.panels
      and result.rules == @rules
      and result.answer == @answer
  }

  if @flaw(Reading.all) is some(flaw) { fail flaw }
  Question { visible: @visible, choices: @choices, rules: @rules, answer: @answer }
}

pub fn Question.missing_panel(self) -> Panel { @choices.panels[@answer] }

// Returns the stated rules that a choice breaks.
pub fn Question.broken_by(self, choice: ChoiceIndex) -> List<Rule> {
  claim result.is_empty() == (choice == @answer)
  claim every rule: Rule {
    result.has(rule)
      == (@rules.has(rule)
        and not obeys(rule, @visible, @choices.panels[choice].value(rule.feature)))
  }

  @rules.filter(rule => is_broken(rule, @visible, @choices.panels[choice]))
}
