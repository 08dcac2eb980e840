// The key's plain sentences: what each rule says, and what's wrong with each wrong choice.
import ./panels { Feature, Panel, Places, Shading, Value, has_place }
import ./rules { Rule, Visible }

const place_names: [Str; 9] = [
  "top left",
  "top middle",
  "top right",
  "middle left",
  "center",
  "middle right",
  "bottom left",
  "bottom middle",
  "bottom right",
]

// Joins words as in "a, b and c".
pub fn listed(words: [Text]) -> Text {
  require not words.is_empty()

  last = words.size - 1
  if last == 0 { words[0] } else { "{words[..last].join(", ")} and {words[last]}" }
}

pub table title(feature: Feature) -> Str {
  :shape   => "Shape"
  :count   => "Count"
  :places  => "Places"
  :shading => "Shading"
}

fn places_named(places: Places) -> Text {
  var names = List<Text>()
  for place, name in place_names {
    if has_place(places, place) { names.push(name) }
  }

  listed(names)
}

fn named(feature: Feature, value: Value) -> Text {
  match feature {
    :shape => "a {panels.shape_with(value).name}"
    :count => "{value}"
    :places => places_named(value)
    :shading => Shading.all[value].words
  }
}

// Returns the rule in general. It has to be one that the visible panels fit.
fn statement(rule: Rule, visible: Visible) -> Text {
  first = rule.lines(visible).first
  step = (first[1] - first[0]).abs()
  subject = if rule.feature == :count { "number of figures" } else { rule.feature.name }
  what: Text = match (rule.pattern, rule.feature) {
    (:same, _) => "the {subject} stays the same"
    (:one_of_each, _) => {
      three = listed(first.sorted().map(value => named(rule.feature, value)))
      kind: Text = if rule.feature == :shape { "" } else { "the {rule.feature.name}s " }
      "{kind}{three} each appear once"
    }
    (:increase, :shape) => "the shape gains {step.with_noun("side", "sides")} from panel to panel"
    (:decrease, :shape) => "the shape loses {step.with_noun("side", "sides")} from panel to panel"
    (:increase, :shading) =>
      "the shading gets {step.with_noun("step", "steps")} darker from panel to panel {scale()}"
    (:decrease, :shading) =>
      "the shading gets {step.with_noun("step", "steps")} lighter from panel to panel {scale()}"
    (:increase, _) => "the {subject} goes up by {step} from panel to panel"
    (:decrease, _) => "the {subject} goes down by {step} from panel to panel"
    (:sum, _) => "the third {rule.feature.name} is the first plus the second"
    (:difference, _) => "the third {rule.feature.name} is the first minus the second"
    (:overlay, _) =>
      "lay the first panel over the second: the third has a figure wherever either of them has one"
    (:cancel, _) =>
      "lay the first panel over the second: figures that meet cancel, and the third has the rest"
    (:common, _) =>
      "lay the first panel over the second: the third has a figure only where both of them have one"
    (:erase, _) =>
      "the third panel has the first panel's figures, except where the second has one too"
    (:turn, _) => "the arrangement makes a quarter turn clockwise from panel to panel"
  }

  match rule.direction {
    :rows => "Along each row, {what}."
    :columns => "Down each column, {what}."
  }
}

fn scale() -> Text {
  "(light to dark: {Shading.all.map(shading => shading.words).join(", ")})"
}

// Returns the rule applied to the last line.
fn conclusion(rule: Rule, visible: Visible, answer: Panel) -> Text {
  feature = rule.feature
  end = named(feature, answer.value(feature))
  if feature == :places { return "So the missing panel has figures at the {end}." }
  if rule.pattern == :same { return "In the last {rule.direction.line} it is {end}." }

  [a, b] = rule.lines(visible).open
  start = "{named(feature, a)} and then {named(feature, b)}"
  "The last {rule.direction.line} has {start}, so it ends with {end}."
}

pub fn explain(rule: Rule, visible: Visible, answer: Panel) -> Text {
  "{statement(rule, visible)} {conclusion(rule, visible, answer)}"
}

// Says how a choice differs from the answer in one feature.
pub fn fault(feature: Feature, choice: Panel, answer: Panel) -> Text {
  require choice.value(feature) != answer.value(feature)

  if feature != :places {
    has = named(feature, choice.value(feature))
    return "{title(feature)}: {has}, not {named(feature, answer.value(feature))}."
  }

  extra = choice.places & ~answer.places
  lacking = answer.places & ~choice.places
  if lacking == 0 {
    return "Places: an extra figure at the {places_named(extra)}."
  }

  if extra == 0 { return "Places: no figure at the {places_named(lacking)}." }
  "Places: a figure at the {places_named(extra)}, not at the {places_named(lacking)}."
}
