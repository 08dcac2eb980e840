// The eight answer choices, which are dealt before anything decides which of them is right.
import random
import ./panels { Feature, Panel }

pub type ChoiceIndex = Int where 0 <= it < 8

pub fn letter(choice: ChoiceIndex) -> Str { ["A", "B", "C", "D", "E", "F", "G", "H"][choice] }

// How many of the panels match this one in a feature.
pub spec fn alike(panels: [Panel], panel: Panel, feature: Feature) -> Int {
  panels.count(other => other.value(feature) == panel.value(feature))
}

pub type Choices { pub readonly panels: [Panel; 8] }
  // In every feature, each choice is exactly as common as every other.
  claim every feature: Feature {
    every a in @panels, b in @panels { alike(@panels, a, feature) == alike(@panels, b, feature) }
  }
  // No two choices are the same.
  claim every panel in @panels { @panels.count(other => other == panel) == 1 }
  // They come in every combination: any choice can be given another's shape, places or shading.
  claim every a in @panels, b in @panels {
    @panels.has(Panel { ..a, shape: b.shape })
      and @panels.has(Panel { ..a, places: b.places })
      and @panels.has(Panel { ..a, shading: b.shading })
  }
  // There are no more than two arrangements.
  claim every a in @panels, b in @panels, c in @panels {
    a.places == b.places or b.places == c.places or a.places == c.places
  }

fn combinations(one: Panel, other: Panel) -> [Panel; 8] {
  [
    one,
    Panel { ..one, shape: other.shape },
    Panel { ..one, places: other.places },
    Panel { ..one, shading: other.shading },
    Panel { ..other, shape: one.shape },
    Panel { ..other, places: one.places },
    Panel { ..other, shading: one.shading },
    other,
  ]
}

// Each of a feature's two values is in half of the combinations.
proof fn combinations_are_even(one: Panel, other: Panel, panel: Panel, feature: Feature) {
  require combinations(one, other).has(panel)
  claim alike(combinations(one, other), panel, feature)
    == if one.value(feature) == other.value(feature) { 8 } else { 4 }
}

proof fn order_is_ignored(before: [Panel], after: [Panel], panel: Panel, feature: Feature) {
  require is_permutation(after, before)
  claim alike(after, panel, feature) == alike(before, panel, feature)
}

// Returns every combination of two panels' shapes, places and shadings, in a random order.
pub fn Choices.deal(edit rng: random.Rng, one: Panel, other: Panel) -> Choices {
  require one.shape != other.shape, one.places != other.places, one.shading != other.shading

  var panels = combinations(one, other)
  rng.shuffle(edit panels)
  prove every feature: Feature {
    every panel in panels {
      alike(panels, panel, feature)
        == if one.value(feature) == other.value(feature) { 8 } else { 4 }
    }
  } by {
    combinations_are_even(one, other, panel, feature)
    order_is_ignored(combinations(one, other), panels, panel, feature)
  }

  Choices { panels }
}
