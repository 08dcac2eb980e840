// Squares for tests, written out by hand.
import ./panels { Feature, Panel, Places, Value }
import ./rules { Direction, Pattern, Rule, Visible }

pub fn white_circles(places: Places) -> Panel { Panel { shape: :circle, places, shading: :white } }

// White circles, apart from one feature.
pub fn with_values(feature: Feature, values: [Value; 8]) -> Visible {
  var visible = [white_circles(1); 8]
  for i, value in values { visible[i] = visible[i].having(feature, value) }
  visible
}

pub fn with_places(places: [Value; 8]) -> Visible { with_values(:places, places) }
pub fn with_counts(counts: [Value; 8]) -> Visible { with_values(:count, counts) }

// `figures` are counts or places, as `feature` says.
pub fn square(
  corners: [Value; 8],
  feature: Feature,
  figures: [Value; 8],
  darkness: [Value; 8],
) -> Visible {
  var visible = with_values(feature, figures)
  for i, edit panel in visible {
    panel = panel.having(:shape, corners[i]).having(:shading, darkness[i])
  }

  visible
}
