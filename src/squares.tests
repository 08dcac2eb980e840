// Squares for tests, written out by hand.
import arrays
import ./panels { Panel, Places, pips }
import ./rules { Visible }

pub fn white_circles(places: Places) -> Panel { Panel { shape: :circle, places, shading: :white } }

pub fn with_places(places: [Places; 8]) -> Visible { arrays.map(places, white_circles) }

pub fn with_counts(counts: [Int; 8]) -> Visible {
  with_places(arrays.map(counts, count => pips[count]))
}
