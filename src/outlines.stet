// Draws each shape's outline as SVG.
import markup
import math { tau }
import ./panels { Shape }

// The corners of a regular figure, the first of them straight up, taking turns among the radii.
fn ring(corners: Int, radii: [F64], drop: F64) -> Text {
  List
    .filled_by(corners, i => {
      angle = tau * F64(i) / F64(corners)
      radius = radii[i % radii.size]
      "{(radius * angle.sin()).to_fixed(1)},{(drop - radius * angle.cos()).to_fixed(1)}"
    })
    .join(" ")
}

// The sizes and drops make the shapes look equally large, and centered on the origin.
pub fn outline(shape: Shape) -> Html {
  points: Text = match shape {
    :circle => return "<circle r=\"20\"/>"
    :triangle => ring(3, [24.5], 6.0)
    :square => "-18,-18 18,-18 18,18 -18,18"
    :pentagon => ring(5, [22.0], 2.0)
    :hexagon => ring(6, [21.5], 0.0)
    :star => ring(10, [23.5, 12.0], 2.0)
    :cross => "-9,-20 9,-20 9,-9 20,-9 20,9 9,9 9,20 -9,20 -9,9 -20,9 -20,-9 -9,-9"
  }

  "<polygon points=\"{points}\"/>"
}
