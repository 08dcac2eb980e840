// Shades a paper's figures, by drawing strokes over each and cutting them to its outline.
//
// A loose sheet's patterns won't do here. Chromium prints each such figure as a coarse bitmap of
// the whole page, which takes seconds a page.
import markup
import ./outlines { outline }
import ./panels { Shading, Shape }

// No figure reaches further than this from its center, across or down.
const figure_reach = 24

fn dots() -> Text {
  var path = ""
  for y in -figure_reach..=figure_reach by 4 {
    for x in -figure_reach..=figure_reach by 4 {
      if (x + y) % 8 == 0 { path.add("M{x} {y}h.1") }
    }
  }

  path
}

// The stripes rise to the right if `lean` is 1, and to the left if it's -1.
fn stripes(lean: Int) -> Text {
  var path = ""
  for x_plus_y in -42..=42 by 7 {
    high = min(figure_reach, x_plus_y + figure_reach)
    low = x_plus_y - high
    path.add("M{lean * low} {high}L{lean * high} {low}")
  }

  path
}

// What a paper's figures refer to: each texture, and each shape to cut it to.
pub fn definitions() -> Html {
  var cutters = List<Html>()
  for shape in Shape.all {
    cutters.push("<clipPath id=\"shape-{shape.corners}\">{outline(shape)}</clipPath>\n")
  }

  """
    <defs>
    <path id="dotted" d="{dots()}" stroke-width="2" stroke-linecap="round"/>
    <path id="striped" d="{stripes(1)}" stroke-width="1.6"/>
    <path id="cross-hatched" d="{stripes(1)}{stripes(-1)}" stroke-width="1.7"/>
    {cutters}</defs>
    """
}

pub fn figure(shape: Shape, shading: Shading) -> Html {
  texture: Html = match shading {
    :white | :black => return outline(shape)
    :dotted => "<use href=\"#dotted\"/>"
    :striped => "<use href=\"#striped\"/>"
    :cross_hatched => "<use href=\"#cross-hatched\"/>"
  }

  "{outline(shape)}<g clip-path=\"url(#shape-{shape.corners})\">{texture}</g>"
}

// A figure's texture is drawn over its fill, so every shading but black is filled with white.
pub fn filled(shading: Shading, figures: [Html]) -> Html {
  match shading {
    :white | :dotted | :striped | :cross_hatched => "<g fill=\"white\">{figures}</g>"
    :black => "<g fill=\"black\">{figures}</g>"
  }
}
