// Draws panels and pages as SVG. Shadings are black-and-white textures, which survive a
// photocopier.
import markup
import math { tau }
import ./panels { Panel, Shading, Shape, has_place }

pub const panel_size = 160
const place_size = 49

// The page has the proportions of A4.
pub const page_width = 840
pub const page_height = 1188

// A loose sheet fills its figures with SVG patterns. Chromium prints each such figure as a coarse
// bitmap of the whole page, which takes seconds a page. So a paper draws its textures as strokes.
pub table Style | frame_color: Literal {
  loose         | "#0a7d38"
  paper         | "black"
}

// Each shading has clearly more ink than the one before it.
const textures: Html = """
  <defs>
  <pattern id="dotted" width="6" height="6" x="3" y="3" patternUnits="userSpaceOnUse" patternTransform="rotate(45)"><circle cx="3" cy="3" r="1"/></pattern>
  <pattern id="striped" width="5" height="5" patternUnits="userSpaceOnUse" patternTransform="rotate(45)"><rect width="1.6" height="5"/></pattern>
  <pattern id="cross-hatched" width="5" height="5" patternUnits="userSpaceOnUse" patternTransform="rotate(45)"><path d="M0 0H5V1.9H1.9V5H0Z"/></pattern>
  </defs>
  """

// The corners of a regular figure, the first of them straight up, taking turns among the radii.
fn ring(corners: Int, radii: [F64], drop: F64) -> Text {
  List
    .filled_by(corners, i => {
      angle = tau * F64(i) / F64(corners)
      radius = radii[i % radii.size]
      "{(radius * angle.sin()).to_fixed(1)},{(drop - radius * angle.cos()).to_fixed(1)}"
    })
    .join(" ")
}

// The sizes and drops make the shapes look equally large, and centered on the origin.
fn outline(shape: Shape) -> Html {
  points: Text = match shape {
    :circle => return "<circle r=\"20\"/>"
    :triangle => ring(3, [24.5], 6.0)
    :square => "-18,-18 18,-18 18,18 -18,18"
    :pentagon => ring(5, [22.0], 2.0)
    :hexagon => ring(6, [21.5], 0.0)
    :star => ring(10, [23.5, 12.0], 2.0)
    :cross => "-9,-20 9,-20 9,-9 20,-9 20,9 9,9 9,20 -9,20 -9,9 -20,9 -20,-9 -9,-9"
  }

  "<polygon points=\"{points}\"/>"
}

fn shaded(shading: Shading, figures: [Html]) -> Html {
  match shading {
    :white => "<g fill=\"white\">{figures}</g>"
    :dotted => "<g fill=\"url(#dotted)\">{figures}</g>"
    :striped => "<g fill=\"url(#striped)\">{figures}</g>"
    :cross_hatched => "<g fill=\"url(#cross-hatched)\">{figures}</g>"
    :black => "<g fill=\"black\">{figures}</g>"
  }
}

// No figure reaches further than this from its center, across or down.
const figure_reach = 24

fn dots() -> Text {
  var path = ""
  for y in -figure_reach..=figure_reach by 4 {
    for x in -figure_reach..=figure_reach by 4 {
      if (x + y) % 8 == 0 { path.add("M{x} {y}h.1") }
    }
  }

  path
}

// The stripes rise to the right if `lean` is 1, and to the left if it's -1.
fn stripes(lean: Int) -> Text {
  var path = ""
  for x_plus_y in -42..=42 by 7 {
    high = min(figure_reach, x_plus_y + figure_reach)
    low = x_plus_y - high
    path.add("M{lean * low} {high}L{lean * high} {low}")
  }

  path
}

// What a paper's figures refer to: each texture, and each shape to cut it to.
pub fn paper_textures() -> Html {
  var cutters = List<Html>()
  for shape in Shape.all {
    cutters.push("<clipPath id=\"shape-{shape.corners}\">{outline(shape)}</clipPath>\n")
  }

  """
    <defs>
    <path id="dotted" d="{dots()}" stroke-width="2" stroke-linecap="round"/>
    <path id="striped" d="{stripes(1)}" stroke-width="1.6"/>
    <path id="cross-hatched" d="{stripes(1)}{stripes(-1)}" stroke-width="1.7"/>
    {cutters}</defs>
    """
}

fn paper_figure(shape: Shape, shading: Shading) -> Html {
  texture: Html = match shading {
    :white | :black => return outline(shape)
    :dotted => "<use href=\"#dotted\"/>"
    :striped => "<use href=\"#striped\"/>"
    :cross_hatched => "<use href=\"#cross-hatched\"/>"
  }

  "{outline(shape)}<g clip-path=\"url(#shape-{shape.corners})\">{texture}</g>"
}

// Draws a panel with its top left corner at the origin, as the functions below do too.
pub fn panel(shown: Panel, style: Style) -> Html {
  (figure, fill) = match style {
    :loose => (outline(shown.shape), shown.shading)
    :paper => (
      paper_figure(shown.shape, shown.shading),
      if shown.shading == :black { Shading.black } else { :white },
    )
  }

  var figures = List<Html>()
  for place in 0..9 {
    if not has_place(shown.places, place) { continue }
    x = panel_size / 2 + (place % 3 - 1) * place_size
    y = panel_size / 2 + (place / 3 - 1) * place_size
    figures.push(at(x, y, figure))
  }

  """
    <g class="panel" stroke="black" stroke-width="1.6" stroke-linejoin="round"><rect width="{panel_size}" height="{panel_size}" rx="6" fill="white"/>{shaded(fill, figures)}</g>
    """
}

pub fn gap() -> Html {
  """
    <rect width="{panel_size}" height="{panel_size}" rx="6" fill="none" stroke="black" stroke-width="1.6" stroke-dasharray="7 6"/><text x="{panel_size / 2}" y="{panel_size / 2 + 25}" font-size="72" text-anchor="middle">?</text>
    """
}

// A heavy frame, to draw over a panel.
pub fn highlight(style: Style) -> Html {
  """
    <rect width="{panel_size}" height="{panel_size}" rx="6" fill="none" stroke="{style.frame_color}" stroke-width="8"/>
    """
}

// Lays out nine cells, in reading order.
pub fn square(cells: [Html]) -> Html {
  require cells.size == 9

  pitch = panel_size + 10
  var placed = List<Html>()
  for i, cell in cells { placed.push(at(i % 3 * pitch, i / 3 * pitch, cell)) }
  "<g class=\"square\">{placed}</g>"
}

pub const square_size = 3 * panel_size + 20

pub fn at(x: Int, y: Int, picture: Html) -> Html {
  "<g transform=\"translate({x} {y})\">{picture}</g>"
}

pub fn scaled(factor: F64, picture: Html) -> Html {
  "<g transform=\"scale({factor})\">{picture}</g>"
}

pub fn text(x: Int, y: Int, size: Int, words: Str) -> Html {
  "<text x=\"{x}\" y=\"{y}\" font-size=\"{size}\">{words}</text>"
}

pub fn heading(x: Int, y: Int, size: Int, words: Str) -> Html {
  "<text x=\"{x}\" y=\"{y}\" font-size=\"{size}\" font-weight=\"bold\">{words}</text>"
}

// These two put the text's middle, or its end, at x.
pub fn centered_text(x: Int, y: Int, size: Int, words: Str) -> Html {
  "<text x=\"{x}\" y=\"{y}\" font-size=\"{size}\" text-anchor=\"middle\">{words}</text>"
}

pub fn right_aligned_text(x: Int, y: Int, size: Int, words: Str) -> Html {
  "<text x=\"{x}\" y=\"{y}\" font-size=\"{size}\" text-anchor=\"end\">{words}</text>"
}

pub fn rule_across(y: Int, left: Int = 60) -> Html {
  "<line x1=\"{left}\" x2=\"{page_width - 60}\" y1=\"{y}\" y2=\"{y}\" stroke=\"black\" stroke-width=\"0.6\"/>"
}

// Returns a whole SVG file.
pub fn page(title: Str, parts: [Html]) -> Text {
  lines: List<Html> = parts.map(part => "{part}\n")
  file: Html = """
    <svg xmlns="http://www.w3.org/2000/svg" width="210mm" height="297mm" viewBox="0 0 {page_width} {page_height}" font-family="Helvetica, Arial, sans-serif">
    <title>{title}</title>
    {textures}
    <rect width="{page_width}" height="{page_height}" fill="white"/>
    {lines}</svg>
    """
  "{file.xml()}\n"
}
