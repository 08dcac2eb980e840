// Draws panels and the square as SVG. Shadings are black-and-white textures, which survive a
// photocopier.
import markup
import ./layout { at }
import ./loose_shading
import ./outlines { outline }
import ./panels { Panel, Places, has_place }
import ./paper_shading

pub const panel_size = 160
const place_size = 49

// What a picture is drawn for. Each has its own way of shading.
pub table Style | frame_color: Literal {
  loose         | "#0a7d38"
  paper         | "black"
}

// Returns a copy of the figure at each of these places in a panel.
fn arranged(places: Places, figure: Html) -> List<Html> {
  var figures = List<Html>()
  for place in 0..9 {
    if not has_place(places, place) { continue }
    x = panel_size / 2 + (place % 3 - 1) * place_size
    y = panel_size / 2 + (place / 3 - 1) * place_size
    figures.push(at(x, y, figure))
  }

  figures
}

// Draws a panel with its top left corner at the origin, as the functions below do too.
pub fn panel(shown: Panel, style: Style) -> Html {
  Panel { shape, places, shading } = shown
  figures = match style {
    :loose => loose_shading.filled(shading, arranged(places, outline(shape)))
    :paper => paper_shading.filled(shading, arranged(places, paper_shading.figure(shape, shading)))
  }

  """
    <g class="panel" stroke="black" stroke-width="1.6" stroke-linejoin="round"><rect width="{panel_size}" height="{panel_size}" rx="6" fill="white"/>{figures}</g>
    """
}

pub fn gap() -> Html {
  """
    <rect width="{panel_size}" height="{panel_size}" rx="6" fill="none" stroke="black" stroke-width="1.6" stroke-dasharray="7 6"/><text x="{panel_size / 2}" y="{panel_size / 2 + 25}" font-size="72" text-anchor="middle">?</text>
    """
}

// A heavy frame, to draw over a panel.
pub fn highlight(style: Style) -> Html {
  """
    <rect width="{panel_size}" height="{panel_size}" rx="6" fill="none" stroke="{style.frame_color}" stroke-width="8"/>
    """
}

// Lays out nine cells, in reading order.
pub fn square(cells: [Html]) -> Html {
  require cells.size == 9

  pitch = panel_size + 10
  var placed = List<Html>()
  for i, cell in cells { placed.push(at(i % 3 * pitch, i / 3 * pitch, cell)) }
  "<g class=\"square\">{placed}</g>"
}

pub const square_size = 3 * panel_size + 20
