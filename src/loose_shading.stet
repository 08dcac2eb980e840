// Shades a loose sheet's figures, by filling them with SVG patterns.
import markup
import ./panels { Shading }

// What the fills refer to. Each shading has clearly more ink than the one before it.
pub const definitions: Html = """
  <defs>
  <pattern id="dotted" width="6" height="6" x="3" y="3" patternUnits="userSpaceOnUse" patternTransform="rotate(45)"><circle cx="3" cy="3" r="1"/></pattern>
  <pattern id="striped" width="5" height="5" patternUnits="userSpaceOnUse" patternTransform="rotate(45)"><rect width="1.6" height="5"/></pattern>
  <pattern id="cross-hatched" width="5" height="5" patternUnits="userSpaceOnUse" patternTransform="rotate(45)"><path d="M0 0H5V1.9H1.9V5H0Z"/></pattern>
  </defs>
  """

pub fn filled(shading: Shading, figures: [Html]) -> Html {
  match shading {
    :white => "<g fill=\"white\">{figures}</g>"
    :dotted => "<g fill=\"url(#dotted)\">{figures}</g>"
    :striped => "<g fill=\"url(#striped)\">{figures}</g>"
    :cross_hatched => "<g fill=\"url(#cross-hatched)\">{figures}</g>"
    :black => "<g fill=\"black\">{figures}</g>"
  }
}
