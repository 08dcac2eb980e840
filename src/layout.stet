// Puts pictures, text and lines on an SVG page.
import markup

// The page has the proportions of A4.
pub const page_width = 840
pub const page_height = 1188

pub fn at(x: Int, y: Int, picture: Html) -> Html {
  "<g transform=\"translate({x} {y})\">{picture}</g>"
}

pub fn scaled(factor: F64, picture: Html) -> Html {
  "<g transform=\"scale({factor})\">{picture}</g>"
}

pub fn text(x: Int, y: Int, size: Int, words: Str) -> Html {
  "<text x=\"{x}\" y=\"{y}\" font-size=\"{size}\">{words}</text>"
}

pub fn heading(x: Int, y: Int, size: Int, words: Str) -> Html {
  "<text x=\"{x}\" y=\"{y}\" font-size=\"{size}\" font-weight=\"bold\">{words}</text>"
}

// These two put the text's middle, or its end, at x.
pub fn centered_text(x: Int, y: Int, size: Int, words: Str) -> Html {
  "<text x=\"{x}\" y=\"{y}\" font-size=\"{size}\" text-anchor=\"middle\">{words}</text>"
}

pub fn right_aligned_text(x: Int, y: Int, size: Int, words: Str) -> Html {
  "<text x=\"{x}\" y=\"{y}\" font-size=\"{size}\" text-anchor=\"end\">{words}</text>"
}

pub fn line_across(y: Int, left: Int = 60) -> Html {
  "<line x1=\"{left}\" x2=\"{page_width - 60}\" y1=\"{y}\" y2=\"{y}\" stroke=\"black\" stroke-width=\"0.6\"/>"
}
