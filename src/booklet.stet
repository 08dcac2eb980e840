// Binds pages into one HTML file, which a browser prints on A4.
import markup
import ./layout { page_height, page_width, right_aligned_text, text }
import ./paper_shading

// Each page is one picture that has its own margins, so nothing can flow onto another. If a browser
// adds margins anyway, the picture shrinks to fit. The textures aren't hidden by `display: none`,
// which would turn them off.
const style: Html = `
  <style>
  @page { size: A4; margin: 0 }
  body { margin: 0; background: white; font-family: Helvetica, Arial, sans-serif }
  .textures { position: absolute }
  .page { display: block; width: 210mm; max-width: 100%; margin: 0 auto; break-inside: avoid }
  .page + .page { break-before: page }
  @media print { .page { max-height: 100vh } }
  </style>
  `

// This is below all that a page holds, and above the last 10 mm, which a printer may leave out.
const footer_line = page_height - 44

fn page(name: Str, number: Int, total: Int, contents: Html) -> Html {
  footer = [
    text(60, footer_line, 13, name),
    right_aligned_text(page_width - 60, footer_line, 13, "Page {number} of {total}"),
  ]

  """
    <svg class="page" viewBox="0 0 {page_width} {page_height}">
    {contents}
    <g class="footer">{footer}</g>
    </svg>

    """
}

// Returns the whole file. Each page gets the paper's name and its own number.
pub fn bind(name: Str, title: Str, pages: [Html]) -> Text {
  numbered = List.filled_by(pages.size, i => page(name, i + 1, pages.size, pages[i]))
  file: Html = """
    <!DOCTYPE html>
    <html lang="en">
    <head>
    <meta charset="utf-8"/>
    <title>{name} {title}</title>
    {style}
    </head>
    <body>
    <svg class="textures" width="0" height="0">{paper_shading.definitions()}</svg>
    {numbered}</body>
    </html>

    """
  file.into_text()
}
