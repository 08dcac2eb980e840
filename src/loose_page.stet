// Makes a loose sheet or key into an SVG file, as booklet.stet makes a paper's pages into HTML.
import markup
import ./layout { page_height, page_width }
import ./loose_shading

pub fn svg_file(title: Str, parts: [Html]) -> Text {
  lines: List<Html> = parts.map(part => "{part}\n")
  file: Html = """
    <svg xmlns="http://www.w3.org/2000/svg" width="210mm" height="297mm" viewBox="0 0 {page_width} {page_height}" font-family="Helvetica, Arial, sans-serif">
    <title>{title}</title>
    {loose_shading.definitions}
    <rect width="{page_width}" height="{page_height}" fill="white"/>
    {lines}</svg>
    """
  "{file.xml()}\n"
}
