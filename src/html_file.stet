// Puts a set's pages in one HTML file.
import markup
import ./coloring { Style }
import ./page { Format }

// A browser shows the pages one below another, and prints them on a side each.
pub fn of(title: Str, format: Format, pages: [Html]) -> Text {
  head: Html = """
    <!doctype html>
    <html lang='en'>
    <meta charset='utf-8'>
    <title>{title}</title>
    {format.paper.page_rule}
    """
  var file = "{head.text()}\n{layout_css(format.style)}\n<body>\n"
  for svg in pages { file.add(svg.text()) }
  file.add("\n</body>\n</html>\n")
  file
}

// This is Text, since an Html can't have anything interpolated into its <style>.
fn layout_css(style: Style) -> Text {
  // On screen, gray sets the pages apart, or in outline a black edge does.
  on_screen = match style {
    :color => "body \{ background: #ddd } body > svg \{ margin: 4mm auto }"
    :outline => "body > svg \{ margin: 4mm auto; outline: 1px solid #000 }"
  }

  """
    <style>
    body \{ margin: 0 }
    body > svg \{ display: block }
    body > svg + svg \{ break-before: page }
    @media screen \{ {on_screen} }
    </style>
    """
}
