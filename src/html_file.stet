// Puts a set's pages in one HTML file.
import markup
import ./coloring { Style }
import ./page { Format }

// A browser shows the pages one below another, and prints them on a side each.
pub fn of(title: Str, format: Format, pages: [Html]) -> Text {
  html: Html = """
    <!doctype html>
    <html lang='en'>
    <meta charset='utf-8'>
    <title>{title}</title>
    {format.paper.page_rule}
    {layout_style(format.style)}
    <body>
    {pages}
    </body>
    </html>
    """
  html.into_text() + "\n"
}

// On screen, gray sets the pages apart, or in outline a black edge does.
fn layout_style(style: Style) -> Html {
  match style {
    :color => """
      <style>
      body \{ margin: 0 }
      body > svg \{ display: block }
      body > svg + svg \{ break-before: page }
      @media screen \{ body \{ background: #ddd } body > svg \{ margin: 4mm auto } }
      </style>
      """
    :outline => """
      <style>
      body \{ margin: 0 }
      body > svg \{ display: block }
      body > svg + svg \{ break-before: page }
      @media screen \{ body > svg \{ margin: 4mm auto; outline: 1px solid #000 } }
      </style>
      """
  }
}
