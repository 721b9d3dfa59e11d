// Whether the pages are in color, or in black lines on white like a coloring book's.
import markup

pub table Style | ink: Str {
  color         | "#40302c"
  outline       | "#000"
}

// What fills a shape that would have this color. It's never "none", since a shape in outline still
// has to hide what's behind it.
pub fn Style.fill(self, color: Str) -> Str {
  match self {
    :color => color
    :outline => "#fff"
  }
}

// What draws a line that would have this color. In outline, even a shape with "none" gets an edge.
pub fn Style.stroke(self, color: Str) -> Str {
  match self {
    :color => color
    :outline => "#000"
  }
}

// How wide to draw a thick line. In outline it's thin, or it would be a solid black bar.
pub fn Style.width(self, thick: F64) -> F64 {
  match self {
    :color => thick
    :outline => 1.5
  }
}

// For a part that needs more than other paint to become an outline, such as a band of color with no
// edge. Without `outlined`, it's mere decoration, and is left out.
pub fn Style.choose(self, take colored: Html, take outlined: Html = "") -> Html {
  match self {
    :color => colored
    :outline => outlined
  }
}
