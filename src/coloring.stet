// Whether the pages are in color, or in black lines on white like a coloring book's.
//
// A shape is written once, and gets its paint from this module. Where the styles differ in any
// other way, the drawing has a `match style` around just what differs: an attribute's value, which
// is none to leave the attribute out, or else a whole shape, which is "" to leave the shape out.

// `patch_edge` is the stroke for a patch that its color sets apart, and so needs a line only in
// outline.
pub table Style | ink: Str  | patch_edge: Str {
  color         | "#40302c" | "none"
  outline       | "#000"    | "#000"
}

// What fills a shape that would have this color. It's never "none", since a shape in outline still
// has to hide what's behind it.
pub fn Style.fill(self, color: Str) -> Str {
  match self {
    :color => color
    :outline => "#fff"
  }
}

// What draws a line that would have this color.
pub fn Style.stroke(self, color: Str) -> Str {
  match self {
    :color => color
    :outline => "#000"
  }
}

// How wide to draw a thick line. In outline it's thin, or it would be a solid black bar.
pub fn Style.width(self, thick: F64) -> F64 {
  match self {
    :color => thick
    :outline => 1.5
  }
}
