// The sizes of paper.
import markup

// `units_across` and `units_down` are the paper's size in the units that a page is drawn in.
// - On A4, a unit is a quarter of a millimeter.
// - What's drawn lies between 30 and 1170 units down, so 1200 puts it in the middle of Letter, with
//   7 mm above and below it. At that scale, 8.5 inches come to just under 928.
//
// `page_rule` tells a browser which paper to print on. Without it, the browser adds margins of its
// own, and a page spills onto a second side.
pub table Paper | width: Str | height: Str | units_across: Int | units_down: Int | page_rule: Html {
  a4            | "210mm"    | "297mm"     | 840               | 1188            | "<style>@page \{ size: A4; margin: 0 }</style>"
  letter        | "8.5in"    | "11in"      | 928               | 1200            | "<style>@page \{ size: letter; margin: 0 }</style>"
}
