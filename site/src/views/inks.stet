// The colors that canvases are painted with. They read on both light and dark pages, and style.css
// has the same ones for the legends. `marked` is the purple of the followed function's genes.

pub table Ink | rgb: Str {
  background  | "130 138 132"
  selected    | "26 158 112"
  marked      | "176 62 200"
  up          | "226 84 10"
  down        | "24 108 214"
}

pub fn Ink.color(self, opacity: F64 = 1.0) -> Text { "rgb({@rgb} / {opacity.to_fixed(3)})" }
