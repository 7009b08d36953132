// The islanders' names and looks. Nobody wears blue or brown, which are kept for eyes.
import ./island { Islander }

pub table Person | title: Str | shirt: Literal | skin: Literal | hair: Literal {
  ada            | "Ada"      | "#e2574c"      | "#f7d3b5"     | "#c8502a"
  bo             | "Bo"       | "#f2b134"      | "#c68d62"     | "#26202b"
  cy             | "Cy"       | "#8e63c9"      | "#f3c9a0"     | "#eec758"
  dot            | "Dot"      | "#ee7fae"      | "#a9714b"     | "#2c2230"
  eli            | "Eli"      | "#f6f1e4"      | "#e9b98f"     | "#d9dce2"
  fay            | "Fay"      | "#f08a3c"      | "#f0cfa6"     | "#3a2c4a"
}

pub fn person(who: Islander) -> Person { Person.all[who] }

pub fn name_of(who: Islander) -> Text { person(who).title }
