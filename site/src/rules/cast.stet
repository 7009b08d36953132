// The islanders' names, looks and bells.
import ./island { Islander }

// Nobody wears blue or brown, which are kept for eyes. The notes are in hertz, and from a
// pentatonic scale, so any of them sound well together.
pub table Person | title: Str | shirt: Literal | skin: Literal | hair: Literal | note: F64 {
  ada            | "Ada"      | "#e2574c"      | "#f7d3b5"     | "#c8502a"     | 523.25
  bo             | "Bo"       | "#f2b134"      | "#c68d62"     | "#26202b"     | 587.33
  cy             | "Cy"       | "#8e63c9"      | "#f3c9a0"     | "#eec758"     | 659.25
  dot            | "Dot"      | "#ee7fae"      | "#a9714b"     | "#2c2230"     | 783.99
  eli            | "Eli"      | "#f6f1e4"      | "#e9b98f"     | "#d9dce2"     | 392.0
  fay            | "Fay"      | "#f08a3c"      | "#f0cfa6"     | "#3a2c4a"     | 880.0
}

pub fn person(who: Islander) -> Person { Person.all[who] }

pub fn name_of(who: Islander) -> Text { person(who).title }
