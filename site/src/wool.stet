// The colors that wool comes in. Plum and rose are kept for Grandmother's cardigan, and twine
// for the string that the kite starts with.
pub table Wool | title: Str | color: Literal {
  red          | "Red"      | "#d9483b"
  orange       | "Orange"   | "#ee8434"
  mustard      | "Mustard"  | "#e9b531"
  green        | "Green"    | "#5c9e4f"
  teal         | "Teal"     | "#1f9a94"
  blue         | "Blue"     | "#4a86d0"
  navy         | "Navy"     | "#33487f"
  brown        | "Brown"    | "#96613f"
  cream        | "Cream"    | "#f6ebd0"
  plum         | "Plum"     | "#a2479a"
  rose         | "Rose"     | "#f09ac4"
  twine        | "Twine"    | "#ddcaa5"
}
