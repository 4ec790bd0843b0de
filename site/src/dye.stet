pub table Dye | label: Str   | color: Literal {
  marigold    | "Marigold"   | "#f7a82b"
  lagoon      | "Lagoon"     | "#1fa9a0"
  rose        | "Rose"       | "#ee6b8b"
  heather     | "Heather"    | "#a574d9"
  cornflower  | "Cornflower" | "#5b8def"
  lime        | "Lime"       | "#a9cc45"
}

// The dye that comes `steps` after this one, going round in a circle.
pub fn Dye.plus(self, steps: Int) -> Dye { Dye.all[(Int(self) + steps) % Dye.all.size] }
