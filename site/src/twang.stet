// The noise that a cord makes when it's snipped.
import ./vector { Vector }

pub table Noise | word: Str  | volume: F64 | seconds: F64 {
  flop          | "flup"     | 0.05        | 0.12
  plink         | "plink"    | 0.12        | 0.4
  twang         | "twang!"   | 0.2         | 0.9
  spectacular   | "TWANNNG!" | 0.3         | 1.8
}

// `stretch` is how many centimeters the cord was stretched by.
pub data Twang { key id: Int, from: Vector, to: Vector, stretch: F64 }

pub fn Twang.noise(self) -> Noise {
  if @stretch <= 0.0 { return :flop }
  if @stretch < 0.3 { return :plink }
  if @stretch < 1.8 { :twang } else { :spectacular }
}

// As on a guitar, a shorter or tighter string sounds higher. The limits keep it easy on the ear.
pub fn Twang.hertz(self) -> F64 {
  (1400.0 * ((max(@stretch, 0.0) + 0.8) / (@from.distance_to(@to) + 60.0)).sqrt()).clamp(
    70.0,
    520.0,
  )
}
