// The four things that the game varies from one kick to the next.
import json { Json }

// How far the barn is turned from square to the ball's path, at the ridge.
pub table Slant | degrees: Int | label: Str {
  square        | 0            | "Square"
  gentle        | 25           | "25°"
  steep         | 50           | "50°"
}

pub table Width | centimeters: Int | label: Str {
  narrow        | 300              | "3 m"
  middling      | 450              | "4.5 m"
  wide          | 600              | "6 m"
}

// Stripes run along the two long walls, or across the roof from one to the other.
pub table Roof | label: Str   | phrase: Str {
  plain        | "Plain"      | "a plain roof"
  lengthwise   | "Lengthwise" | "lengthwise stripes"
  crosswise    | "Crosswise"  | "crosswise stripes"
}

// Left and right are as they are before any mirroring.
pub table Curl | sign: Int | label: Str {
  left         | -1        | "Left"
  straight     | 0         | "Straight"
  right        | 1         | "Right"
}

pub data Setup { slant: Slant, width: Width, roof: Roof, curl: Curl }

pub Slant is Json
pub Width is Json
pub Roof is Json
pub Curl is Json
pub Setup is Json
