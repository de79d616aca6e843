// How the page puts its measurements into words.

pub table Verdict | label: Str {
  spot_on         | "Spot on!"
  close           | "Close."
  off             | "A bit off."
  fooled          | "Fooled!"
}

// A mark is spot on if the ball rolls over it.
pub table verdict(distance: Int) -> Verdict {
  0..=24   => :spot_on
  25..=60  => :close
  61..=120 => :off
  else     => :fooled
}

// A length without its sign, to the nearest centimeter.
pub fn centimeters(length: F64) -> Text { "{length.abs().round().to_fixed(0)} cm" }

// A length that's positive to the right, as in "12 cm left".
pub fn sideways(length: F64) -> Text {
  if length.round() == 0.0 { return "0 cm" }
  "{centimeters(length)} {if length > 0.0 { "right" } else { "left" }}"
}

// Which way a pull goes.
pub fn pulled(pull: F64) -> Text {
  if pull.round() == 0.0 { return "in either direction" }
  "toward the {if pull > 0.0 { "short" } else { "long" }} way across"
}

// The nearest whole number, with a true minus sign if it's below zero.
pub fn signed(number: F64) -> Text {
  "{if number.round() < 0.0 { "−" } else { "" }}{number.abs().round().to_fixed(0)}"
}

expect [24, 25, 60, 61, 120, 121].map(verdict) == [:spot_on, :close, :close, :off, :off, :fooled]
expect [-12.5, -0.4, 12.5].map(sideways) == ["13 cm left", "0 cm", "13 cm right"]
expect [-12.5, -0.4, 12.5].map(signed) == ["−13", "0", "13"]
