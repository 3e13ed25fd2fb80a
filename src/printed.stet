// A number and its uncertainty, in the digits that a reader gets.

const zeros = ascii_set("0.")

pub data Printed { digits: Text, sigma: Text }

// Returns the number of decimal places that shows `scale` to this many digits.
pub fn places_for(scale: F64, digits: Int) -> Int {
  (F64(digits - 1) - scale.log10().floor()).to_int_clamped(0, 9)
}

// Writes a number to this many places. One that rounds to zero has no sign.
pub fn fixed(value: F64, places: Int) -> Text {
  size = value.abs().to_fixed(places)
  if value < 0.0 and not size.trim_chars(zeros).is_empty() { "-{size}" } else { size }
}

// The uncertainty has two digits and any extra ones, and the value has as many places.
pub fn Printed.new(value: F64, sigma: F64, extra_digits: Int = 0) -> Printed {
  places = places_for(sigma, 2) + extra_digits
  Printed { digits: fixed(value, places), sigma: sigma.to_fixed(places) }
}

// Returns the number that the digits spell.
pub fn Printed.value(self) -> F64? { @digits.to_float() }

pub fn Printed.text(self) -> Text { "{@digits} ± {@sigma}" }
