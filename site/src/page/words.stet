// How the page puts the world's numbers into words.

// A turn in whole degrees, such as "+30°". Clockwise is positive.
pub fn signed(degrees: Int) -> Text {
  sign = if degrees > 0 { "+" } else if degrees < 0 { "−" } else { "" }
  "{sign}{degrees.abs()}°"
}

expect [30, 0, -5].map(signed) == ["+30°", "0°", "−5°"]
