// Estimates the room that dollar figures need, so that a style sheet can shrink them to fit.

// This is in ems, and allows for a wide, bold typeface. A sign is as wide as a digit, and a comma
// or a point is half as wide.
const half_digit_width = 0.31

// Returns the ems to leave for the widest figure in a text, or 0 if it has none.
pub fn widest_in(text: Str) -> F64 {
  figures = text.words().list().filter(word => word.has('$'))
  half_digit_width * F64(figures.map(half_digits_in).max() else 0)
}

fn half_digits_in(figure: Str) -> Int {
  2 * figure.char_count() - figure.bytes.count(byte => byte is ',' | '.')
}

expect widest_in("−$999,999.99") == 22.0 * 0.31
expect widest_in("$1,199,999.99 less") == 23.0 * 0.31
expect widest_in("Keeps the most") == 0.0
