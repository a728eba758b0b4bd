// How the keypad's keys build up a reading.
import ./tally { Flow, Reading }

// Returns what's typed after one more key. A key that couldn't be part of a reading does nothing.
pub fn with_key(typed: Str, key: Str) -> Text {
  (whole, decimals) = typed.cut('.')
  if key is "." | "," {
    if decimals is not none { return typed }
    return if whole.is_empty() { "0." } else { "{whole}." }
  }

  if key.size != 1 or not key[0].is_digit() { return typed }
  if typed == "0" { return key }
  has_room = if decimals is some(digits) { digits.size < 2 } else { whole.size < 3 }
  if has_room { "{typed}{key}" } else { typed }
}

pub fn without_last_key(typed: Str) -> Text { typed.first_bytes(max(typed.size - 1, 0)) }

pub fn reading_of(typed: Str) -> Reading? {
  Reading.of(try Flow.read(typed.strip_suffix(".") else typed))
}
