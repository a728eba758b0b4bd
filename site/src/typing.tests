fn after(keys: Str) -> Text {
  var typed = ""
  for key in keys.chars { typed = with_key(typed, "{key}") }
  typed
}

expect after("4.20") == "4.20"
expect after(".5") == "0.5"
expect after("007") == "7"
expect after("4,.2.59") == "4.25"
expect after("99999.999") == "999.99"
expect after("-x4") == "4"
expect with_key("4", "F1") == "4"
expect without_last_key("4.2") == "4."
expect without_last_key("") == ""
expect reading_of("4.") == 4.00
expect reading_of("4.2") == 4.20
expect reading_of("") is none

type KeyIndex = Int where 0 <= it <= 10

test "anything that the keys can type is a reading" (keys: List<KeyIndex>) {
  typed = after(keys.map(key => "{Char("0123456789."[key])}").join(""))
  expect (reading_of(typed) is none) == keys.is_empty()
}
