// Finding a part by a reading that's typed with its marks.
import ./screens { Screen }
import ./starter

const roads = """
  路 | lù | road |
  露 | lù | dew | ⿱雨路
  吕 | lǚ | spine | ⿱口口
  侣 | lǚ | companion | ⿰亻吕
  """

// The name shows these parts, and Enter adds the first.
fn expect_found(file: Str, typed: Str, shown: Str) {
  var screen = Screen(file, starter: starter.file)
  _ = screen.press("/{typed}")
  expect screen.shown_parts() == shown
  _ = screen.press("\r")
  expect screen.picks() == "{shown.char_list()[0]}"
}

test "a tone mark puts the parts with that very reading first" {
  (typed, shown) = each(
    ("shì", "士土十饣食豕"),
    ("SHI\u{300}", "士土十饣食豕"),
    ("shi", "十饣食豕士土"),
    ("shī", "十饣食豕士土"),
    ("yú", "鱼雨月"),
    ("nu", "女分"),
  )
  expect_found("", typed, shown)
}

test "ü with no tone mark puts that reading first, in any tone" {
  for typed in ["lǚ", "lü"] { expect_found(roads, typed, "吕路吉") }
  for typed in ["lu", "lù", "lǔ"] { expect_found(roads, typed, "路吕吉") }
}
