// How wide each character is in Chromium, in thousandths of the font's size. It's the wider of bold
// and regular Liberation Sans, which has Arial's widths. This has all of ASCII, and whatever is
// over 780 in Latin-1, Latin Extended-A, modern Greek and Cyrillic, and some symbols and emoji.
const measured: [(Int, Str)] = [
  (238, "'"),
  (278, " ,./I\\ijl"),
  (280, "|"),
  (333, "!()-:;[]`ft"),
  (389, "*r\{}"),
  (474, "\""),
  (500, "z"),
  (556, "#$0123456789J_aceksvxy"),
  (584, "+<=>^~"),
  (611, "?FLTZbdghnopqu"),
  (667, "EPSVXY"),
  (722, "&ABCDHKNRU"),
  (778, "GOQw"),
  (785, "Ĳ"),
  (802, "Ω"),
  (821, "Φ"),
  (825, "Ό"),
  (833, "MΜМш"),
  (834, "¼½¾"),
  (835, "Ψ"),
  (838, "Ώ"),
  (844, "щ"),
  (845, "ωώ"),
  (853, "Έ"),
  (854, "Фыю"),
  (870, "Ъ"),
  (875, "Ћф"),
  (885, "Ђ"),
  (889, "%mæ"),
  (906, "Ήњ"),
  (923, "Ж"),
  (927, "Ύ"),
  (944, "WœŴ"),
  (969, "љ"),
  (979, "Ы"),
  (1000, "ÆŒ—―…‰™←→↔"),
  (1005, "Ш"),
  (1015, "@"),
  (1019, "Щ"),
  (1031, "Ю"),
  (1063, "Њ"),
  (1094, "Љ"),
  (1115, "№"),
  (1248, "⚓⛵🚢"),
]

const font = Font { color: "", size: 10 }

test "text that's been fitted is no wider than its space, in a real font" {
  most = each(130.0, 1360.0)
  for (thousandths, characters) in measured {
    for character in characters.chars {
      fitted = fit("{character}".repeat(1000), font, most)
      kept = fitted.char_count() - 1
      expect fitted == "{character}".repeat(kept) + "…"
      expect F64((kept * thousandths + 1000) * font.size) / 1000.0 <= most
    }
  }
}

test "a character that isn't listed is given at least 780" (character: Char) {
  is_listed = measured.any(((_, characters)) => characters.contains("{character}"))
  expect is_listed or width("{character}", font) >= 0.78 * F64(font.size)
}
