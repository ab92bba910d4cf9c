// Estimates how wide text will be. The viewer chooses the font, so this errs on the wide side of
// bold Arial.
import unicode
import ./svg { Font }

pub fn width(words: Str, font: Font) -> F64 {
  var ems = 0.0
  for character in words.chars { ems += ems_of(character) }
  ems * F64(font.size)
}

fn ems_of(character: Char) -> F64 {
  match character {
    ' ' | '.' | ',' | '\'' | '-' | 'I' | 'f' | 'i' | 'j' | 'l' | 't' => 0.34
    'M' | 'W' | 'm' | 'w' | '@' | '%' | '…' => 1.0
    'a'..='z' | '0'..='9' => 0.6
    else => max(0.78, 0.55 * F64(unicode.char_width(character)))
  }
}

// Cuts text short, with an ellipsis, if it's wider than `most`.
pub fn fit(words: Str, font: Font, most: F64) -> Text {
  if width(words, font) <= most { return words }
  var kept = "", used = width("…", font)
  for grapheme in unicode.graphemes(words) {
    used += width(grapheme, font)
    if used > most { break }
    kept.add(grapheme)
  }

  "{kept}…"
}

expect fit("Tern", Font { color: "", size: 10 }, 40.0) == "Tern"
expect fit("WWWWW", Font { color: "", size: 10 }, 40.0) == "WWW…"
