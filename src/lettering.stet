// Estimates how wide text will be. The viewer chooses the font, so this errs on the wide side of
// bold Arial.
import unicode
import ./svg { Font }

pub fn width(words: Str, font: Font) -> F64 {
  var ems = 0.0
  for character in words.chars { ems += ems_of(character) }
  ems * F64(font.size)
}

// The Latin, Greek and Cyrillic letters, and the usual symbols, that are wider than a capital O.
const wide = "MWmw%…ÆŒæœĲŴ¼½¾ΜΦΨΩωΈΉΌΎΏώЂЋЖМФЪЫфшщыюљњ—―‰™←→↔"
const widest = "@ЉЊШЩЮ№"

fn ems_of(character: Char) -> F64 {
  match character {
    ' ' | '.' | ',' | '\'' | '-' | 'I' | 'f' | 'i' | 'j' | 'l' | 't' => 0.34
    _ if wide.chars.has(character) => 1.0
    _ if widest.chars.has(character) => 1.12
    'a'..='z' | '0'..='9' => 0.62
    '\u{2600}'..='\u{27bf}' | '\u{1f000}'..='\u{1faff}' => 1.25  // emoji
    else => max(0.78, 0.55 * F64(unicode.char_width(character)))
  }
}

// Cuts text short, with an ellipsis, if it's wider than `most`.
pub fn fit(words: Str, font: Font, most: F64) -> Text {
  if width(words, font) <= most { return words }
  var kept = "", used = width("…", font)
  for grapheme in unicode.graphemes(words) {
    used += width(grapheme, font)
    if used > most { break }
    kept.add(grapheme)
  }

  "{kept}…"
}

expect fit("Tern", Font { color: "", size: 10 }, 40.0) == "Tern"
expect fit("WWWWW", Font { color: "", size: 10 }, 40.0) == "WWW…"
