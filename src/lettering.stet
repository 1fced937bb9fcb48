// Fits plain text into a width in the chart. The viewer's font isn't known, so widths are estimates
// that err on the wide side of Arial's.
import unicode

const font_size = 13.0  // As in style.html.
const ellipsis = "…"

// In hundredths of the font's size. The last row is wide enough for an emoji.
table letter_width(letter: Char) -> Int {
  'I' or 'f' or 'i' or 'j' or 'l' or 't'      => 30
  ' ' or '\'' or ',' or '.'                   => 30
  '(' or ')' or '-' or '/' or 'r' or '’'      => 40
  'W' or '%' or '@' or '…'                    => 102
  'M' or 'm' or 'π' or 'φ' or 'ψ' or 'ω'      => 87
  'ж' or 'м' or 'ф' or 'ш' or 'щ' or 'ы' or 'ю' => 87
  'A'..='Z' or 'w' or '&'                     => 78
  'а'..='я' or 'α'..='ω' or 'ß' or 'ø' or 'ł' => 63
  '!'..='~'                                   => 58
  else                                        => 130
}

fn char_width(character: Char) -> Int {
  // A terminal gives accents no width. It does the same to control characters, which the chart
  // draws as a symbol, and to U+FE0F, which makes an emoji of what it follows.
  is_accent = unicode.char_width(character) == 0 and character is not '\0'..='\u{9f}' | '\u{fe0f}'
  if is_accent { 10 } else { letter_width(character) }
}

pub fn width(words: Str) -> F64 {
  var hundredths = 0
  for character in unicode.nfd(words).chars { hundredths += char_width(character) }
  font_size * F64(hundredths) / 100.0
}

// Returns the words whole if they fit, and otherwise as much as fits before an ellipsis.
pub fn shorten(words: Str, room: F64) -> Text {
  if width(words) <= room { return words }

  var kept = "", used = width(ellipsis)
  for grapheme in unicode.graphemes(words) {
    used += width(grapheme)
    if used > room { break }
    kept.add(grapheme)
  }

  kept + ellipsis
}
