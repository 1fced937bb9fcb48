// Measures a chart's labels, for tests. Nothing here uses lettering.stet, whose widths it checks.
//
// There are two measures, since neither can do the other's job. `rough_bounds` covers a label of
// any size and anchor, and leaves slack for bold, but is only safe for the chart's own ordinary
// words. `right_in_arial` is exact for words from the records, which may be all capitals, but only
// knows plain text that starts at its anchor.
import ./picture { Element, Picture }

data Bounds { left: F64, right: F64, top: F64, bottom: F64 }

// This gives every character the width of a digit, which is more than these labels average.
fn rough_bounds(label: Element) -> Bounds {
  classes = label.class.words().list()
  size = match label.class[..] {
    "title" => 28.0
    "heading" => 19.0
    else => if classes.has("small") { 11.0 } else { 13.0 }
  }

  across = 0.56 * size * F64(label.words.size)
  part_before = if classes.has("end") { 1.0 } else if classes.has("middle") { 0.5 } else { 0.0 }
  left = label.anchor() - part_before * across
  baseline = label.y.to_float() else panic("y is a number")
  Bounds { left, right: left + across, top: baseline - 0.9 * size, bottom: baseline + 0.25 * size }
}

fn Bounds.overlaps(self, other: Bounds) -> Bool {
  @left < other.right and other.left < @right and @top < other.bottom and other.top < @bottom
}

pub fn expect_no_overlap(picture: Picture) {
  labels = picture.labels()
  all = labels.map(label => rough_bounds(label))
  for at, bounds in all {
    expect bounds.left >= 0.0
    clash = all[..at].find_where(other => other.overlaps(bounds))
    expect clash.map(other => (labels[other].words, labels[at].words)) is none
  }
}

// These are Arial's own widths, in thousandths of the font's size, and not the chart's estimate.
const arial: [(Int, Str)] = [
  (191, "'"),
  (222, "ijlł’"),
  (260, "|"),
  (278, " !,./:;I[\\]ftí"),
  (333, "()-`r"),
  (334, "\{}"),
  (355, `"`),
  (389, "*"),
  (469, "^"),
  (500, "Jcksvxyz"),
  (556, "#$0123456789?L_abdeghnopqué"),
  (584, "+<=>~"),
  (611, "FTZßø"),
  (625, "ъ"),
  (667, "&ABEKPSVXYÉ"),
  (690, "π"),
  (722, "CDHNRUw"),
  (778, "GOQÖ"),
  (823, "щ"),
  (833, "Mm"),
  (889, "%"),
  (944, "WŴ"),
  (1000, "…Æ"),
  (1010, "Ю"),
  (1015, "@"),
]

// Browsers take these from other fonts.
const fallback: [(Int, Str)] = [(1000, "猫"), (1245, "🐶")]

// Every character that `right_in_arial` can measure.
pub const characters: List<Char> = (arial + fallback).flat_map(row => row.1.char_list())

pub fn right_in_arial(label: Element) -> F64 {
  widths = label.text().char_list().map(character => {
    (thousandths, _) = (arial + fallback).first_where(row => row.1.contains("{character}"))
      else panic("its width is listed")
    thousandths
  })

  label.anchor() + 0.013 * F64(widths.sum())
}
