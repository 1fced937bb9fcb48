// Reads a chart back from its SVG, for tests.

// One line of the SVG. `x` and `y` are a label's anchor or a dot's center, and whatever an element
// doesn't have is empty.
pub data Element { tag: Text, class: Text, x: Text, y: Text, points: Text, words: Text }

// Returns the words as they're shown.
pub fn Element.text(self) -> Text {
  @words
    .replace("&lt;", "<")
    .replace("&gt;", ">")
    .replace("&quot;", `"`)
    .replace("&#39;", "'")
    .replace("&amp;", "&")
}

pub fn Element.anchor(self) -> F64 { @x.to_float() else panic("x is a number") }

pub data Picture { source: Text, elements: List<Element> }

pub fn Picture.new(source: Str) -> Picture {
  elements = source.lines().filter(line => line.contains("class='")).map(line => {
    Element {
      tag: between(line, "<", " "),
      class: between(line, "class='", "'"),
      x: between(line, "x='", "'"),
      y: between(line, "y='", "'"),
      points: between(line, "points='", "'"),
      words: between(line, ">", "<"),
    }
  })

  Picture { source, elements }
}

fn between(line: Str, open: Str, close: Str) -> Text {
  (line.cut_text(open).1 else return "").cut_text(close).0
}

// Returns the elements whose classes begin with `class`, in the order that they're drawn.
pub fn Picture.all(self, class: Str) -> List<Element> {
  @elements.filter(element => element.class.starts_with(class))
}

pub fn Picture.words(self, class: Str) -> List<Text> { @all(class).map(element => element.words) }

pub fn Picture.points(self, class: Str) -> List<Text> { @all(class).map(element => element.points) }

pub fn Picture.classes(self, class: Str) -> List<Text> { @all(class).map(element => element.class) }

pub fn Picture.labels(self) -> List<Element> { @elements.filter(element => element.tag == "text") }

// Reads the tables as a person would: each count by the heading and the day that are above it, and
// by the age that's beside it.
pub fn Picture.counts_as_read(self) -> List<Text> {
  var counts = List<Text>()
  labels = @labels()
  for at, count in labels {
    if not count.class.starts_with("count") { continue }
    top = labels[..at].find_last_where(it => it.class == "heading") else panic("it has no heading")
    section = labels[top..at]
    age = section.first_where(it => it.y == count.y) else panic("it has no age")
    day = section.first_where(it => it.class.starts_with("day") and it.x == count.x)
      else panic("it has no day")
    species = section[0].words.cut(':').0.lower_ascii()
    counts.push("{species}, {age.words}, day {day.words}: {count.words}")
  }

  counts
}

// Reads each row of changes, with the species whose heading is above it.
pub fn Picture.changes_as_read(self) -> List<Text> {
  var rows = List<Text>(), species = ""
  for line in @labels().chunks_by(label => label.y[..]) {
    if line[0].class == "heading" { species = line[0].words.cut(':').0.lower_ascii() }
    if line[0].class.starts_with("changes") {
      rows.push("{species}|{line.map(label => label.words).join("|")}")
    }
  }

  rows
}

// Returns each line's corners, as fractions of its plot, measured from where the line begins.
pub fn Picture.lines(self, class: Str, across: F64, down: F64) -> List<List<(F64, F64)>> {
  @points(class).map(listed => {
    points = listed.words().map(point => point.split(',').filter_map(number => number.to_float()))
    points.map(point => ((point[0] - points[0][0]) / across, (point[1] - points[0][1]) / down))
  })
}
