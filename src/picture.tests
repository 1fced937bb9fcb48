// Reads a chart back from its SVG, for tests.

// One line of the SVG. `x` and `y` are a label's anchor or a dot's center, and whatever an element
// doesn't have is empty.
pub data Element { tag: Text, class: Text, x: Text, y: Text, points: Text, words: Text }

pub data Picture { source: Text, elements: List<Element> }

pub fn Picture.new(source: Str) -> Picture {
  elements = source.lines().filter(line => line.contains("class='")).map(line => {
    Element {
      tag: between(line, "<", " "),
      class: between(line, "class='", "'"),
      x: between(line, "x='", "'"),
      y: between(line, "y='", "'"),
      points: between(line, "points='", "'"),
      words: between(line, ">", "<"),
    }
  })

  Picture { source, elements }
}

fn between(line: Str, open: Str, close: Str) -> Text {
  (line.cut_text(open).1 else return "").cut_text(close).0
}

// Returns the elements whose classes begin with `class`, in the order that they're drawn.
pub fn Picture.all(self, class: Str) -> List<Element> {
  @elements.filter(element => element.class.starts_with(class))
}

pub fn Picture.words(self, class: Str) -> List<Text> { @all(class).map(element => element.words) }

pub fn Picture.points(self, class: Str) -> List<Text> { @all(class).map(element => element.points) }

pub fn Picture.classes(self, class: Str) -> List<Text> { @all(class).map(element => element.class) }

pub fn Picture.labels(self) -> List<Element> { @elements.filter(element => element.tag == "text") }
