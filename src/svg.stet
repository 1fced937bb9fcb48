// The few SVG elements that the chart is made of. Their classes are styled in style.html.
import markup

const style: Html = embed "style.html"

// Only a chart that has periods includes this.
pub const period_style: Html = embed "period_style.html"

pub fn document(width: F64, height: F64, title: Str, body: Html) -> Text {
  picture: Html = """
    <svg xmlns="http://www.w3.org/2000/svg" width="{number(width)}" height="{number(height)}" viewBox="0 0 {number(width)} {number(height)}">
    <title>{title}</title>
    {style}{rectangle(0.0, 0.0, width, height, "paper")}{body}</svg>

    """
  picture.xml()
}

pub fn text(x: F64, y: F64, class: Str, words: Str) -> Html {
  "<text x='{number(x)}' y='{number(y)}' class='{class}'>{words}</text>\n"
}

pub fn rectangle(x: F64, y: F64, width: F64, height: F64, class: Str) -> Html {
  path([(x, y), (x + width, y), (x + width, y + height), (x, y + height), (x, y)], class)
}

pub fn dot(x: F64, y: F64, class: Str) -> Html {
  "<circle cx='{number(x)}' cy='{number(y)}' r='5' class='{class}'/>\n"
}

pub fn path(points: [(F64, F64)], class: Str) -> Html {
  listed = points.map(((x, y)) => "{number(x)},{number(y)}").join(" ")
  "<polyline points='{listed}' class='{class}'/>\n"
}

fn number(value: F64) -> Text { value.to_fixed(1).trim_suffix(".0") }
