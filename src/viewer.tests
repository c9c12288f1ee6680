// Reads a picture back from its SVG, as someone who looks at it would, for the tests to check.
import ./links { Dots, link, no_links, only }
import ./network { Network }
import ./notation { Names }
import ./picture { Marks }

pub data Point { x: F64, y: F64 }
pub data Area { left: F64, top: F64, right: F64, bottom: F64 }
pub data Circle { center: Point, radius: F64, is_filled: Bool, is_crossed: Bool }
pub data Label { name: Text, anchor: Point, area: Area }

pub data View {
  frame: Area,
  circles: List<Circle> = [],
  lines: List<(Point, Point)> = [],
  labels: List<Label> = [],
}

pub fn Point.distance(self, other: Point) -> F64 {
  ((@x - other.x).powi(2) + (@y - other.y).powi(2)).sqrt()
}

// Returns each picture in the text.
pub fn views(html: Str) -> List<View> {
  html.split_text("<svg ").list()[1..].map(rest => view(rest.cut_text("</svg>").0))
}

fn view(svg: Str) -> View {
  [left, top, width, height] = numbers(svg, "viewBox") else panic("a viewBox has four numbers")
  var seen = View { frame: Area { left, top, right: left + width, bottom: top + height } }
  for tag in svg.split('<').list()[1..] {
    match tag.cut('>').0.cut(' ').0 {
      "line" => seen.lines.push((point(tag, "x1", "y1"), point(tag, "x2", "y2")))
      "circle" => seen.circles.push(Circle {
        center: point(tag, "cx", "cy"),
        radius: numbers(tag, "r")[0],
        is_filled: attribute(tag, "fill") == "black",
        is_crossed: false,
      })
      "path" => {
        [x1, y1, x2, y2, ..] = numbers(tag, "d") else panic("a cross has two strokes")
        middle = Point { x: (x1 + x2) / 2.0, y: (y1 + y2) / 2.0 }
        at = seen.circles.find_where(circle => circle.center == middle) else panic("a stray cross")
        seen.circles[at].is_crossed = true
      }
      "text" => seen.labels.push(label(tag, numbers(svg, "font-size")[0]))
      else => expect tag.starts_with("g ") or tag.starts_with("/")
    }
  }

  seen
}

fn label(tag: Str, font_size: F64) -> Label {
  baseline = point(tag, "x", "y")
  width = numbers(tag, "textLength")[0]
  left = match attribute(tag, "text-anchor") {
    "start" => baseline.x
    "middle" => baseline.x - width / 2.0
    else => baseline.x - width
  }

  (top, bottom) = (baseline.y - 0.9 * font_size, baseline.y + 0.25 * font_size)
  Label {
    name: tag.cut('>').1 else panic("the tag isn't closed"),
    anchor: Point { x: baseline.x, y: (top + bottom) / 2.0 },
    area: Area { left, top, right: left + width, bottom },
  }
}

fn attribute(tag: Str, name: Str) -> Str {
  rest = tag.cut_text(" {name}='").1 else panic("an attribute is missing")
  rest.cut('\'').0
}

fn numbers(tag: Str, name: Str) -> List<F64> {
  attribute(tag, name).words().filter_map(word => word.to_float())
}

fn point(tag: Str, x: Str, y: Str) -> Point {
  Point { x: numbers(tag, x)[0], y: numbers(tag, y)[0] }
}

// Returns the name that's nearest to the circle.
pub fn View.name_at(self, center: Point) -> Text {
  expect @circles.any(circle => circle.center == center)
  nearest = @labels.min_by(label => label.anchor.distance(center)) else panic("there are no names")
  nearest.name
}

// Returns what the picture shows, and checks that it shows nothing twice.
pub fn View.contents(self, names: Names) -> (Network, Marks) {
  var dots: Dots = 0, drawn = no_links, marks = Marks {}
  for circle in @circles {
    dot = names.dot(@name_at(circle.center))
    dots |= only(dot)
    if circle.is_crossed { marks.to_remove |= only(dot) }
    if circle.is_filled {
      expect marks.tapped is none
      marks.tapped = dot
    }
  }

  for (from, to) in @lines {
    drawn = drawn.xor(link(names.dot(@name_at(from)), names.dot(@name_at(to))))
  }

  expect @circles.size == dots.count_ones() and @labels.size == @circles.size
  expect @lines.size == drawn.count()
  (Network(dots, drawn), marks)
}
