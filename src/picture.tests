import random
import ./links { among }
import ./notation
import ./samples
import ./viewer { View }

// Returns the names of this many dots, each a letter of its own after a stem.
fn named(count: Int, stem: fn(Int) -> Text) -> (Names, Dots) {
  words = List.filled_by(count, dot => "{stem(dot)}{Char(u8(65 + dot))}")
  (names, start) = notation.read_start(words.join(" "))
  (names, start.dots)
}

fn Layout.view(self, network: Network, marks: Marks = Marks {}) -> View {
  viewer.views(@draw(network, marks).text())[0]
}

type DotCount = Int where 1 <= it <= 16

test "a picture shows its network and marks, with each dot in its usual place" (
  seed: u32,
  count: DotCount,
) {
  var rng = random.new(seed)
  lengths = List.filled_by(count, _ => rng.below(12))
  (names, all_dots) = named(count, dot => "n".repeat(lengths[dot]))
  dots = samples.random_dots(edit rng, rng.between(1, count), pool: all_dots)
  network = samples.random_network(edit rng, dots)
  marks = if rng.chance(0.5) {
    Marks { to_remove: dots & u16.wrap(rng.next()) }
  } else {
    Marks { tapped: samples.random_dots(edit rng, 1, pool: dots).trailing_zeros() }
  }

  layout = Layout(names)
  (view, whole) = (layout.view(network, marks), layout.view(Network(all_dots)))
  expect view.contents(names) == (network, marks) and view.frame == whole.frame
  for circle in view.circles {
    expect whole.name_at(circle.center) == view.name_at(circle.center)
  }
}

fn distance_to_line(point: viewer.Point, from: viewer.Point, to: viewer.Point) -> F64 {
  ((to.x - from.x) * (point.y - from.y) - (to.y - from.y) * (point.x - from.x)).abs()
    / from.distance(to)
}

fn distance_to_area(point: viewer.Point, area: viewer.Area) -> F64 {
  point.distance(viewer.Point {
    x: point.x.clamp(area.left, area.right),
    y: point.y.clamp(area.top, area.bottom),
  })
}

fn are_apart(a: viewer.Area, b: viewer.Area) -> Bool {
  a.right < b.left or b.right < a.left or a.bottom < b.top or b.bottom < a.top
}

// The places depend only on the number of dots, so with every link drawn, this covers every
// network.
test "dots, links and names keep clear of each other and of the edge" {
  stem = each("", "W".repeat(5), "W".repeat(11), "量".repeat(11), "W".repeat(200))
  is_first_short = each(false, true)
  (names, dots) = named(each(1..=16), dot => if dot == 0 and is_first_short { "" } else { stem })
  network = Network(dots, among(dots))
  view = Layout(names).view(network)
  expect view.contents(names).0 == network

  // A cross reaches 3.5 beyond its circle, and a link's stroke 1 from its line.
  frame = view.frame
  for index, circle in view.circles {
    (center, reach) = (circle.center, circle.radius + 3.5)
    expect frame.left < center.x - reach and center.x + reach < frame.right
    expect frame.top < center.y - reach and center.y + reach < frame.bottom
    for other in view.circles[..index] { expect center.distance(other.center) > 2.0 * reach }
    for label in view.labels { expect distance_to_area(center, label.area) > reach }
    for (from, to) in view.lines {
      if from != center and to != center { expect distance_to_line(center, from, to) > reach + 1.0 }
    }
  }

  // No link leaves the circle that the dots are on.
  middle = viewer.Point { x: 0.0, y: 0.0 }
  for index, label in view.labels {
    area = label.area
    expect frame.left < area.left and area.right < frame.right
    expect frame.top < area.top and area.bottom < frame.bottom
    for other in view.labels[..index] { expect are_apart(area, other.area) }
    for circle in view.circles {
      expect distance_to_area(middle, area) > middle.distance(circle.center) + 1.0
    }
  }
}
