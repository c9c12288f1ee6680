// Draws networks as SVG, in black and white.
//
// The dots are spaced evenly round a circle, so a straight link misses every dot but its ends. The
// names are outside the circle, where no link goes.
import markup
import math { tau }
import unicode
import ./links { Dot, Dots, has, is_linked, max_dots }
import ./network { Network }
import ./notation { Names }

// Lengths are in the picture's own units. With 16 dots, a link passes 14 from a dot's center.
const radius_per_dot = 12
const min_radius = 84
const dot_radius = 8
const margin = 8

// A name is set in a fixed-width font, and then fitted to the width that's kept for it, so that it
// stays clear of the others in whatever font is found.
const font_size = 25
const narrow_char_width = 15
const line_height = 30
const baseline_depth = 23

// How far a name is from its dot's center, beside the circle and above or below it.
const side_gap = 20.0
const end_gap = 28.0

data Point { x: Int, y: Int }
data Area { left: Int, top: Int, right: Int, bottom: Int }

// Where a dot is drawn, and its name.
data Place { center: Point, name: Text, label: Area }

// All the pictures of a pack share one layout, so that nothing moves between them.
pub type Layout { places: List<Place>, frame: Area }

// A dot is an open circle, with a cross if it has to be removed, and filled in if it was tapped.
pub data Marks { to_remove: Dots = 0, tapped: Dot? = none }

pub fn Layout.new(names: Names) -> Layout {
  var places = List.filled_by(names.count(), dot => Place(names.name(dot), dot, names.count()))

  // A long name at the very top can reach those on either side, and then goes above them.
  for dot in 1..places.size {
    (first, other) = (places[0].label, places[dot].label)
    if first.overlaps(other) {
      places[0].label = Area { ..first, top: other.top - line_height, bottom: other.top }
    }
  }

  var frame = Area { left: 0, top: 0, right: 0, bottom: 0 }
  for place in places {
    frame = frame.including(place.label).including(place.center.square(dot_radius))
  }

  Layout { places, frame }
}

// The dots go clockwise from the top, and none is at the very bottom.
fn Place.new(name: Str, index: Int, count: Int) -> Place {
  steps = F64(index) - if count % 2 == 0 { 0.5 } else { 0.0 }
  angle = tau * steps / F64(count)
  radius = F64(max(min_radius, radius_per_dot * count))
  center = on_ellipse(angle, radius, radius)
  near_end = on_ellipse(angle, radius + side_gap, radius + end_gap)

  width =
    name.char_list().sum(c => if unicode.char_width(c) > 1 { font_size } else { narrow_char_width })
  left = match center.x.sign() {
    -1 => near_end.x - width
    0 => -width / 2
    else => near_end.x
  }

  top = near_end.y - line_height / 2
  Place { center, name, label: Area { left, top, right: left + width, bottom: top + line_height } }
}

fn on_ellipse(angle: F64, half_width: F64, half_height: F64) -> Point {
  Point { x: rounded(half_width * angle.sin()), y: rounded(-half_height * angle.cos()) }
}

fn rounded(length: F64) -> Int { length.round().to_int() else panic("a length is finite") }

fn Point.square(self, reach: Int) -> Area {
  Area { left: @x - reach, top: @y - reach, right: @x + reach, bottom: @y + reach }
}

fn Area.overlaps(self, other: Area) -> Bool {
  @left < other.right and other.left < @right and @top < other.bottom and other.top < @bottom
}

fn Area.including(self, other: Area) -> Area {
  Area {
    left: min(@left, other.left),
    top: min(@top, other.top),
    right: max(@right, other.right),
    bottom: max(@bottom, other.bottom),
  }
}

pub fn Layout.draw(self, network: Network, marks: Marks = Marks {}) -> Html {
  lines = links_to_draw(network).map(((a, b)) => line(@places[a].center, @places[b].center))
  dots = dots_to_draw(network).map(dot => {
    circle(@places[dot].center, has(marks.to_remove, dot), marks.tapped == dot)
  })

  labels = dots_to_draw(network).map(dot => @places[dot].label_text())
  (left, top) = (@frame.left - margin, @frame.top - margin)
  (width, height) = (@frame.right + margin - left, @frame.bottom + margin - top)
  """
    <svg width='{width / 2}' height='{height / 2}' viewBox='{left} {top} {width} {height}'>
    <g stroke='black' stroke-width='2'>
    {lines}{dots}</g>
    <g font-family='monospace' font-size='{font_size}'>
    {labels}</g>
    </svg>
    """
}

fn dots_to_draw(network: Network) -> List<Dot> {
  claim every dot in 0..16 { result.has(dot) == has(network.dots, dot) }

  var dots = List<Dot>()
  for dot in 0..max_dots {
    if network.has_dot(dot) { dots.push(dot) }
  }

  dots
}

fn links_to_draw(network: Network) -> List<(Dot, Dot)> {
  claim every a in 0..16, b in 0..16 {
    result.has((a, b)) == (b < a and is_linked(network.links, a, b))
  }

  var pairs = List<(Dot, Dot)>()
  for a in 0..max_dots {
    for b in 0..a {
      invariant every x in 0..16, y in 0..16 {
        pairs.has((x, y))
          == (y < x and (x < a or (x == a and y < b)) and is_linked(network.links, x, y))
      }

      if network.has_link(a, b) { pairs.push((a, b)) }
    }
  }

  pairs
}

fn line(from: Point, to: Point) -> Html {
  "<line x1='{from.x}' y1='{from.y}' x2='{to.x}' y2='{to.y}'/>\n"
}

fn circle(center: Point, is_crossed: Bool, is_filled: Bool) -> Html {
  Point { x, y } = center
  if is_filled {
    return "<circle cx='{x}' cy='{y}' r='{dot_radius}' fill='black'/>\n"
  }

  Area { left, top, right, bottom } = center.square(dot_radius - 1)
  cross: Html = if is_crossed {
    "<path d='M {left} {top} L {right} {bottom} M {left} {bottom} L {right} {top}' stroke-width='3'/>"
  } else {
    ""
  }

  "<circle cx='{x}' cy='{y}' r='{dot_radius}' fill='white'/>{cross}\n"
}

// It's anchored at the end by its dot, in case a viewer doesn't fit it to its width.
fn Place.label_text(self) -> Html {
  (anchor, x) = match @center.x.sign() {
    -1 => ("end", @label.right)
    0 => ("middle", 0)
    else => ("start", @label.left)
  }

  """
    <text x='{x}' y='{@label.top + baseline_depth}' text-anchor='{anchor}' textLength='{@label.right - @label.left}' lengthAdjust='spacingAndGlyphs'>{@name}</text>

    """
}
