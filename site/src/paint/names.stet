// The rivals' names, which move apart sideways when the fish bunch. Even on the smallest canvas,
// all four fit in a row.
import browser
import ../rules/replay { Pose }
import ../rules/vector { at }
import ./area { Area }
import ./brush { Frame, Pen, label_area, stroke_line, text_height, write_in }
import ./fish
import ./lens

// A name may be over your fish, whose stripes mustn't show through it.
const frame = Frame { fill: "rgb(7 26 36 / 0.88)" }

data Name { pose: Pose, area: Area }

pub fn paint(pen: Pen, poses: [Pose]) {
  height = text_height(pen.canvas.client_width)
  names = lay_out(poses.filter(pose => pose.fish != :you).map(pose => {
    Name { pose, area: label_area(pen, pose.fish.label, pose.eye + at(0.0, 48.0), height) }
  }))

  // A name that has had to leave its fish is tied to it.
  for name in names {
    Name { pose, area } = name
    if (area.center.x - pose.eye.x).abs() > area.half.x / 2.0 {
      stroke_line(pen, [pose.eye + at(0.0, 12.0), area.center], fish.color(pose.fish), 3.0)
    }
  }

  for name in names {
    write_in(pen, name.area, name.pose.fish.label, fish.color(name.pose.fish), height, frame)
  }
}

// The deep fishes' names go in a row under the others, which keeps each near its own fish. Once one
// of those has risen in a race, they all share a row.
fn lay_out(wanted: [Name]) -> List<Name> {
  upper = wanted.filter(name => not name.is_deep())
  lower = wanted.filter(name => name.is_deep())
  ceiling = upper.map(it => it.area.center.y - it.area.half.y * 2.0 - 1.0).min() else lens.top
  if lower.any(it => it.area.center.y - ceiling > it.area.half.y * 1.3) { return in_a_row(wanted) }

  lowered = lower.map(it => it.moved_to(it.area.center.x, min(it.area.center.y, ceiling)))
  in_a_row(upper) + in_a_row(lowered)
}

fn Name.is_deep(self) -> Bool { @pose.fish is :moss | :duchess }

fn Name.moved_to(self, x: F64, y: F64) -> Name {
  Name { ..self, area: Area { ..@area, center: at(x, y) } }
}

fn in_a_row(wanted: [Name]) -> List<Name> {
  names = wanted.sorted_by(name => millimeters(name.pose.eye.x))
  spans = spread(names.map(name => span_of(name.area)))
  List.filled_by(names.size, i => {
    names[i].moved_to(F64(spans[i].left) + names[i].area.half.x, names[i].area.center.y)
  })
}

// A name's place across the canvas, in whole millimeters.
data Span { left: Int, width: Size }

fn millimeters(length: F64) -> Int { length.round().to_int_clamped(-9999, 9999) }

const left_edge: Int = millimeters(lens.left)
const right_edge: Int = millimeters(lens.left + lens.width)

fn span_of(area: Area) -> Span {
  Span { left: millimeters(area.center.x - area.half.x), width: millimeters(area.half.x * 2.0) + 1 }
}

// The names keep their order, and those in a bunch give way equally to each side.
fn spread(wanted: [Span]) -> List<Span> {
  claim are_in_a_row(result, wanted)

  leftmost = pushed_left(wanted)
  halfway = List.filled_by(wanted.size, i => {
    Span { ..wanted[i], left: (wanted[i].left + leftmost[i].left) / 2 }
  })

  pushed_left(pushed_right(halfway))
}

// Each name has its whole width, and no two overlap.
spec fn are_in_a_row(spans: [Span], wanted: [Span]) -> Bool {
  spans.size == wanted.size and every i, span in spans {
    span.width == wanted[i].width
      and every j in i + 1..spans.size { span.left + span.width <= spans[j].left }
  }
}

fn pushed_left(take spans: List<Span>) -> List<Span> {
  claim are_in_a_row(result, old spans)

  var edge = right_edge
  for i in reverse 0..spans.size {
    invariant every j in i..spans.size {
      edge <= spans[j].left
        and every k in j + 1..spans.size { spans[j].left + spans[j].width <= spans[k].left }
    }

    edge = min(spans[i].left, edge - spans[i].width)
    spans[i].left = edge
  }

  spans
}

fn pushed_right(take spans: List<Span>) -> List<Span> {
  claim result.size == (old spans).size
  claim every i, span in old spans { result[i].width == span.width }

  var edge = left_edge
  for edit span in spans {
    span.left = max(span.left, edge)
    edge = span.left + span.width
  }

  spans
}
