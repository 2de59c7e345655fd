// The rivals' names, which move apart sideways when the fish bunch. Even on the smallest canvas,
// all four fit in a row.
import browser
import ../rules/replay { Pose }
import ../rules/vector { at }
import ./brush { Frame, Pen, label_area, stroke_line, write_in }
import ./fish
import ./tags { Area }

// A name may be over your fish, whose stripes mustn't show through it.
const frame = Frame { fill: "rgb(7 26 36 / 0.88)" }

pub fn paint(pen: Pen, poses: [Pose]) {
  height = tags.text_height(pen.canvas.client_width)
  rivals = poses.filter(pose => pose.fish != :you).sorted_by(pose => millimeters(pose.eye.x))
  wanted = rivals.map(it => label_area(pen, it.fish.label, it.eye + at(0.0, 48.0), height))
  spans = spread(wanted.map(span_of))
  areas = List.filled_by(rivals.size, i => moved_to(spans[i], wanted[i]))

  // A name that has had to leave its fish is tied to it.
  for i, pose in rivals {
    if (areas[i].center.x - pose.eye.x).abs() > areas[i].half.x / 2.0 {
      stroke_line(pen, [pose.eye + at(0.0, 12.0), areas[i].center], fish.color(pose.fish), 3.0)
    }
  }

  for i, pose in rivals {
    write_in(pen, areas[i], pose.fish.label, fish.color(pose.fish), height, frame)
  }
}

// A name's place across the canvas, in whole millimeters.
data Span { left: Int, width: Size }

fn millimeters(length: F64) -> Int { length.round().to_int_clamped(-9999, 9999) }

fn span_of(area: Area) -> Span {
  Span { left: millimeters(area.center.x - area.half.x), width: millimeters(area.half.x * 2.0) + 1 }
}

fn moved_to(span: Span, area: Area) -> Area {
  Area { ..area, center: at(F64(span.left) + area.half.x, area.center.y) }
}

// The names keep their order, and those in a bunch give way equally to each side.
fn spread(wanted: [Span]) -> List<Span> {
  claim are_in_a_row(result, wanted)

  leftmost = pushed_left(wanted)
  halfway = List.filled_by(wanted.size, i => {
    Span { ..wanted[i], left: (wanted[i].left + leftmost[i].left) / 2 }
  })

  pushed_left(pushed_right(halfway))
}

// Each name has its whole width, and no two overlap.
spec fn are_in_a_row(spans: [Span], wanted: [Span]) -> Bool {
  spans.size == wanted.size and every i, span in spans {
    span.width == wanted[i].width
      and every j in i + 1..spans.size { span.left + span.width <= spans[j].left }
  }
}

fn pushed_left(take spans: List<Span>) -> List<Span> {
  claim are_in_a_row(result, old spans)

  var edge = 700
  for i in reverse 0..spans.size {
    invariant every j in i..spans.size {
      edge <= spans[j].left
        and every k in j + 1..spans.size { spans[j].left + spans[j].width <= spans[k].left }
    }

    edge = min(spans[i].left, edge - spans[i].width)
    spans[i].left = edge
  }

  spans
}

fn pushed_right(take spans: List<Span>) -> List<Span> {
  claim result.size == (old spans).size
  claim every i, span in old spans { result[i].width == span.width }

  var edge = -700
  for edit span in spans {
    span.left = max(span.left, edge)
    edge = span.left + span.width
  }

  spans
}
