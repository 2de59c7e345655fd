import test_tabs { TestColor }
import ../pixels { overlap, writing }
import ../player { open_game, set_aim, visit_pool }
import ../rules/race { Across, Fish }

fn lefts(wanted: [Int]) -> List<Int> {
  spread(wanted.map(left => Span { left, width: 100 })).map(span => span.left)
}

test lefts {
  []                   => []
  [-700, -300, -200]   => [-700, -300, -200]
  [-400, 0, 0]         => [-400, -50, 50]
  [0, 0, 0]            => [-100, 0, 100]
  [600, 600, 600, 600] => [300, 400, 500, 600]
  [-700, -700, 300]    => [-700, -600, 300]
}

// A name over its fish, as wide as a broad font makes it.
fn name_of(fish: Fish, x: Int, rise: Int, canvas_width: Int) -> Name {
  height = text_height(canvas_width)
  eye = at(F64(x), min(F64(rise - fish.depth), 0.0))
  half = at(F64(fish.label.size) * 0.38 + 0.45, 0.72) * height
  Name { pose: Pose { fish, eye, lean: 0.0 }, area: Area { center: eye + at(0.0, 48.0), half } }
}

type Rise = Int where 0 <= it <= 200
type CanvasWidth = Int where 192 <= it <= 900

test "all four names are on the canvas and apart, wherever their fish are" (
  moss: (Across, Rise),
  pip: (Across, Rise),
  duchess: (Across, Rise),
  sly: (Across, Rise),
  canvas_width: CanvasWidth,
) {
  for (width, is_racing) in [
    (canvas_width, true),
    (canvas_width, false),
    (192, true),
    (192, false),
  ] {
    names = lay_out(List.filled_by(4, i => {
      (x, rise) = [moss, pip, duchess, sly][i]
      name_of(Fish.all[i + 1], x, if is_racing { rise } else { 0 }, width)
    }))

    expect Set.of(names.map(name => name.pose.fish)).size == 4
    for name in names {
      Area { center, half } = name.area
      expect center.x.abs() + half.x <= 700.01 and center.y - half.y >= -270.0
      expect names.count(other => overlap(name.area, other.area)) == 1
    }
  }
}

test "a name isn't pushed aside by one in the other row" {
  canvas_width = each(192, 320, 880)
  wanted = [name_of(:sly, 100, 0, canvas_width), name_of(:moss, 100, 0, canvas_width)]
  expect lay_out(wanted).all(name => name.area.center.x.is_near(100.0, 1.0))
}

test "on a phone, Pip and Sly can both be read from the right of Lanterns" with test_tabs {
  set_time_limit(120s)
  tab = open_game()
  tab.resize(320, 568, pixel_ratio: 2.0)
  visit_pool(tab, "Lanterns")
  set_aim(tab, 48, 0, 50)

  // Three letters that are 44 mm high take 50 mm or more in any font.
  sly_blue = TestColor { r: 111, g: 211, b: 255, a: 255 }
  pip = writing(tab, pixels.pip_orange, 400, 700, -84.0) else panic("Pip isn't written")
  sly = writing(tab, sly_blue, 400, 700, -102.0) else panic("Sly isn't written")
  expect pip.1 - pip.0 >= 50 and sly.1 - sly.0 >= 50 and sly.0 - pip.1 >= 30
}
