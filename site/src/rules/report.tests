import ./pool { Rival }
import ./pools
import ./samples { first_shot, pool_named, pool_with }
import ./vector { at }
import ./wood { Wood }

// From the middle, the fly looks 34° right and is really atan(400 / 390), or 46°, right.
const fly = Perch { insect: :fly, x: 400, y: 300 }
const beetle = Perch { insect: :beetle, x: -200, y: 283 }

fn report_on(aim: Aim, boughs: [Wood] = []) -> Report {
  rivals = [
    Rival { fish: :pip, post: :waits_at(-200) },
    Rival { fish: :duchess, post: :waits_at(-50) },
  ]
  of(first_shot(pool_with([beetle, fly], rivals: rivals, boughs: boughs), aim))
}

test "a shot at the image is told how far above it went, and why" {
  // The line is 114 mm from the fly, the jet drops 7 mm toward it, and the fly's radius is 26.
  expect report_on(Aim { angle: 34, strength: 100 }) == Report {
    headline: "A miss",
    sentences: [
      "The jet passed 8 cm above the fly.",
      "The fly looked 34° right, but it was 46° right.",
    ],
  }
}

test "a jet that passes the insect and then meets a trunk is a miss" {
  report = report_on(Aim { angle: 55, strength: 100 })
  expect report.headline == "A miss" and report.sentences[0].ends_with("below the fly.")
}

test "a steep miss is to one side" {
  expect report_on(Aim { position: -20, angle: -12 }).sentences == [
    "The jet passed 5 cm to the left of the beetle.",
    "The beetle was straight up, just as it looked.",
  ]
}

test "a bough that comes before the insect is blamed" {
  bough = Wood { from: at(100.0, 150.0), to: at(400.0, 150.0), radius: 15.0 }
  expect report_on(Aim { angle: 43 }, boughs: [bough]).headline == "The wood was in the way"
}

test "a weak hit gives the push and the grip" {
  expect report_on(Aim { position: -20, strength: 50 }) == Report {
    headline: "The beetle held on",
    sentences: ["Your push of 80 didn't exceed its grip of 110. Spit harder, or from nearer."],
  }
}

fn report_on_wary_beetle(aim: Aim) -> List<Text> {
  of(Shot(aim, pool_named("First Bite"), [Perch { ..beetle, is_wary: true }])).sentences
}

test "a hit on a braced insect says to swim aside, and not to spit harder" {
  expect report_on_wary_beetle(Aim { position: -20, strength: 50 }) == [
    "It saw you and braced. Your push of 80 didn't exceed its grip of 200. No push can, so swim"
      + " further to one side.",
  ]
}

test "a weak hit on a wary insect doesn't send you so near that it braces" {
  expect report_on_wary_beetle(Aim { position: 10, angle: -38, strength: 50 }) == [
    "Your push of 75 didn't exceed its grip of 110. Spit harder, or from nearer, but stay 20 cm to"
      + " its side.",
  ]
}

test "a fall lists the fish in the order that they arrive" {
  // Pip has 130 mm to go at 190 a second, you have 90 at 330, and Duchess has 250 at 700.
  report = report_on(Aim { position: -20, strength: 100 })
  expect report.headline == "Pip stole the beetle"
  expect report.race.map(it => (it.fish, it.ms)) == [(:pip, 835), (:you, 1073), (:duchess, 1708)]
}

test "every shot has a report" (aim: Aim) { expect not report_on(aim).sentences.is_empty() }

test "a jet that's lost in the treetops isn't said to have come back down past an insect" {
  // It leaves the air at (-25, 800), which is 522 mm from the fly at (380, 470).
  pool = pool_named("The Thicket")
  report = of(first_shot(pool, Aim { position: -40, angle: 15, strength: 16 }))
  expect report.sentences[0] == "The jet passed 50 cm above the fly."
}

test "a trunk isn't blamed, since it's never between you and an insect" {
  // Lanterns has no bough, and this is aimed at the right trunk.
  pool = pool_named("Lanterns")
  report = of(first_shot(pool, Aim { position: 48, angle: 30, strength: 46 }))
  expect report.headline == "A miss"
}

// Whether a place is about so far from an insect's edge, and on that side of it, as the words say.
fn is_as_told(place: Vector, perch: Perch, sentence: Str) -> Bool {
  centimeters = sentence.words().list()[3].to_float() else panic("it gives no distance")
  offset = place - perch.place()
  sides = [
    ("above", offset.y),
    ("below", -offset.y),
    ("right of", offset.x),
    ("left of", -offset.x),
  ]

  (offset.length() - perch.insect.radius).is_near(centimeters * 10.0, 6.0)
    and sides.any(((side, beyond)) => beyond > 0.0 and sentence.contains(side))
}

test "a miss is told of a place where the jet really was, or of a bough that really stopped it" {
  pool = each(pools.all)
  (position, strength) = each((-44, 16), (-40, 16), (-12, 10), (0, 100), (20, 13), (48, 46))
  for angle in -65..=65 {
    aim = Aim { position, angle, strength }
    shot = first_shot(pool, aim)
    if shot.outcome is not :missed | :blocked { continue }
    report = of(shot)
    if report.headline == "The wood was in the way" {
      expect jet.fly(aim, [], pool.perches) != shot.flight
      continue
    }

    perch = target(shot)
    way = List.filled_by(shot.flight.steps + 1, step => aim.jet_at(F64(step) / 300.0))
    expect way.any(place => is_as_told(place, perch, report.sentences[0]))
  }
}

test "a reminder is the report, but for where an insect that was missed really was" {
  pool = each(pools.all)
  for (position, strength) in [(-45, 80), (0, 50), (20, 13)] {
    for angle in -65..=65 {
      shot = first_shot(pool, Aim { position, angle, strength })
      var told = of(shot)
      if shot.outcome is :missed | :blocked {
        look = angle_words(seeming_angle(shot.aim, target(shot)))
        told.sentences[1] = "The {target(shot).insect.label} looked {look}."
      }

      expect reminder_of(shot) == told
    }
  }
}

test "a brief race has the first two fish, and you wherever you came" {
  (order, brief): (List<Fish>, List<Fish>) = each(
    ([], []),
    ([:you, :moss], [:you, :moss]),
    ([:pip, :you, :moss], [:pip, :you]),
    ([:pip, :sly, :you, :moss], [:pip, :sly, :you]),
    ([:pip, :sly, :duchess, :moss, :you], [:pip, :sly, :you]),
  )
  race = order.map(fish => Finish { fish, ms: fish.reaction_ms })
  expect Report { headline: "", sentences: [], race }.brief_race()
    == brief.map(fish => Finish { fish, ms: fish.reaction_ms })
}
