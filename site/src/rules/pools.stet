// The pools of two evenings, in order. Each brings one new idea.
import ./insect { Insect, Perch }
import ./pool { Pool, Rival }
import ./race { Across, Fish }
import ./vector { at }
import ./wood { Wood }

fn perch(insect: Insect, x: Int, y: Int) -> Perch { Perch { insect, x, y } }
fn wary(insect: Insect, x: Int, y: Int) -> Perch { Perch { insect, x, y, is_wary: true } }
fn waiting(fish: Fish, x: Across) -> Rival { Rival { fish, post: :waits_at(x) } }

fn bough(from_x: F64, from_y: F64, to_x: F64, to_y: F64) -> Wood {
  Wood { from: at(from_x, from_y), to: at(to_x, to_y), radius: 15.0 }
}

pub const all: List<Pool> = first_evening + second_evening

pub const first_evening: List<Pool> = [
  Pool {
    name: "First Bite",
    advice: "You're the golden fish. Spit an insect off its leaf, and beat Moss to the splash. But the"
      + " surface bends light: unless it's straight overhead, your supper is lower than it looks.",
    light: :afternoon,
    perches: [perch(:fly, -310, 300), perch(:moth, 40, 430), perch(:fly, 330, 350)],
    rivals: [waiting(:moss, 180)],
    spare_spits: 5,
    has_prompts: true,
  },
  Pool {
    name: "The Low Bough",
    advice: "Leaves let a jet through, but wood stops it. You'll have to shoot on a slant, so aim"
      + " below what you see.",
    light: :afternoon,
    perches: [perch(:fly, -300, 400), perch(:moth, -150, 500), perch(:fly, 340, 420)],
    boughs: [bough(-690.0, 130.0, -190.0, 210.0), bough(690.0, 150.0, 300.0, 230.0)],
    rivals: [waiting(:moss, 200)],
    spare_spits: 5,
  },
  Pool {
    name: "Pip",
    advice: "Pip is off the mark in a blink, but he's a slow swimmer. An insect flies the way your"
      + " jet was going, so knock it well away from him.",
    light: :afternoon,
    perches: [perch(:fly, -140, 380), perch(:cricket, 90, 290), perch(:fly, 250, 450)],
    rivals: [waiting(:pip, -40)],
    spare_spits: 4,
  },
  Pool {
    name: "Hard Shells",
    advice: "A beetle holds on tight, and your jet weakens as it goes. Get close and spit hard.",
    light: :sunset,
    perches: [perch(:beetle, -330, 280), perch(:spider, -40, 470), perch(:beetle, 230, 330)],
    rivals: [waiting(:moss, -300), waiting(:pip, 450)],
  },
  Pool {
    name: "The Duchess",
    advice: "The Duchess is slow to stir, and then nothing is faster. Keep the race short, with"
      + " only just enough push.",
    light: :sunset,
    perches: [perch(:fly, -280, 420), perch(:cricket, -20, 330), perch(:spider, 290, 400)],
    boughs: [bough(-690.0, 330.0, -260.0, 190.0), bough(690.0, 100.0, 280.0, 200.0)],
    rivals: [waiting(:duchess, 0)],
  },
  Pool {
    name: "Sly",
    advice: "Sly stays at your left wherever you swim, and she's a little quicker than you. Send"
      + " your supper to the right.",
    light: :sunset,
    perches: [
      perch(:cricket, -340, 330), perch(:moth, -110, 470), perch(:fly, 110, 320),
      perch(:spider, 350, 420),
    ],
    rivals: [Rival { fish: :sly, post: :follows(-110) }, waiting(:moss, 520)],
  },
  Pool {
    name: "Off the Trunk",
    advice: "Pip has the right end of the pool to himself. But a hard shot bounces an insect off"
      + " the trunk, and back toward you.",
    light: :dusk,
    perches: [perch(:cricket, -420, 300), perch(:moth, 0, 480), perch(:cricket, 420, 340)],
    rivals: [waiting(:moss, -470), waiting(:pip, 440)],
  },
  Pool {
    name: "The Thicket",
    advice: "There's a way through to each of them. Swim about, and watch how the gaps open and"
      + " close.",
    light: :dusk,
    perches: [
      perch(:spider, -360, 440), perch(:firefly, -90, 500), perch(:cricket, 160, 340),
      perch(:fly, 380, 470),
    ],
    boughs: [
      bough(-690.0, 200.0, -340.0, 270.0), bough(-50.0, 0.0, -20.0, 200.0),
      bough(-20.0, 200.0, -110.0, 290.0), bough(690.0, 380.0, 330.0, 250.0),
    ],
    rivals: [waiting(:duchess, 60), waiting(:pip, 430)],
  },
  Pool {
    name: "Lanterns",
    advice: "Fireflies are small and far away, and everyone has come to supper.",
    light: :night,
    perches: [
      perch(:firefly, -380, 380), perch(:firefly, -190, 500), perch(:beetle, -40, 300),
      perch(:firefly, 200, 490), perch(:firefly, 390, 360),
    ],
    rivals: [
      waiting(:duchess, -480),
      waiting(:pip, 560),
      waiting(:moss, 60),
      Rival { fish: :sly, post: :follows(150) },
    ],
  },
]

pub const second_evening: List<Pool> = [
  Pool {
    name: "The Watchers",
    advice: "A wary insect braces while you're less than 20 cm to its side, so shoot on a slant. And"
      + " every splash draws your rivals 15 cm toward it, so think what to eat first.",
    light: :afternoon,
    perches: [wary(:fly, -200, 360), perch(:moth, 0, 480), wary(:cricket, 180, 320)],
    rivals: [waiting(:moss, -300), waiting(:pip, 400)],
    rivals_creep: true,
    spare_spits: 4,
  },
  Pool {
    name: "The Lure",
    advice: "Pip guards the moth, and you can't beat him to it. Lure him away with two"
      + " splashes on the left, and have the moth last.",
    light: :afternoon,
    perches: [wary(:fly, -380, 340), wary(:cricket, -130, 400), wary(:moth, 250, 420)],
    rivals: [waiting(:pip, 250), waiting(:moss, -500)],
    rivals_creep: true,
    spare_spits: 4,
  },
  Pool {
    name: "Close Enough",
    advice: "With the Duchess about, a beetle needs a close shot, but it braces if you're too close."
      + " Stop just where its tag drops to 110, and spit hard.",
    light: :sunset,
    perches: [wary(:beetle, -250, 490), wary(:beetle, 20, 450), wary(:beetle, 270, 490)],
    rivals: [waiting(:duchess, 0), waiting(:moss, 560)],
    rivals_creep: true,
    spare_spits: 4,
  },
  Pool {
    name: "Special Delivery",
    advice: "Knock the cricket or the spider onto its bough, and it scrambles back to the middle,"
      + " away from your rivals. Spit from near enough to meet it there.",
    light: :sunset,
    perches: [wary(:cricket, -400, 400), wary(:firefly, 0, 480), wary(:spider, 400, 420)],
    boughs: [bough(-690.0, 300.0, -200.0, 170.0), bough(690.0, 300.0, 200.0, 170.0)],
    rivals: [waiting(:pip, -520), waiting(:duchess, 520)],
    rivals_creep: true,
  },
  Pool {
    name: "To and Fro",
    advice: "From the middle, Pip guards both beetles. A moth draws him off the far one, but that"
      + " beetle's splash brings him back. So save a moth for each beetle.",
    light: :dusk,
    perches: [
      wary(:moth, -280, 300), wary(:beetle, -140, 480), wary(:beetle, 140, 480),
      wary(:moth, 280, 300),
    ],
    rivals: [waiting(:pip, 0)],
    rivals_creep: true,
  },
  Pool {
    name: "The Procession",
    advice: "Sly keeps to your right, so knock everything left, and the others will troop after the"
      + " splashes. Let them go by, and double back for the right firefly.",
    light: :night,
    perches: [
      wary(:firefly, -400, 380), wary(:moth, -250, 480), wary(:beetle, -100, 320),
      wary(:spider, 50, 450), wary(:firefly, 200, 360),
    ],
    rivals: [
      waiting(:pip, 420),
      waiting(:duchess, 560),
      waiting(:moss, 560),
      Rival { fish: :sly, post: :follows(150) },
    ],
    rivals_creep: true,
  },
]
