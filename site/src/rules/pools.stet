// The pools of two evenings, in order. Each brings one new idea.
import ./insect { Insect, Perch }
import ./pool { Pool, Rival }
import ./race { Across, Fish }
import ./vector { at }
import ./wood { Wood }

fn perch(insect: Insect, x: Int, y: Int) -> Perch { Perch { insect, x, y } }
fn wary(insect: Insect, x: Int, y: Int) -> Perch { Perch { insect, x, y, is_wary: true } }
fn waiting(fish: Fish, x: Across) -> Rival { Rival { fish, post: :waits_at(x) } }

fn bough(from_x: F64, from_y: F64, to_x: F64, to_y: F64) -> Wood {
  Wood { from: at(from_x, from_y), to: at(to_x, to_y), radius: 15.0 }
}

pub const all: List<Pool> = first_evening + second_evening

pub const first_evening: List<Pool> = [
  Pool {
    name: "First Bite",
    advice: "You're the golden fish. Spit an insect off its leaf, and beat Moss to the splash. But the"
      + " surface bends light: unless it's straight overhead, your supper is lower than it looks.",
    light: :afternoon,
    perches: [perch(:fly, -310, 300), perch(:moth, 40, 430), perch(:fly, 330, 350)],
    rivals: [waiting(:moss, 180)],
    spare_spits: 5,
  },
  Pool {
    name: "The Low Bough",
    advice: "Leaves let a jet through, but wood stops it. You'll have to shoot on a slant, so aim"
      + " below what you see.",
    light: :afternoon,
    perches: [perch(:fly, -300, 400), perch(:moth, -150, 500), perch(:fly, 340, 420)],
    boughs: [bough(-690.0, 130.0, -190.0, 210.0), bough(690.0, 150.0, 300.0, 230.0)],
    rivals: [waiting(:moss, 200)],
    spare_spits: 5,
  },
  Pool {
    name: "Pip",
    advice: "Pip is off the mark in a blink, but he's a slow swimmer. An insect flies the way your"
      + " jet was going, so knock it well away from him.",
    light: :afternoon,
    perches: [perch(:fly, -140, 380), perch(:cricket, 90, 290), perch(:fly, 250, 450)],
    rivals: [waiting(:pip, -40)],
    spare_spits: 4,
  },
  Pool {
    name: "Hard Shells",
    advice: "A beetle holds on tight, and your jet weakens as it goes. Get close and spit hard.",
    light: :sunset,
    perches: [perch(:beetle, -330, 280), perch(:spider, -40, 470), perch(:beetle, 230, 330)],
    rivals: [waiting(:moss, -300), waiting(:pip, 450)],
  },
  Pool {
    name: "The Duchess",
    advice: "The Duchess is slow to stir, and then nothing is faster. Keep the race short, with"
      + " only just enough push.",
    light: :sunset,
    perches: [perch(:fly, -280, 420), perch(:cricket, -20, 330), perch(:spider, 290, 400)],
    boughs: [bough(-690.0, 330.0, -260.0, 190.0), bough(690.0, 100.0, 280.0, 200.0)],
    rivals: [waiting(:duchess, 0)],
  },
  Pool {
    name: "Sly",
    advice: "Sly stays at your left wherever you swim, and she's a little quicker than you. Send"
      + " your supper to the right.",
    light: :sunset,
    perches: [
      perch(:cricket, -340, 330), perch(:moth, -110, 470), perch(:fly, 110, 320),
      perch(:spider, 350, 420),
    ],
    rivals: [Rival { fish: :sly, post: :follows(-110) }, waiting(:moss, 520)],
  },
  Pool {
    name: "Off the Trunk",
    advice: "Pip has the right end of the pool to himself. But a hard shot bounces an insect off"
      + " the trunk, and back toward you.",
    light: :dusk,
    perches: [perch(:cricket, -420, 300), perch(:moth, 0, 480), perch(:cricket, 420, 340)],
    rivals: [waiting(:moss, -470), waiting(:pip, 440)],
  },
  Pool {
    name: "The Thicket",
    advice: "There's a way through to each of them. Swim about, and watch how the gaps open and"
      + " close.",
    light: :dusk,
    perches: [
      perch(:spider, -360, 440), perch(:firefly, -90, 500), perch(:cricket, 160, 340),
      perch(:fly, 380, 470),
    ],
    boughs: [
      bough(-690.0, 200.0, -340.0, 270.0), bough(-50.0, 0.0, -20.0, 200.0),
      bough(-20.0, 200.0, -110.0, 290.0), bough(690.0, 380.0, 330.0, 250.0),
    ],
    rivals: [waiting(:duchess, 60), waiting(:pip, 430)],
  },
  Pool {
    name: "Lanterns",
    advice: "Fireflies are small and far away, and everyone has come to supper.",
    light: :night,
    perches: [
      perch(:firefly, -380, 380), perch(:firefly, -190, 500), perch(:beetle, -40, 300),
      perch(:firefly, 200, 490), perch(:firefly, 390, 360),
    ],
    rivals: [
      waiting(:duchess, -480),
      waiting(:pip, 560),
      waiting(:moss, 60),
      Rival { fish: :sly, post: :follows(150) },
    ],
  },
]

pub const second_evening: List<Pool> = [
  Pool {
    name: "The Watchers",
    advice: "A wary insect braces while you're less than 20 cm to its side, so shoot on a slant. And"
      + " every splash draws your rivals 15 cm toward it, so think what to eat first.",
    light: :afternoon,
    perches: [wary(:fly, -200, 360), perch(:moth, 0, 480), wary(:cricket, 180, 320)],
    rivals: [waiting(:moss, -300), waiting(:pip, 400)],
    rivals_creep: true,
    spare_spits: 4,
  },
]
