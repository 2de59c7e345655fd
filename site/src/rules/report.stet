// What came of a shot, in words.
import ./bearings { nearest_seconds, seeming_angle, target, true_angle }
import ./insect { Perch, bracing_distance }
import ./jet { Aim }
import ./race { Fish }
import ./shot { Fall, Shot }
import ./vector { Vector }
import ./wood { trunks }
import ./wording { angle_words }

// The race is in the order of arrival, and is empty if nothing fell.
pub data Report { headline: Text, sentences: List<Text>, race: List<Finish> = [] }
pub data Finish { key fish: Fish, ms: Int }

// As much of the race as a reminder gives: the first two fish, and you.
pub fn Report.brief_race(self) -> List<Finish> {
  var brief = List<Finish>()
  for place, finish in @race {
    if place < 2 or finish.fish == :you { brief.push(finish) }
  }

  brief
}

pub fn of(shot: Shot) -> Report { tell(shot, where_it_looked_and_was) }

// This is read while you aim, so it says where an insect looked to be and not where it was.
pub fn reminder_of(shot: Shot) -> Report { tell(shot, where_it_looked) }

// `sighting` gives the last sentence of a miss.
fn tell(shot: Shot, sighting: fn(Aim, Perch) -> Text) -> Report {
  match shot.outcome {
    :fell(fall) => of_fall(shot, fall)
    :held(perch, push) => of_hold(shot.aim, perch, push)
    :missed | :blocked => of_miss(shot, sighting)
  }
}

fn of_hold(aim: Aim, perch: Perch, push: Int) -> Report {
  pushed = "Your push of {push} didn't exceed its grip of {perch.grip(aim.position)}."
  words = match perch.stance(aim.position) {
    :ordinary => "{pushed} Spit harder, or from nearer."
    :wary => "{pushed} Spit harder, or from nearer, but stay {bracing_distance} cm to its side."
    :braced => "It saw you and braced. {pushed} No push can, so swim further to one side."
  }

  Report { headline: "The {perch.insect.label} held on", sentences: [words] }
}

fn of_fall(shot: Shot, fall: Fall) -> Report {
  insect = fall.perch.insect
  grip = fall.perch.grip(shot.aim.position)
  eater = fall.eater.fish
  Report {
    headline: "{eater.label} {if eater == :you { "ate" } else { "stole" }} the {insect.label}",
    sentences: ["Your push of {fall.push} broke its grip of {grip}, and the race was on."],
    race: shot.swimmers
      .map(swimmer => Finish { fish: swimmer.fish, ms: swimmer.arrival_ms(fall.splash) })
      .sorted_by(finish => finish.ms),
  }
}

fn of_miss(shot: Shot, sighting: fn(Aim, Perch) -> Text) -> Report {
  perch = target(shot)
  seconds = nearest_seconds(shot.aim, perch)
  if is_stopped_by_bough(shot) and shot.flight.seconds() < seconds {
    return Report {
      headline: "The wood was in the way",
      sentences: ["Swim to where you have a clear line.", sighting(shot.aim, perch)],
    }
  }

  offset = shot.aim.jet_at(min(seconds, shot.flight.seconds())) - perch.place()
  clearance = max(((offset.length() - perch.insect.radius) / 10.0).round(), 1.0)
  Report {
    headline: "A miss",
    sentences: [
      "The jet passed {clearance.to_fixed(0)} cm {side_of(offset)} the {perch.insect.label}.",
      sighting(shot.aim, perch),
    ],
  }
}

// A trunk stands beyond every insect, so a jet that meets one has just gone wide.
fn is_stopped_by_bough(shot: Shot) -> Bool {
  end = shot.aim.jet_at(shot.flight.seconds())
  shot.outcome is :blocked and not trunks.any(trunk => trunk.touches(end, 0.0))
}

fn side_of(offset: Vector) -> Str {
  if offset.y.abs() > offset.x.abs() * 0.6 {
    return if offset.y > 0.0 { "above" } else { "below" }
  }

  if offset.x > 0.0 { "to the right of" } else { "to the left of" }
}

fn where_it_looked_and_was(aim: Aim, perch: Perch) -> Text {
  seemed = angle_words(seeming_angle(aim, perch))
  was = angle_words(true_angle(aim, perch))
  if seemed == was {
    return "The {perch.insect.label} was {was}, just as it looked."
  }

  "The {perch.insect.label} looked {seemed}, but it was {was}."
}

fn where_it_looked(aim: Aim, perch: Perch) -> Text {
  "The {perch.insect.label} looked {angle_words(seeming_angle(aim, perch))}."
}
