// All that comes of one spit. It's worked out at once, and then the page plays it back.
import ./insect { Perch }
import ./jet { Aim, Flight }
import ./pool { Pool }
import ./race { Across, Swimmer }
import ./tumble { Tumble, stays_out_of }
import ./vector { at }

pub data Fall { perch: Perch, push: Int, tumble: Tumble, splash: Across, eater: Swimmer }

pub type Outcome = missed | blocked | held(perch: Perch, push: Int) | fell(Fall)

// `perched` and `swimmers` are the insects and the fish as they were when it was taken.
pub type Shot {
  pub readonly aim: Aim,
  pub readonly perched: List<Perch>,
  pub readonly swimmers: List<Swimmer>,
  pub readonly flight: Flight,
  pub readonly outcome: Outcome,
}
  // An insect that's struck falls if the push exceeds its grip, and not otherwise.
  claim if @outcome is :fell(fall) { fall.push > fall.perch.grip(@aim.position) }
  claim if @outcome is :held(perch, push) { push <= perch.grip(@aim.position) }
  // No spit from less than 20 cm to its side ever fells a wary insect.
  claim if @outcome is :fell(fall) and fall.perch.is_wary {
    (fall.perch.x - @aim.position * 10).abs() >= 200
  }
  // It tumbles from its leaf, and the fish race for where that ends, to the nearest millimeter.
  claim if @outcome is :fell(fall) { is_from_leaf_to_splash(fall) }
  // It feeds one of the fish that are there, and no other could have reached it sooner. A dead heat
  // goes to the fish that's listed first.
  claim if @outcome is :fell(fall) { race.wins(fall.eater, @swimmers, fall.splash) }
  // You lead the list, and you never lose an insect that you could reach as soon as anyone.
  claim not @swimmers.is_empty()
  claim if @outcome is :fell(fall) and race.is_first(@swimmers[0], @swimmers, fall.splash) {
    fall.eater.fish == :you
  }

pub fn Shot.new(aim: Aim, pool: Pool, perched: [Perch]) -> Shot {
  claim is_taken_with(result, aim, pool, perched)
  claim if result.outcome is :fell(fall) { stays_out_of(pool.boughs, fall.tumble, fall.perch) }

  swimmers = pool.swimmers(aim.position)
  flight = jet.fly(aim, pool.boughs, perched)
  outcome: Outcome = match flight.ending {
    :nothing => :missed
    :wood => :blocked
    :insect(index, push) if push <= perched[index].grip(aim.position) => :held(perched[index], push)
    :insect(index, push) => {
      perch = perched[index]
      direction = aim.jet_velocity(flight.seconds()).direction()
      tumble = Tumble(perch, direction, push - perch.grip(aim.position), pool.boughs)
      splash = nearest_millimeter(tumble.splash().x)
      :fell(Fall { perch, push, tumble, splash, eater: race.winner(swimmers, splash) })
    }
  }

  Shot { aim, perched, swimmers, flight, outcome }
}

fn nearest_millimeter(x: F64) -> Across {
  proved require x.abs() < 650.0
  claim (F64(result) - x).abs() <= 0.500001 and -650 <= result <= 650

  x.round().to_int_clamped(-700, 700)
}

// Whether this is the shot that an aim gives, while those insects are on their leaves.
pub spec fn is_taken_with(shot: Shot, aim: Aim, pool: Pool, perched: [Perch]) -> Bool {
  shot.aim == aim
    and shot.perched == perched
    and shot.swimmers == pool.swimmers(aim.position)
    and jet.is_flight_of(shot.flight, aim, pool.boughs, perched)
    and match shot.outcome {
      :missed => shot.flight.ending == :nothing
      :blocked => shot.flight.ending == :wood
      :held(perch, push) => is_strike_on(perch, push, shot.flight, perched)
      :fell(fall) => is_strike_on(fall.perch, fall.push, shot.flight, perched)
    }
}

spec fn is_from_leaf_to_splash(fall: Fall) -> Bool {
  path = fall.tumble.path
  identical(path[0], at(F64(fall.perch.x), F64(fall.perch.y)))
    and (F64(fall.splash) - path[path.size - 1].x).abs() <= 0.500001
    and -650 <= fall.splash <= 650
}

spec fn is_strike_on(perch: Perch, push: Int, flight: Flight, perched: [Perch]) -> Bool {
  flight.ending is :insect(index, given) and perched.get(index) == perch and push == given
}
