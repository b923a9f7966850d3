// Puts the tares that a plan places on their legs.
import ./days { Visit }
import ./plan { Count, Obstacle, Plan, Unworkable }

// The number in readings.csv of the first reading after a leg.
pub spec fn reading_after(leg: Int, plan: Plan) -> Int {
  (leg + 1) * plan.readings_per_occupation + 1
}

pub spec fn is_placed_on(leg: Int, plan: Plan) -> Bool {
  any tare in plan.placed_tares { tare.reading == reading_after(leg, plan) }
}

spec fn ends_a_carried_leg(reading: Int, plan: Plan, visits: [Visit]) -> Bool {
  any leg in 0..visits.size - 1 {
    reading == reading_after(leg, plan) and visits[leg].day == visits[leg + 1].day
  }
}

// Takes the tare that chance gave each leg, and replaces those on which the plan places one.
pub fn with_placed_tares(plan: Plan, visits: [Visit], take by_chance: List<Int>) -> List<Int> {
  require by_chance.size + 1 == visits.size

  // A plan is refused just when it names a reading twice, or one that no carried leg leads to.
  claim succeeds == every index, tare in plan.placed_tares {
    ends_a_carried_leg(tare.reading, plan, visits)
      and every earlier in 0..index { plan.placed_tares[earlier].reading != tare.reading }
  }

  claim if succeeds { result.size + 1 == visits.size }
  claim if succeeds {
    every tare in plan.placed_tares {
      any leg in 0..result.size {
        tare.reading == reading_after(leg, plan) and result[leg] == tare.size
      }
    }
  }

  claim if succeeds {
    every leg, tare in result {
      if is_placed_on(leg, plan) {
        visits[leg].day == visits[leg + 1].day
      } else {
        tare == (old by_chance)[leg]
      }
    }
  }

  var leg_tares = by_chance, named = Set<Int>()
  for index, tare in plan.placed_tares {
    invariant leg_tares.size + 1 == visits.size
    invariant every reading: Int {
      named.has(reading) == any done in 0..index { plan.placed_tares[done].reading == reading }
    }

    invariant every done in 0..index {
      every earlier in 0..done {
        plan.placed_tares[earlier].reading != plan.placed_tares[done].reading
      }
    }

    invariant every done in 0..index {
      ends_a_carried_leg(plan.placed_tares[done].reading, plan, visits)
    }

    invariant every done in 0..index {
      every leg in 0..leg_tares.size {
        if plan.placed_tares[done].reading == reading_after(leg, plan) {
          leg_tares[leg] == plan.placed_tares[done].size
        }
      }
    }

    invariant every leg in 0..leg_tares.size {
      named.has(reading_after(leg, plan)) or leg_tares[leg] == (old by_chance)[leg]
    }

    if not named.add(tare.reading) { fail Unworkable.misplaced_tare(tare.reading, :named_twice) }
    leg = carried_leg_before(tare.reading, plan, visits) catch obstacle {
      fail Unworkable.misplaced_tare(tare.reading, obstacle)
    }

    leg_tares[leg] = tare.size
  }

  leg_tares
}

// A tare only happens while the meter is carried, so this fails unless such a leg ends at the
// reading.
fn carried_leg_before(reading: Count, plan: Plan, visits: [Visit]) -> Size {
  claim succeeds == ends_a_carried_leg(reading, plan, visits)
  claim if succeeds {
    result < visits.size - 1 and reading == reading_after(result, plan)
  }

  per_occupation = plan.readings_per_occupation
  occupation = (reading - 1) / per_occupation
  if occupation >= visits.size { fail Obstacle.past_the_end(visits.size * per_occupation) }
  if (reading - 1) % per_occupation != 0 { fail Obstacle.within_occupation }
  if occupation == 0 { fail Obstacle.at_the_start }
  if visits[occupation - 1].day != visits[occupation].day { fail Obstacle.after_night }
  occupation - 1
}
