// Puts the tares that a plan places on their legs.
import ./days { Visit }
import ./plan { Count, Obstacle, Plan, Unworkable }

// Takes the tare that chance gave each leg, and replaces those on which the plan places one.
pub fn with_placed_tares(plan: Plan, visits: [Visit], take by_chance: List<Int>) -> List<Int> {
  require by_chance.size + 1 == visits.size

  var leg_tares = by_chance, named = Set<Int>()
  for tare in plan.placed_tares {
    if not named.add(tare.reading) { fail Unworkable.misplaced_tare(tare.reading, :named_twice) }
    leg = carried_leg_before(tare.reading, plan.readings_per_occupation, visits) catch obstacle {
      fail Unworkable.misplaced_tare(tare.reading, obstacle)
    }

    leg_tares[leg] = tare.size
  }

  leg_tares
}

// A tare only happens while the meter is carried, so this fails unless such a leg ends at the
// reading.
fn carried_leg_before(reading: Count, per_occupation: Count, visits: [Visit]) -> Size {
  occupation = (reading - 1) / per_occupation
  if occupation >= visits.size { fail Obstacle.past_the_end(visits.size * per_occupation) }
  if (reading - 1) % per_occupation != 0 { fail Obstacle.within_occupation }
  if occupation == 0 { fail Obstacle.at_the_start }
  if visits[occupation - 1].day != visits[occupation].day { fail Obstacle.after_night }
  occupation - 1
}
