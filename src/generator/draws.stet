// All that a survey draws from its seed: the ground, the timetable, the drift and the tares.
import random
import ./days { Visit }
import ./ground { Body, Ground, Station }
import ./meter { Drift }
import ./plan { Chance, Plan }
import ./timetable

// Each source of chance has its own stream, so that changing one option leaves the others alone.
// A stream is numbered by its position here, so reordering these would change every survey.
type Stream = ground | timetable | drift | tares

fn Stream.open(self, seed: u64) -> random.Rng { random.stream(seed, Int(self)) }

pub fn lay_out(plan: Plan) -> (List<Body>, List<Station>) {
  var rng = Stream.ground.open(plan.seed)
  ground = Ground.new(plan, edit rng)
  stations =
    List.filled_by(plan.size.columns * plan.size.rows, index => ground.station(plan, index))
  (ground.bodies, stations)
}

pub fn schedule(plan: Plan, stops: [Size]) -> List<Visit> {
  var rng = Stream.timetable.open(plan.seed)
  days.schedule(plan, stops, timetable.arrivals(plan, stops, edit rng))
}

pub fn drift_curve(seed: u64) -> Drift {
  var rng = Stream.drift.open(seed)
  Drift.new(edit rng)
}

pub fn carried_tares(seed: u64, chance: Chance, legs: Int) -> List<Int> {
  var rng = Stream.tares.open(seed)
  List.filled_by(legs, _ => meter.tare_on_leg(chance, edit rng))
}
