// A survey as files: the readings for the reducer, and the truth in a folder apart.
pub module

import time
import ./plan { Plan }
import ./summary
import ./survey { Survey }

pub const truth_folder = "truth"

pub table File | path: Str {
  readings     | "readings.csv"
  stations     | "truth/stations.csv"
  legs         | "truth/legs.csv"
  parts        | "truth/parts.csv"
  bodies       | "truth/bodies.csv"
  options      | "truth/options.txt"
}

pub type Dataset { plan: Plan, survey: Survey }

pub fn Dataset.new(plan: Plan) -> Dataset fails plan.Unworkable {
  Dataset { plan, survey: Survey.new(plan) }
}

pub fn Dataset.summary(self) -> Text { summary.describe(@plan, @survey) }

// Passes a file's contents to `add`, a line at a time. No cell can need CSV's quotes. Readings,
// occupations and legs are numbered from 1.
pub fn Dataset.write<E>(self, file: File, add: fn([u8]) fails E) fails E {
  match file {
    :readings => write_readings(@plan, @survey, add)
    :stations => write_stations(@survey, add)
    :legs => write_legs(@survey, add)
    :parts => write_parts(@survey, add)
    :bodies => write_bodies(@survey, add)
    :options => write_options(@plan, add)
  }
}

fn write_readings<E>(plan: Plan, survey: Survey, add: fn([u8]) fails E) {
  has_days = plan.day_hours is not none
  add("reading,occupation,time,station,east_m,north_m,elevation_m,latitude,longitude,gravity_ugal")
  add(if has_days { ",day\n" } else { "\n" })
  var number = 0
  for index, occupation in survey.occupations {
    station = survey.stations[occupation.station]
    on_grid = "{station.east},{station.north},{station.elevation}"
    on_globe = "{station.latitude.to_fixed(7)},{station.longitude.to_fixed(7)}"
    day = if has_days { ",{occupation.day}" } else { "" }
    for reading in occupation.readings {
      number += 1
      when = "{number},{index + 1},{time.format(reading.at)}"
      add("{when},{station.name},{on_grid},{on_globe},{reading.value}{day}\n")
    }
  }
}

fn write_stations<E>(survey: Survey, add: fn([u8]) fails E) {
  add("station,gravity_ugal\n")
  for station in survey.stations { add("{station.name},{station.signal}\n") }
}

// A leg's drift runs from one occupation's first reading to the next one's, so that the legs'
// drifts add up with no gaps.
fn write_legs<E>(survey: Survey, add: fn([u8]) fails E) {
  add("leg,from,to,drift_ugal,tare_ugal\n")
  for index, tare in survey.leg_tares {
    (from, to) = (survey.occupations[index], survey.occupations[index + 1])
    ends = "{survey.stations[from.station].name},{survey.stations[to.station].name}"
    add("{index + 1},{ends},{to.readings[0].drift - from.readings[0].drift},{tare}\n")
  }
}

fn write_parts<E>(survey: Survey, add: fn([u8]) fails E) {
  add("reading,signal_ugal,tide_ugal,drift_ugal,tares_ugal\n")
  var number = 0
  for occupation in survey.occupations {
    for reading in occupation.readings {
      number += 1
      add("{number},{reading.signal},{reading.tide},{reading.drift},{reading.tares}\n")
    }
  }
}

fn write_bodies<E>(survey: Survey, add: fn([u8]) fails E) {
  add("east_m,north_m,elevation_m,radius_m,density_contrast_kg_m3\n")
  for body in survey.bodies {
    lengths = [body.centre.x, body.centre.y, body.centre.z, body.radius]
    add("{lengths.map(metres => metres.to_fixed(3)).join(",")},{body.density_contrast}\n")
  }
}

fn write_options<E>(plan: Plan, add: fn([u8]) fails E) {
  add("--seed {plan.seed} --size {plan.size} --spacing {plan.spacing}")
  add(" --loop {plan.stations_per_loop} --pattern {plan.pattern.name}")
  add(" --readings {plan.readings_per_occupation} --tare-chance {plan.tare_chance}")
  if plan.day_hours is some(hours) { add(" --day-hours {hours}") }
  for tare in plan.placed_tares.sorted_by(tare => tare.reading) { add(" --tare {tare}") }
  add("\n")
}
