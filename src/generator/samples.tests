// Small plans, for the tests of the generator's modules.
import ./plan { GridSize, Pattern, Plan, Spacing }

pub const sample_plan = Plan {
  seed: 1,
  size: GridSize { columns: 8, rows: 6 },
  spacing: 100,
  stations_per_loop: 6,
  pattern: :circuit,
  readings_per_occupation: 3,
  tare_chance: 0.1,
  day_hours: none,
  placed_tares: [],
}

pub type Few = Int where 1 <= it <= 5

pub table Scale | spacing: Spacing {
  tiny          | 0.001
  building      | 0.5
  field         | 100
  region        | 5000
  country       | 200_000
}

pub table Roughness | tare_chance: F64 {
  gentle            | 0.0
  bumpy             | 0.3
  violent           | 1.0
}

// A test takes one of these to get a generated plan that's quick to run.
pub data SmallPlan {
  seed: u64,
  columns: Few,
  rows: Few,
  scale: Scale,
  per_loop: Few,
  pattern: Pattern,
  readings: Few,
  roughness: Roughness,
} where columns > 1 or rows > 1

pub fn SmallPlan.plan(self) -> Plan {
  Plan {
    seed: @seed,
    size: GridSize { columns: @columns, rows: @rows },
    spacing: @scale.spacing,
    stations_per_loop: @per_loop,
    pattern: @pattern,
    readings_per_occupation: @readings,
    tare_chance: @roughness.tare_chance,
    day_hours: none,
    placed_tares: [],
  }
}
