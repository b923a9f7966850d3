import ./samples { SmallPlan, sample_plan }

fn ground_for(plan: Plan) -> Ground {
  var rng = random.new(plan.seed)
  Ground.new(plan, edit rng)
}

fn all_stations(plan: Plan) -> List<Station> {
  ground = ground_for(plan)
  List.filled_by(plan.size.columns * plan.size.rows, index => ground.station(plan, index))
}

test "normal gravity has GRS 80's published values" {
  expect normal_gravity(0.0).is_near(978_032_677.15, 0.1)
  expect normal_gravity(45.0).is_near(980_619_920.3, 0.1)
  expect normal_gravity(90.0).is_near(983_218_636.85, 0.1)
}

test "a metre of ordinary rock costs the textbook's 0.1967 mGal" {
  expect elevation_effect(1.0).is_near(-196.7, 0.1)
}

test "a sphere's anomaly has the textbook's peak and half-width" {
  body = Body { centre: vec3(0.0, 0.0, -200.0), radius: 100.0, density_contrast: 500.0 }
  expect body.attraction(vec3(0.0, 0.0, 0.0)).is_near(349.5, 0.1)
  expect body.attraction(vec3(0.0, 0.7664 * 200.0, 0.0)).is_near(349.5 / 2.0, 0.1)
}

test "stations wind through the grid from the base" {
  stations = all_stations(Plan { ..sample_plan, size: plan.GridSize { columns: 3, rows: 2 } })
  expect stations.map(station => "{station.name} {station.east} {station.north}") == [
    "BASE 0.000 0.000",
    "R1C2 100.000 0.000",
    "R1C3 200.000 0.000",
    "R2C3 200.000 100.000",
    "R2C2 100.000 100.000",
    "R2C1 0.000 100.000",
  ]
}

test "every body is below every station" (small: SmallPlan) {
  for body in ground_for(small.plan()).bodies {
    for station in all_stations(small.plan()) {
      expect body.centre.z + body.radius < F64(station.elevation)
    }
  }
}

// The noise's slope is at most 7.34 for each grid spacing. The octaves multiply that by 1.49, and
// the sample plan has 32 m of relief on a grid of 560 m.
const steepest_slope = 0.63

// Walks every line of the sample plan's grid, a metre at a time.
fn expect_no_cliff(seed: u64) {
  ground = ground_for(Plan { ..sample_plan, seed })
  for east in 0..=700 {
    for north in 0..=500 by 100 { ground.expect_gentle_step((east, north), (east + 1, north)) }
  }

  for north in 0..=500 {
    for east in 0..=700 by 100 { ground.expect_gentle_step((east, north), (east, north + 1)) }
  }
}

fn Ground.expect_gentle_step(self, from: (Int, Int), to: (Int, Int)) {
  expect (@elevation_at(to.0, to.1) - @elevation_at(from.0, from.1)).abs() < steepest_slope
}

fn Ground.elevation_at(self, east: Int, north: Int) -> F64 {
  fine = Plan { ..sample_plan, size: plan.GridSize { columns: 1000, rows: 1000 }, spacing: 1 }
  along = if north % 2 == 0 { east } else { 999 - east }
  F64(@station(fine, north * 1000 + along).elevation)
}

fn sample_elevations(seed: u64) -> List<F64> {
  all_stations(Plan { ..sample_plan, seed }).map(station => F64(station.elevation))
}

test "the terrain rolls, without cliffs" (seed: u64) {
  elevations = sample_elevations(seed)
  expect elevations.any(elevation => (elevation - elevations[0]).abs() > 5.0)
  expect_no_cliff(seed)
}

test "a hillside that rises over 40 m between two stations is no cliff either" {
  expect_no_cliff(1_121_215_414_409_495_509)
}

test "hillsides that steep are rare" {
  for seed in 0..1000 {
    elevations = sample_elevations(u64(seed))
    for index in 1..elevations.size {
      expect (elevations[index] - elevations[index - 1]).abs() < 40.0
    }
  }
}
