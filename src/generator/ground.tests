import ./samples { SmallPlan, sample_plan }

fn ground_for(plan: Plan) -> Ground {
  var rng = random.new(plan.seed)
  Ground.new(plan, edit rng)
}

fn all_stations(plan: Plan) -> List<Station> {
  ground = ground_for(plan)
  List.filled_by(plan.size.columns * plan.size.rows, index => ground.station(plan, index))
}

test "normal gravity has GRS 80's published values" {
  expect normal_gravity(0.0).is_near(978_032_677.15, 0.1)
  expect normal_gravity(45.0).is_near(980_619_920.3, 0.1)
  expect normal_gravity(90.0).is_near(983_218_636.85, 0.1)
}

test "a metre of ordinary rock costs the textbook's 0.1967 mGal" {
  expect elevation_effect(1.0).is_near(-196.7, 0.1)
}

test "a sphere's anomaly has the textbook's peak and half-width" {
  body = Body { centre: vec3(0.0, 0.0, -200.0), radius: 100.0, density_contrast: 500.0 }
  expect body.attraction(vec3(0.0, 0.0, 0.0)).is_near(349.5, 0.1)
  expect body.attraction(vec3(0.0, 0.7664 * 200.0, 0.0)).is_near(349.5 / 2.0, 0.1)
}

test "stations wind through the grid from the base" {
  stations = all_stations(Plan { ..sample_plan, size: plan.GridSize { columns: 3, rows: 2 } })
  expect stations.map(station => "{station.name} {station.east} {station.north}") == [
    "BASE 0.000 0.000",
    "R1C2 100.000 0.000",
    "R1C3 200.000 0.000",
    "R2C3 200.000 100.000",
    "R2C2 100.000 100.000",
    "R2C1 0.000 100.000",
  ]
}

test "every body is below every station" (small: SmallPlan) {
  for body in ground_for(small.plan()).bodies {
    for station in all_stations(small.plan()) {
      expect body.centre.z + body.radius < F64(station.elevation)
    }
  }
}

test "the terrain rolls, without cliffs" (seed: u64) {
  elevations = all_stations(Plan { ..sample_plan, seed }).map(station => F64(station.elevation))
  expect elevations.any(elevation => (elevation - elevations[0]).abs() > 5.0)
  for index in 1..elevations.size {
    expect (elevations[index] - elevations[index - 1]).abs() < 40.0
  }
}
