// The terrain, the bodies buried under it, and the gravity at each station.
import math { pi }
import random
import vectors { Vec3, vec3 }
import extra/perlin
import ./plan { Metres, Plan }
import ./route

// The base is at the grid's south-west corner.
const base_latitude = 45.0
const base_longitude = 7.0
const metres_per_degree = 111_195.0

const mean_elevation = 700.0
const body_count = 5
const rock_density = 2670.0               // kg/m³
const free_air_gradient = 308.6           // µGal/m
const gravitational_constant = 6.6743e-3  // µGal m²/kg

// A buried sphere. Positions are in metres east and north of the base, and above sea level.
pub data Body {
  centre: Vec3<F64>,
  radius: F64,
  density_contrast: F64,  // kg/m³
}

pub data Station {
  name: Text,
  east: Metres,
  north: Metres,
  elevation: Metres,
  latitude: F64,
  longitude: F64,
  signal: Int,  // µGal
}

pub spec fn Station.is_in_place(self, plan: Plan, index: Size) -> Bool {
  (column, row) = route.cell(plan.size, index)
  @east == plan.spacing * column and @north == plan.spacing * row
}

pub type Ground { hills: perlin.Noise, relief: F64, pub readonly bodies: List<Body> }

// The hills and the bodies are in proportion to the survey, so that it shows both at any scale.
pub fn Ground.new(plan: Plan, edit rng: random.Rng) -> Ground {
  spacing = F64(plan.spacing)
  width = F64(plan.size.columns - 1) * spacing
  height = F64(plan.size.rows - 1) * spacing
  span = max(max(width, height), max(8.0 * spacing, 10.0))
  relief = min(0.04 * span, 600.0)
  hills = perlin.Noise { grid_spacing: 0.7 * span, seed: rng.next(), octaves: 3, gain: 0.35 }
  geology = perlin.Noise { grid_spacing: 0.2 * span, seed: rng.next() }

  var bodies = List<Body>()
  for _ in 0..body_count {
    radius = min(span, 100_000.0) * (0.04 + 0.05 * rng.float())

    // A body's top is below the deepest valley that the hills could have.
    top = mean_elevation - relief - radius * (0.1 + 0.4 * rng.float())
    centre = vec3(width * rng.float(), height * rng.float(), top - radius)
    rock = geology.sample_3d(centre.x, centre.y, centre.z)
    density_contrast = (300.0 + 600.0 * rock.abs()).round().copysign(rock)
    bodies.push(Body { centre, radius, density_contrast })
  }

  Ground { hills, relief, bodies }
}

pub fn Ground.station(self, plan: Plan, index: Size) -> Station {
  claim result.is_in_place(plan, index)

  (column, row) = route.cell(plan.size, index)
  east: Metres = plan.spacing * column
  north: Metres = plan.spacing * row

  // Gravity follows from the rounded elevation, which is the one that a reducer is given.
  exact = mean_elevation + @relief * @hills.sample(F64(east), F64(north))
  elevation = Metres.from_float(exact, :half_even) else panic("the relief is at most 600 m")
  position = vec3(F64(east), F64(north), F64(elevation))
  latitude = base_latitude + position.y / metres_per_degree
  longitude = base_longitude + position.x / (metres_per_degree * latitude.to_radians().cos())

  var gravity = normal_gravity(latitude) + elevation_effect(position.z)
  for body in @bodies { gravity += body.attraction(position) }

  name = if index == route.base { "BASE" } else { "R{row + 1}C{column + 1}" }
  Station { name, east, north, elevation, latitude, longitude, signal: whole_microgals(gravity) }
}

pub fn whole_microgals(microgals: F64) -> Int {
  microgals.round().to_int() else panic("every part of a reading is below a billion microgals")
}

// Gravity on the GRS 80 ellipsoid in µGal, by Somigliana's formula.
fn normal_gravity(latitude: F64) -> F64 {
  sine_squared = latitude.to_radians().sin().powi(2)
  978_032_677.15 * (1.0 + 0.001931851353 * sine_squared)
    / (1.0 - 0.0066943800229 * sine_squared).sqrt()
}

// The pull of a Bouguer slab of rock down to sea level, less the free-air loss, in µGal.
fn elevation_effect(elevation: F64) -> F64 {
  (2.0 * pi * gravitational_constant * rock_density - free_air_gradient) * elevation
}

// The downward pull in µGal at a point outside the body.
fn Body.attraction(self, point: Vec3<F64>) -> F64 {
  excess_mass = 4.0 / 3.0 * pi * @radius.powi(3) * @density_contrast
  offset = point - @centre
  gravitational_constant * excess_mass * offset.z / offset.length().powi(3)
}
