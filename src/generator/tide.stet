// The earth tide, by the formulas that most gravity meters and reducers use: I. M. Longman,
// "Formulas for computing the tidal accelerations due to the moon and the sun" (1959).
// Angles are in radians and distances in metres. Directions are unit vectors, with x toward the
// vernal equinox and z toward the north pole.
import math { tau }
import vectors { Vec3, vec3 }

const epoch_unix_seconds = -2_209_032_000  // Noon on 31 December 1899, where Longman's time starts.
const days_per_century = 36_525.0
const obliquity = 0.409315
const equatorial_radius = 6_378_270.0
const microgals_per_si_unit = 1e8

// The ground rises and falls with the tide, which adds 16% to what a rigid earth would feel.
const gravimetric_factor = 1.16

// The moon or the sun. `gm` is its mass times the gravitational constant, in m³/s².
data Luminary { direction: Vec3<F64>, distance: F64, gm: F64 }

// Returns what the tide adds to a reading, in µGal. It's negative when the moon is overhead.
pub fn gravity_change(at: Moment, latitude_degrees: F64, longitude_degrees: F64) -> F64 {
  days = F64(at.seconds() - epoch_unix_seconds) / 86_400.0
  centuries = days / days_per_century
  latitude = latitude_degrees.to_radians()
  sidereal_angle =
    tau * days.floor_mod(1.0) + longitude_degrees.to_radians() + sun_mean_longitude(centuries)
  zenith = around_z(vec3(latitude.cos(), 0.0, latitude.sin()), sidereal_angle)
  radius = equatorial_radius / (1.0 + 0.006738 * latitude.sin().powi(2)).sqrt()

  lift = moon(centuries).lift(zenith, radius) + sun(centuries).lift(zenith, radius)
  -lift * gravimetric_factor * microgals_per_si_unit
}

// The upward tidal acceleration in m/s², at `radius` from the earth's centre toward `zenith`.
fn Luminary.lift(self, zenith: Vec3<F64>, radius: F64) -> F64 {
  cosine = @direction.dot(zenith)
  second_degree = 3.0 * cosine.powi(2) - 1.0
  third_degree = 1.5 * radius / @distance * (5.0 * cosine.powi(3) - 3.0 * cosine)
  @gm * radius / @distance.powi(3) * (second_degree + third_degree)
}

fn moon(centuries: F64) -> Luminary {
  eccentricity = 0.0549
  motion_ratio = 0.074804  // The sun's mean motion over the moon's.
  inclination = 0.08979719
  mean_distance = 3.84402e8

  mean_longitude = 4.720008894 + centuries * (8399.709274560 + centuries * 3.456e-5)
  perigee = 5.835151628 + centuries * (71.018041209 - centuries * 1.801e-4)
  node = 4.523601612 - centuries * (33.757146295 - centuries * 3.626e-5)
  anomaly = mean_longitude - perigee
  variation = 2.0 * (mean_longitude - sun_mean_longitude(centuries))
  evection = variation - anomaly

  longitude = mean_longitude
    + 2.0 * eccentricity * anomaly.sin()
    + 1.25 * eccentricity.powi(2) * (2.0 * anomaly).sin()
    + 3.75 * motion_ratio * eccentricity * evection.sin()
    + 1.375 * motion_ratio.powi(2) * variation.sin()
  nearness = eccentricity * anomaly.cos()
    + eccentricity.powi(2) * (2.0 * anomaly).cos()
    + 1.875 * motion_ratio * eccentricity * evection.cos()
    + motion_ratio.powi(2) * variation.cos()

  on_ecliptic = around_z(around_x(toward(longitude - node), inclination), node)
  Luminary {
    direction: around_x(on_ecliptic, obliquity),
    distance: mean_distance / (1.0 + nearness / (1.0 - eccentricity.powi(2))),
    gm: 4.90712e12,
  }
}

fn sun(centuries: F64) -> Luminary {
  eccentricity = 0.01675104 - 4.18e-5 * centuries
  mean_distance = 1.495e11

  perigee = 4.908229418 + 0.030002549 * centuries
  anomaly = sun_mean_longitude(centuries) - perigee
  longitude = sun_mean_longitude(centuries) + 2.0 * eccentricity * anomaly.sin()
  Luminary {
    direction: around_x(toward(longitude), obliquity),
    distance: mean_distance / (1.0 + eccentricity * anomaly.cos() / (1.0 - eccentricity.powi(2))),
    gm: 1.32993e20,
  }
}

fn sun_mean_longitude(centuries: F64) -> F64 {
  4.881627983 + centuries * (628.331950894 + centuries * 5.236e-6)
}

fn toward(longitude: F64) -> Vec3<F64> { vec3(longitude.cos(), longitude.sin(), 0.0) }

fn around_x(v: Vec3<F64>, angle: F64) -> Vec3<F64> {
  (sine, cosine) = (angle.sin(), angle.cos())
  vec3(v.x, v.y * cosine - v.z * sine, v.y * sine + v.z * cosine)
}

fn around_z(v: Vec3<F64>, angle: F64) -> Vec3<F64> {
  (sine, cosine) = (angle.sin(), angle.cos())
  vec3(v.x * cosine - v.y * sine, v.x * sine + v.y * cosine, v.z)
}
