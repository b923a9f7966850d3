import time

// A second way to the tide, which shares no formula or constant with Longman's. It takes the
// positions of the moon and the sun from the Astronomical Almanac's short series, which are good to
// 0.3°, and subtracts Newton's pull at the earth's centre from that at its surface.
fn newtonian_tide(unix_seconds: Int, latitude: F64, longitude: F64) -> F64 {
  days = F64(unix_seconds - 946_728_000) / 86_400.0
  t = days / 36_525.0
  moon_longitude = 218.32
    + 481_267.881 * t
    + 6.29 * sine(135.0 + 477_198.87 * t)
    - 1.27 * sine(259.3 - 413_335.36 * t)
    + 0.66 * sine(235.7 + 890_534.22 * t)
    + 0.21 * sine(269.9 + 954_397.74 * t)
    - 0.19 * sine(357.5 + 35_999.05 * t)
    - 0.11 * sine(186.5 + 966_404.03 * t)
  moon_latitude = 5.13 * sine(93.3 + 483_202.02 * t)
    + 0.28 * sine(228.2 + 960_400.89 * t)
    - 0.28 * sine(318.3 + 6003.15 * t)
    - 0.17 * sine(217.6 - 407_332.21 * t)
  parallax = 0.9508
    + 0.0518 * cosine(135.0 + 477_198.87 * t)
    + 0.0095 * cosine(259.3 - 413_335.36 * t)
    + 0.0078 * cosine(235.7 + 890_534.22 * t)
    + 0.0028 * cosine(269.9 + 954_397.74 * t)
  moon_at = from_ecliptic(moon_longitude, moon_latitude) * (6_378_140.0 / sine(parallax))

  anomaly = 357.528 + 0.9856003 * days
  sun_longitude = 280.46 + 0.9856474 * days + 1.915 * sine(anomaly) + 0.02 * sine(2.0 * anomaly)
  sun_at = from_ecliptic(sun_longitude, 0.0) * (1.495979e11 * (1.00014 - 0.01671 * cosine(anomaly)))

  angle = 280.46062 + 360.98564737 * days + longitude
  up = vec3(cosine(latitude) * cosine(angle), cosine(latitude) * sine(angle), sine(latitude))
  here = up * 6_371_000.0
  pull = (inverse_square(moon_at - here) - inverse_square(moon_at)) * 4.9028e12
    + (inverse_square(sun_at - here) - inverse_square(sun_at)) * 1.32712e20
  -1.16e8 * pull.dot(up)
}

fn sine(degrees: F64) -> F64 { degrees.to_radians().sin() }
fn cosine(degrees: F64) -> F64 { degrees.to_radians().cos() }
fn inverse_square(to: Vec3<F64>) -> Vec3<F64> { to / to.length().powi(3) }

fn from_ecliptic(longitude: F64, latitude: F64) -> Vec3<F64> {
  y = cosine(latitude) * sine(longitude)
  z = sine(latitude)
  vec3(cosine(latitude) * cosine(longitude), 0.9175 * y - 0.3978 * z, 0.3978 * y + 0.9175 * z)
}

test "the tide agrees with Newton's law and the almanac, from 2025 to 2100" {
  latitude = each(45.0, 54.0)
  longitude = each(7.0, 22.0)
  for seconds in 1_735_689_600..4_102_444_800 by 400_009 {
    ours = gravity_change(Moment.from_ms(seconds * 1000), latitude, longitude)
    expect ours.is_near(newtonian_tide(seconds, latitude, longitude), 3.0)
  }
}

test "gravity is at its lowest under a total eclipse at noon" {
  // The moon and the sun were both 1° from the zenith of this place in Mexico.
  at = time.parse("1991-07-11T19:06:00Z") else panic("that's a time")
  expect -220.0 < gravity_change(at, 22.0, -105.2) < -200.0
}
