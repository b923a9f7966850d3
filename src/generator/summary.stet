// A survey in a few lines, from which a teacher can tell how hard it will be to reduce.
import time
import ./survey { Reading, Survey }

// A reading's parts as one vector, in µGal. Statistics are taken of all four at once.
data Parts { signal: F64 = 0.0, tide: F64 = 0.0, drift: F64 = 0.0, tares: F64 = 0.0 }

Parts is vector

fn Parts.of(reading: Reading) -> Parts {
  Parts {
    signal: F64(reading.signal),
    tide: F64(reading.tide),
    drift: F64(reading.drift),
    tares: F64(reading.tares),
  }
}

fn Parts.map(self, f: fn(F64) -> F64) -> Parts {
  Parts { signal: f(@signal), tide: f(@tide), drift: f(@drift), tares: f(@tares) }
}

fn mean(survey: Survey, f: fn(Parts) -> Parts) -> Parts {
  var total = Parts {}, count = 0
  for visit in survey.occupations {
    for reading in visit.readings {
      total += f(Parts.of(reading))
      count += 1
    }
  }

  total / F64(count)
}

fn standard_deviation(survey: Survey) -> Parts {
  centre = mean(survey, parts => parts)
  mean(survey, parts => (parts - centre).map(x => x * x)).map(x => x.sqrt())
}

pub fn describe(survey: Survey) -> Text {
  readings = survey.occupations.sum(visit => visit.readings.size).with_commas()
  stations = survey.stations.size.with_commas()
  tares = survey.leg_tares.count(tare => tare != 0).with_noun("tare", "tares")
  first = survey.occupations[0].readings[0]
  last = survey.occupations.last()?.readings.last() else panic("a survey has readings")
  hours = (last.at - first.at).float_seconds() / 3600.0
  spread = standard_deviation(survey).map(x => x.round())
  """
    {readings} readings at {stations} stations, over {hours.to_fixed(1)} hours from {time.date(first.at)}
    {tares} on {survey.leg_tares.size.with_commas()} legs
    standard deviation in uGal: signal {spread.signal}, tide {spread.tide}, drift {spread.drift}, tares {spread.tares}

    """
}
