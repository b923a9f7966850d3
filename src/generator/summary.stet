// A survey in a few lines, from which a teacher can tell how hard it will be to reduce.
import time
import ./days
import ./occupation { Reading }
import ./plan { Plan }
import ./survey { Survey }

// A reading's parts as one vector, in µGal. Statistics are taken of all four at once.
data Parts { signal: F64 = 0.0, tide: F64 = 0.0, drift: F64 = 0.0, tares: F64 = 0.0 }

Parts is vector

fn Parts.of(reading: Reading) -> Parts {
  Parts {
    signal: F64(reading.signal),
    tide: F64(reading.tide),
    drift: F64(reading.drift),
    tares: F64(reading.tares),
  }
}

fn Parts.map(self, f: fn(F64) -> F64) -> Parts {
  Parts { signal: f(@signal), tide: f(@tide), drift: f(@drift), tares: f(@tares) }
}

fn mean(survey: Survey, f: fn(Parts) -> Parts) -> Parts {
  var total = Parts {}, count = 0
  for occupation in survey.occupations {
    for reading in occupation.readings {
      total += f(Parts.of(reading))
      count += 1
    }
  }

  total / F64(count)
}

fn standard_deviation(survey: Survey) -> Parts {
  centre = mean(survey, parts => parts)
  mean(survey, parts => (parts - centre).map(x => x * x)).map(x => x.sqrt())
}

fn describe_days(survey: Survey) -> Text {
  lengths = survey.occupations
    .chunks_by(occupation => occupation.day)
    .map(day => day[day.size - 1].end() - day[0].readings[0].at)
  longest = days.hours_rounded_up(lengths.max() else panic("a survey has a day"))
  "{lengths.size.with_noun("field day")}, the longest {longest} hours\n"
}

pub fn describe(plan: Plan, survey: Survey) -> Text {
  readings = survey.occupations.sum(occupation => occupation.readings.size).with_commas()
  stations = survey.stations.size.with_commas()
  tares = survey.leg_tares.count(tare => tare != 0).with_noun("tare", "tares")
  first = survey.occupations[0].readings[0]
  last = survey.occupations.last()?.readings.last() else panic("a survey has readings")
  hours = (last.at - first.at).float_seconds() / 3600.0
  spread = standard_deviation(survey).map(x => x.round())
  days_line = if plan.day_hours is none { "" } else { describe_days(survey) }
  """
    {readings} readings at {stations} stations, over {hours.to_fixed(1)} hours from {time.date(first.at)}
    {days_line}{tares} on {survey.leg_tares.size.with_commas()} legs
    standard deviation in uGal: signal {spread.signal}, tide {spread.tide}, drift {spread.drift}, tares {spread.tares}

    """
}
