// Compares a reducer's answer with the truth.
pub module

import ./refusal { Mismatch }
import ./solution { Microgals, Solution, Value, base }

pub data Comparison { truth: Microgals, answer: Microgals }

pub fn Comparison.error(self) -> Microgals {
  claim @truth + result == @answer

  @answer - @truth
}

// Gravity is relative to the base, since a survey only measures differences.
pub data StationScore { name: Text, gravity: Comparison }

pub data LegScore { number: Int, from: Text, to: Text, drift: Comparison, tare: Comparison }

// Both lists are in the truth's order.
pub data Score { stations: List<StationScore>, legs: List<LegScore> }

spec fn is_same_survey(a: Solution, b: Solution) -> Bool {
  (every name, _ in a.stations { b.stations.has(name) })
    and (every name, _ in b.stations { a.stations.has(name) })
    and (every number, _ in b.legs { a.legs.has(number) })
    and every number, leg in a.legs {
      b.legs.get(number) is some(other) and other.from == leg.from and other.to == leg.to
    }
}

spec fn has_same_values(truth: Solution, answer: Solution) -> Bool {
  (every name, value in truth.stations {
    answer.stations.get(name) is some(other)
      and other - answer.stations[base] == value - truth.stations[base]
  })
    and every number, leg in truth.legs {
      answer.legs.get(number) is some(other) and other.drift == leg.drift and other.tare == leg.tare
    }
}

spec fn has_no_error(score: Score) -> Bool {
  (every station in score.stations { station.gravity.error() == 0 })
    and every leg in score.legs { leg.drift.error() == 0 and leg.tare.error() == 0 }
}

spec fn StationScore.is_of(self, name: Text, truth: Solution, answer: Solution) -> Bool {
  @name == name
    and truth.stations.get(name) is some(value)
    and answer.stations.get(name) is some(answered)
    and @gravity.truth == value - truth.stations[base]
    and @gravity.answer == answered - answer.stations[base]
}

spec fn LegScore.is_of(self, number: Int, truth: Solution, answer: Solution) -> Bool {
  @number == number
    and truth.legs.get(number) is some(leg)
    and answer.legs.get(number) is some(answered)
    and @from == leg.from
    and @to == leg.to
    and @drift.truth == leg.drift
    and @drift.answer == answered.drift
    and @tare.truth == leg.tare
    and @tare.answer == answered.tare
}

pub fn compare(truth: Solution, answer: Solution) -> Score fails Mismatch {
  claim never panics
  claim succeeds == is_same_survey(truth, answer)
  claim if succeeds {
    result.stations.size == truth.stations.size and result.legs.size == truth.legs.size
  }

  // Each row has its own station's or leg's name and values, and the rows are in the truth's order.
  claim if succeeds {
    every index, entry in truth.stations.entry_list() {
      result.stations[index].is_of(entry.key, truth, answer)
    }
  }

  claim if succeeds {
    every index, entry in truth.legs.entry_list() {
      result.legs[index].is_of(entry.key, truth, answer)
    }
  }

  // Only a right answer has no error.
  claim if succeeds { has_no_error(result) == has_same_values(truth, answer) }

  for name, _ in answer.stations {
    if not truth.stations.has(name) { fail Mismatch.unknown_station(name) }
  }

  for number, _ in answer.legs {
    if not truth.legs.has(number) { fail Mismatch.unknown_leg(number) }
  }

  var stations = List<StationScore>(), legs = List<LegScore>()
  for name, value in truth.stations {
    answered = answer.stations.get(name) else fail Mismatch.missing_station(name)
    gravity = Comparison {
      truth: value - truth.stations[base],
      answer: answered - answer.stations[base],
    }

    stations.push(StationScore { name, gravity })
  }

  for number, leg in truth.legs {
    answered = answer.legs.get(number) else fail Mismatch.missing_leg(number)
    if answered.from != leg.from or answered.to != leg.to {
      fail Mismatch.wrong_ends(number, leg.from, leg.to)
    }

    drift = Comparison { truth: leg.drift, answer: answered.drift }
    tare = Comparison { truth: leg.tare, answer: answered.tare }
    legs.push(LegScore { number, from: leg.from, to: leg.to, drift, tare })
  }

  Score { stations, legs }
}

pub proof fn truth_has_no_error_against_itself(truth: Solution) {
  claim compare(truth, truth) succeeds
  claim has_no_error(compare(truth, truth))
}
