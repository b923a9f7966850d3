// Sums up a score, and sets it out for a reader.
pub module

import unicode
import ./score { Comparison, Score }
import ./solution { Microgals, Value, base }

// Readings are in whole microgals, so on a leg with no tare, an answer below this is taken for 0.
const spurious_threshold: Microgals = 0.5

type Verdict = found | missed | spurious

// The answer is strictly between a half of the tare and one and a half times it, so it's never 0
// or of the wrong sign.
spec fn is_within_half(tare: Comparison) -> Bool {
  tare.truth < tare.answer * 2 < tare.truth * 3 or tare.truth * 3 < tare.answer * 2 < tare.truth
}

// A tare is found if the answer is off by less than half of it. So a reducer gets no credit for the
// wrong sign, or for sharing a tare evenly among two legs or more.
fn verdict(tare: Comparison) -> Verdict? {
  claim (result is some(:found) | some(:missed)) == (tare.truth != 0)
  claim (result is some(:found)) == is_within_half(tare)

  // A right answer is never marked down.
  claim if tare.answer == tare.truth { result is some(:found) | none }

  if tare.truth != 0 {
    if tare.error().abs() * 2 < tare.truth.abs() { :found } else { :missed }
  } else if tare.answer.abs() >= spurious_threshold {
    :spurious
  } else {
    none
  }
}

// It doesn't pay to hedge: however a tare is shared between two legs, only one could get credit.
proof fn shared_tare_favours_one_leg(tare: Value, share: Value) {
  claim not (verdict(Comparison { truth: tare, answer: share }) is some(:found)
    and verdict(Comparison { truth: tare, answer: tare - share }) is some(:found))
}

data Errors { rms: Microgals, largest: Microgals }

spec fn is_largest_error(largest: Microgals, comparisons: [Comparison]) -> Bool {
  (every each_one in comparisons { (each_one.answer - each_one.truth).abs() <= largest })
    and any each_one in comparisons { (each_one.answer - each_one.truth).abs() == largest }
}

fn Errors.of(comparisons: [Comparison]) -> Errors {
  claim is_largest_error(result.largest, comparisons)

  sizes = comparisons.map(comparison => comparison.error().abs())
  largest = sizes.max() else panic("a solution has a leg, and a station besides the base")
  mean_square = sizes.sum(size => F64(size) * F64(size)) / F64(sizes.size)
  rms = Microgals.from_float(mean_square.sqrt(), :half_even) else panic("it's at most `largest`")
  Errors { rms, largest }
}

data Summary {
  station_error: Errors,
  drift_error: Errors,
  tare_error: Errors,
  tares_found: Int,
  tares_missed: Int,
  tares_spurious: Int,
}

fn Summary.of(score: Score) -> Summary {
  // No error is hidden by the summary, and none is made up.
  claim is_largest_error(
    result.station_error.largest,
    score.stations.filter(station => station.name != base).map(station => station.gravity),
  )
  claim is_largest_error(result.drift_error.largest, score.legs.map(leg => leg.drift))
  claim is_largest_error(result.tare_error.largest, score.legs.map(leg => leg.tare))

  // Every true tare is counted once, and as found only if it's off by less than half.
  claim result.tares_found + result.tares_missed == score.legs.count(leg => leg.tare.truth != 0)
  claim result.tares_found == score.legs.count(leg => is_within_half(leg.tare))

  // The counts never mark a right answer down.
  claim result.tares_missed
    <= score.legs.count(leg => leg.tare.truth != 0 and leg.tare.answer != leg.tare.truth)
  claim result.tares_spurious
    <= score.legs.count(leg => leg.tare.truth == 0 and leg.tare.answer != 0)

  // The base's error is 0 by definition, and would flatter the average.
  surveyed = score.stations.filter(station => station.name != base)
  Summary {
    station_error: Errors.of(surveyed.map(station => station.gravity)),
    drift_error: Errors.of(score.legs.map(leg => leg.drift)),
    tare_error: Errors.of(score.legs.map(leg => leg.tare)),
    tares_found: score.legs.count(leg => verdict(leg.tare) is some(:found)),
    tares_missed: score.legs.count(leg => verdict(leg.tare) is some(:missed)),
    tares_spurious: score.legs.count(leg => verdict(leg.tare) is some(:spurious)),
  }
}

// The summary comes last, where it stays in sight in a terminal.
pub fn as_text(score: Score) -> Text {
  "{station_table(score)}\n{leg_table(score)}\n{summary_table(Summary.of(score))}"
}

fn station_table(score: Score) -> Text {
  var rows: List<List<Text>> = [["station", "gravity", "answer", "error"]]
  for station in score.stations { rows.push([station.name] + cells(station.gravity)) }
  unicode.format_table(rows, [:left, :right, :right, :right])
}

fn leg_table(score: Score) -> Text {
  var rows: List<List<Text>> = [
    ["leg", "from", "to", "drift", "answer", "error", "tare", "answer", "error"],
  ]
  for leg in score.legs {
    var row: List<Text> = ["{leg.number}", leg.from, leg.to]
    row += cells(leg.drift) + cells(leg.tare)
    if verdict(leg.tare) is some(outcome) { row.push(outcome.name) }
    rows.push(row)
  }

  unicode.format_table(rows, [:right, :left, :left, :right, :right, :right, :right, :right, :right])
}

fn summary_table(summary: Summary) -> Text {
  rows: List<List<Text>> = [
    ["error in uGal", "rms", "largest"],
    summary.station_error.row("stations"),
    summary.drift_error.row("drift"),
    summary.tare_error.row("tares"),
  ]
  unicode.format_table(rows, [:left, :right, :right])
    + "tares: {summary.tares_found} found, {summary.tares_missed} missed, "
    + "{summary.tares_spurious} spurious\n"
}

fn Errors.row(self, label: Str) -> List<Text> { [label, "{@rms}", "{@largest}"] }

fn cells(comparison: Comparison) -> List<Text> {
  ["{comparison.truth}".without_trailing_zeros(), "{comparison.answer}", "{comparison.error()}"]
}
