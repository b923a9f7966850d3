// The refusals that give a station's name, and how each is kept to one short line.
pub module

// A refusal's line, once it's escaped and has its line break, and its message before that.
const max_line_bytes = 2000
const max_message_bytes = 900

// How many characters of a name are given, in Unicode code points. A message has at most two names,
// and the lower number is for when they'd make the line too long.
const usual_length = 100
const reduced_length = 80

type NameLength = Int where 0 <= it <= usual_length

// The most that a character takes in UTF-8, and once it's escaped, as a direction mark is.
const character_bytes = 4
const escaped_character_bytes = 12

// The most that a message has besides its names, with any leg's number, and what its line adds.
const wording_bytes = 60
const prefix_bytes = "gravsim: ".size

spec fn name_bytes(length: Int, per_character: Int) -> Int { length * per_character + "...".size }

spec fn message_bytes(length: Int, per_character: Int) -> Int {
  wording_bytes + 2 * name_bytes(length, per_character)
}

// However much has to be escaped, names of the reduced length leave room for the line break.
claim prefix_bytes + message_bytes(reduced_length, escaped_character_bytes) < max_line_bytes

// How an answer fails to be about the truth's survey.
pub type Mismatch =
  | missing_station(Text)
  | unknown_station(Text)
  | missing_leg(Int)
  | unknown_leg(Int)
  | wrong_ends(number: Int, from: Text, to: Text)

// `as_line` escapes a message, and puts the command's name before it.
pub fn Mismatch.bounded_line(self, as_line: fn(Str) -> LogLine) -> LogLine {
  line = as_line(@message())
  if line.size < max_line_bytes { line } else { as_line(@message(reduced_length)) }
}

pub fn Mismatch.message(self, length: NameLength = usual_length) -> Text {
  claim result.size <= message_bytes(length, character_bytes) <= max_message_bytes

  match self {
    :missing_station(name) => "the answer leaves out station {short_name(name, length)}"
    :unknown_station(name) =>
      "the answer has station {short_name(name, length)}, which isn't in the survey"
    :missing_leg(number) => "the answer leaves out leg {number}"
    :unknown_leg(number) => "the answer has leg {number}, which isn't in the survey"
    :wrong_ends(number, from, to) => "the answer's leg {number} should go "
      + "from {short_name(from, length)} to {short_name(to, length)}"
  }
}

// A station's name as a refusal gives it.
pub fn short_name(name: Str, length: NameLength = usual_length) -> Text {
  claim result.size <= name_bytes(length, character_bytes)

  var kept = "", count = 0
  for character in name.chars {
    invariant count <= length and kept.size <= character_bytes * count

    if count == length { return "{kept}..." }
    kept.push_char(character)
    count += 1
  }

  kept
}
