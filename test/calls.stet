// The lines that a client sends, for the scenes in src/ and for the scripts. None has a line
// ending.
import json
import /src/curve { Point }

pub fn curve_call(points: List<Point>, id: Str = "curve") -> Text {
  `{"id":"` + id + `","call":"curve","points":` + json.encode(points) + `}`
}

pub fn sample_call(id: Str, age: Int, error: Int) -> Text {
  `{"id":"` + id + `","call":"sample","error":` + "{error}" + `,"age":` + "{age}" + `}`
}

pub fn sequence_call(id: Str, names: List<Text>) -> Text {
  `{"id":"` + id + `","call":"sequence","deepest_first":` + json.encode(names) + `}`
}

// `field` is "samples" or "deepest_first".
pub fn phase_call(id: Str, field: Str, names: List<Text>) -> Text {
  `{"id":"` + id + `","call":"phase","` + field + `":` + json.encode(names) + `}`
}

// Samples of 1000±20. Their ids are "s" and a number, which begins at `first`.
pub fn numbered_samples(first: Size, count: Size) -> List<Text> {
  List.filled_by(count, at => sample_call("s{first + at}", 1000, 20))
}

// These two take the value as JSON, so that a test can send a bad one.
pub fn with_probability(call: Str, probability: Str) -> Text {
  call.trim_suffix("}") + `,"probability":` + probability + `}`
}

pub fn with_round_to(call: Str, round_to: Str) -> Text {
  call.trim_suffix("}") + `,"round_to":` + round_to + `}`
}

// This is how Python writes a missing age. It isn't JSON, so it ends the connection.
pub const nan_line = `{"id":"n","call":"sample","age":NaN,"error":20}`

// It's one byte over the limit, so it ends the connection.
pub fn overlong_line() -> Text { " ".repeat((8 << 20) + 1) }
