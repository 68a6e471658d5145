fn flaw_in(fields: Str) -> Text {
  match parse_call(`{"id":"a",` + fields + `}`).content {
    :valid(_) => "none"
    :malformed(reason) => reason
  }
}

test "a sample's numbers are checked as they come in" {
  expect flaw_in(`"call":"sample","age":-20.5,"error":2e1,"probability":1`) == "none"
  expect flaw_in(`"call":"sample","error":1,"age":` + each("1e999", `"NaN"`, "null", "1000001"))
    .starts_with(`"age"`)
  expect flaw_in(`"call":"sample","age":1,"error":` + each("0", "-1", "1e-200"))
    .starts_with(`"error"`)
  expect flaw_in(`"call":"sample","age":1,"error":1,"probability":` + each("0", "95.4"))
    == `"probability": must be above 0 and at most 1`
}

test "a phase has just one list, of 3 to 1,000 names" {
  (field, other) = each((`"samples"`, `"deepest_first"`), (`"deepest_first"`, `"samples"`))
  start = `"call":"phase",` + field + `:`
  expect flaw_in(start + json.encode(List.filled(each(3, 1000), "x"))) == "none"
  expect flaw_in(start + json.encode(List.filled(each(0, 2, 1001), "x")))
    == field + ": must name 3 to 1000 samples"
  expect flaw_in(start + `["a","b","c"],` + other + `:["a","b","c"]`).contains("just one of")
  expect flaw_in(start + `["a","b","c"],` + other + `:` + each("null", "[]")).starts_with(other)
  expect flaw_in(`"call":"phase"`).contains("just one of")
}

test "round_to is 1, 5 or 10, written as a whole number" {
  call = each(
    `"call":"sample","age":1,"error":1`,
    `"call":"sequence","deepest_first":["x"]`,
    `"call":"phase","samples":["x","y","z"]`,
    `"call":"phase","deepest_first":["x","y","z"]`,
  )
  start = call + `,"round_to":`
  for good in ["1", "5", "10"] { expect flaw_in(start + good) == "none" }
  for bad in ["0", "2", "-5", "100"] {
    expect flaw_in(start + bad) == `"round_to": must be 1, 5 or 10`
  }

  for bad in ["2.5", "10.0", "1e1", `"10"`, "null", "true"] {
    expect flaw_in(start + bad).starts_with(`"round_to"`)
  }
}

test "a curve has no round_to" {
  expect flaw_in(`"call":"curve","points":[[0,0,1],[9,9,1]],"round_to":` + each("1", "10", "null"))
    == "line 1: the name at column 53 isn't allowed here"
}

test "a misspelled field isn't ignored" {
  expect flaw_in(`"call":"sample","age":1,"error":1,"probabilty":0.99`).contains("probabilty")
}

test "an id with half a surrogate pair isn't taken for a different id" {
  line = `{"id":"caf\udce9","call":"sample","age":1,"error":1}`
  expect parse_call(line) fails Refusal { code: :bad_line, .. }
}

test "a call with a good id is answered, however odd its other fields are" {
  fields = each(
    `"x":"\udce9"`,
    `"\udce9":1`,
    `"age":1,"age":2`,
    `"x":` + "[".repeat(1000) + "]".repeat(1000),
  )
  call = parse_call(`{"id":"\ud83e\uddb4\ufffd","call":"sample",` + fields + `}`)
  expect call.id == "\u{1f9b4}\u{fffd}" and call.content is :malformed(_)
}

test "a probability is rounded up, but only if it has too many digits" {
  expect wanted(0.954) == 0.954
  expect wanted(0.1) == 0.1
  expect wanted(0.6826894921370859) == 0.68269
  expect wanted(1e-300) == 0.000001
  expect wanted(0.9999999) == 1
}

type Millionths = Int where 1 <= it <= 1_000_000

test "six places are kept as they are, and any more never round down" (units: Millionths) {
  expect wanted(F64(units) / 1e6).units == units
  expect wanted((F64(units) - each(1e-6, 0.5, 0.999_999)) / 1e6).units == units
}
