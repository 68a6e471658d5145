// The replies that scenes expect, and a way to read any reply's fields.
import json { Json }
import ../protocol { DurationRange }
import ../ranges { Agreement, Range }

// The reply to a curve from 0 to 2000.
pub const curve_reply = `{"reply":"curve","id":"curve","youngest":0,"oldest":2000}`

pub const shutdown_reply =
  `{"reply":"refused","code":"shutting_down","message":"the server is shutting down"}`

pub fn refusal(id: Str, code: Str, message: Str) -> Text {
  `{"reply":"refused","id":"` + id + `","code":"` + code + `","message":"` + message + `"}`
}

// The reply to one of `calls.numbered_samples`, on a straight curve whose error is 10.
pub fn numbered_reply(number: Int) -> Text {
  `{"reply":"sample","id":"s`
    + "{number}"
    + `","off_curve":[],`
    + `"ranges":[{"youngest":955,"oldest":1045,"probability":0.958148}]}`
}

pub fn id_of(reply: Str) -> Text { json.parse(reply).at("id").text() }

// Any reply, or one sample of a group's, as a client reads it.
pub data Heard is Json {
  id: Text = "",
  reply: Text = "",
  code: Text = "",
  off_curve: List<Text> = [],
  ranges: List<Range> = [],
  agreement: Agreement = -1,
  start: List<Range> = [],
  end: List<Range> = [],
  duration: List<DurationRange> = [],
  samples: List<Heard> = [],
}

pub fn Heard.new(line: Str) -> Heard { json.decode<Heard>(line) }

pub fn Heard.durations(self) -> List<Range> {
  @duration.map(range => {
    Range { youngest: range.shortest, oldest: range.longest, probability: range.probability }
  })
}
