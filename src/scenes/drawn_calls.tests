// Draws a batch of good and bad calls at random.
import random
import ../model { Dated }
import ../order { Order }
import ../protocol { GroupKind }
import /test/calls { phase_call, sample_call, sequence_call, with_probability }

pub type Ask = sample(Dated) | group(GroupKind, List<Text>) | garbled
pub data DrawnCall { id: Text, ask: Ask, probability: F64? }

// Draws ten samples, some of them garbled or off the curve, eight sequences and six phases, in any
// order. A few ids are repeated, and a few names are repeated, never sent or not those of samples.
pub fn draw_calls(edit rng: random.Rng) -> List<DrawnCall> {
  var calls = List<DrawnCall>()
  for at in 0..24 {
    var ask = Ask.sample((rng.between(-50, 260), rng.between(8, 16)))
    if at >= 18 {
      order = if rng.chance(0.5) { Order.unknown } else { :deepest_first }
      ask = :group(:phase(order), draw_names(edit rng, if at == 18 { 2 } else { 3 }, 4))
    } else if at >= 10 {
      ask = :group(:sequence, draw_names(edit rng, 1, 3))
    }

    calls.push(DrawnCall {
      id: "{if rng.chance(0.05) { rng.below(24) } else { at }}",
      ask: if rng.chance(0.05) { :garbled } else { ask },
      probability: if rng.chance(0.2) { none } else { F64(rng.between(1, 1000)) / 1000 },
    })
  }

  rng.shuffle(edit calls)
  calls
}

fn draw_names(edit rng: random.Rng, fewest: Size, most: Size) -> List<Text> {
  List.filled_by(
    rng.between(fewest, most),
    _ => "{rng.below(if rng.chance(0.9) { 10 } else { 26 })}",
  )
}

pub fn DrawnCall.line(self) -> Text {
  call = match @ask {
    :sample((age, error)) => sample_call(@id, age, error)
    :group(:sequence, names) => sequence_call(@id, names)
    :group(:phase(:unknown), names) => phase_call(@id, "samples", names)
    :group(:phase(:deepest_first), names) => phase_call(@id, "deepest_first", names)
    :garbled => `{"id":"` + @id + `","call":"sample"}`
  }

  if @probability is some(probability) { with_probability(call, "{probability}") } else { call }
}
