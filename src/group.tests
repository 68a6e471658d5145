import random
import ./curve { Point }
import ./helpers { years_of }
import /test/curves { straight, zigzag }

fn sequence_on(points: [Point], members: [Member], wanted: Wanted) -> Group {
  Group { id: "s", kind: :sequence, curve: Frozen.of(Curve(points)), members, wanted }
}

test "a group may have 100,000 ranges, and is refused as over the limit with more" {
  // Each sample fits every other year, which makes 1,000 ranges.
  measurement = Measurement { age: 0.0, error: 10.0 }
  members = List.filled_by(101, at => Member { id: "{at}", measurement })
  group = sequence_on(zigzag(2000), members, 0.954)

  expect Group { ..group, members: members[..100] }.refine().answer is :sequence(_)
  expect group.refine() == protocol.refuse("s", :over_limit, "a sequence may have 100000 ranges")
}

const probabilities_asked: List<Wanted> = [0.1, 0.683, 0.954]

test "a member that isn't flagged would gain no years from a longer curve" (seed: u32) {
  var rng = random.new(seed)
  side = each(-1, 1)
  var members = List.filled_by(rng.between(2, each(4, 40)), at => Member {
    id: "{at}",
    measurement: Measurement {
      age: F64(side * rng.between(45, 120)),
      error: F64(rng.between(10, 14)),
    },
  })

  // In order, the samples only spread each other out. Otherwise they drag each other along.
  if each(true, false) { members.sort_by(member => -member.measurement.age) }
  wanted = probabilities_asked[rng.below(probabilities_asked.size)]
  :sequence(short) = sequence_on(straight(-100, 100, error: 2), members, wanted).refine().answer
    else panic("the order is possible")
  :sequence(long) = sequence_on(straight(-200, 200, error: 2), members, 0.999).refine().answer
    else panic("the order is possible")
  for at, date in short.samples {
    for range in long.samples[at].ranges {
      expect range.youngest >= -100 or date.off_curve.has(:young)
      expect range.oldest <= 100 or date.off_curve.has(:old)
    }

    // Nothing is near the other end.
    expect not date.off_curve.has(if side > 0 { :young } else { :old })
  }
}

test "samples that are out of order get a low agreement, and are still refined" {
  members = [(1100.0, 30.0), (1190.0, 25.0), (1010.0, 30.0)].map(((age, error)) => {
    Member { id: "{age}", measurement: Measurement { age, error } }
  })

  group = sequence_on(straight(0, 2000, error: 10), members, 0.954)
  :sequence(dates) = group.refine().answer else panic("the order is possible")
  expect dates.samples.map(date => date.agreement) == [33.8, 49.2, 100.0]
  expect dates.samples.flat_map(date => years_of(date.ranges))
    == [(1117, 1204), (1104, 1188), (947, 1073)]
}

test "the order in which a phase names its samples changes only how they're listed" (seed: u32) {
  var rng = random.new(seed)
  wiggle = Curve(List<Point>.filled_by(30, year => (year, F64(4 * year + rng.below(50)), 2.0)))
  var members = List.filled_by(rng.between(3, 12), at => Member {
    id: "{at}",
    measurement: Measurement { age: F64(10 * rng.between(5, 9)), error: F64(rng.between(8, 10)) },
  })

  group = Group {
    id: "p",
    kind: :phase(:unknown),
    curve: Frozen.of(wiggle),
    members,
    wanted: 0.683,
  }

  rng.shuffle(edit members)
  :phase(first) = group.refine().answer else panic("it's within the limits")
  :phase(second) = Group { ..group, members }.refine().answer else panic("it's within the limits")

  relisted = members.flat_map(member => first.samples.filter(date => date.id == member.id))
  expect second == PhaseDates { ..first, samples: relisted }
}
