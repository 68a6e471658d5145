import ./curve { Point }

test "a group may have 100,000 ranges, and is refused as over the limit with more" {
  // Each sample fits every other year, which makes 1,000 ranges.
  zigzag = Curve(List<Point>.filled_by(2000, year => (year, F64(year % 2 * 1000), 0.0)))
  measurement = Measurement { age: 0.0, error: 10.0 }
  members = List.filled_by(101, at => Member { id: "{at}", measurement })
  group = Group { id: "s", curve: Frozen.of(zigzag), members, wanted: 0.954 }

  expect Group { ..group, members: members[..100] }.refine().answer is :sequence(_)
  expect group.refine() == protocol.refuse("s", :over_limit, "a sequence may have 100000 ranges")
}
