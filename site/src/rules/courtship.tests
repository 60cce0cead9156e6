import ./samples { at, two_bars }

test "the visitor's land lies where its pose puts it" {
  courtship = two_bars(at(5, 0), turn: 3)
  expect courtship.visiting_land() == [at(5, 0), at(4, 0), at(3, 0), at(2, 0)]
  expect courtship.overlaps() == [at(3, 0), at(2, 0)]
}

test "an overlap passes from the home family to the visitor, and then to neither" {
  start = two_bars(at(6, 0), turn: 3)
  var courtship = copy start
  expect courtship.trim_at(at(3, 0)) == Outcome { shaved: :home, cost: 1 }
  expect courtship.scars(:home) == [at(3, 0)] and courtship.overlaps().is_empty()

  expect courtship.trim_at(at(3, 0)) == Outcome { restored: :home, shaved: :visitor, cost: 1 }
  expect courtship.scars(:home).is_empty() and courtship.scars(:visitor) == [at(3, 0)]

  expect courtship.trim_at(at(3, 0)) == Outcome { restored: :visitor }
  expect courtship == start
}

test "each family pays from its own allowance" {
  var courtship = two_bars(at(0, 5))
  expect courtship.trim_at(at(2, 0)).cost == 2
  expect courtship.home.allowance_left() == 0 and courtship.visitor.allowance_left() == 2
  expect courtship.trim_at(at(1, 0)).objections
    == [Objection { family: :home, refusal: :too_costly(cost: 1, left: 0) }]
  expect courtship.trim_at(at(3, 5)).shaved == :visitor
}

test "where one family objects, the other gives way" {
  var courtship = two_bars(at(-3, 0))
  outcome = courtship.trim_at(at(0, 0))
  expect outcome.shaved == :visitor
  expect outcome.objections is [Objection { family: :home, refusal: :removes(_) }]
}

test "where both families object, nothing changes" {
  var courtship = two_bars(at(0, 0), turn: 3)
  expect courtship.trim_at(at(0, 0)).objections.size == 2
  expect courtship == two_bars(at(0, 0), turn: 3)
}

test "a scar travels with its realm" {
  var courtship = two_bars(at(0, 5))
  _ = courtship.trim_at(at(3, 5))
  courtship.pose = Pose { turn: 1, at: at(9, 0) }
  expect courtship.scars(:visitor) == [at(9, 3)]
  courtship.restore_all()
  expect courtship.scars(:visitor).is_empty()
}

test "the open sky can't be trimmed" {
  var courtship = two_bars(at(0, 5))
  expect courtship.trim_at(at(7, 7)) == Outcome {}
}

test "the visitor turns about its middle, and six turns bring it back" {
  var courtship = two_bars(at(0, 5))
  courtship.turn_by(1)
  expect courtship.visiting_land() == [at(2, 3), at(2, 4), at(2, 5), at(2, 6)]
  expect courtship.gap() == 3
  courtship.turn_by(-7)
  expect courtship == two_bars(at(0, 5))
}

test "a tile in dispute isn't counted as touching" {
  expect two_bars(at(6, 0), turn: 3).settled_contacts().is_empty()
  expect two_bars(at(0, 1)).settled_contacts().size == 7
}
