// What addresses mean, and how going around a ring changes them.
part of tiling

spec fn kind_of(address: [Digit]) -> Kind {
  last = address.last() else return :home
  if last % 3 == 0 { :spoke } else { :corner }
}

spec fn is_address(digits: [Digit]) -> Bool {
  last = digits.last() else return true
  parent = digits[..digits.size - 1]
  is_address(parent) and last <= last_child(kind_of(parent))
}

// The next address clockwise is the next sibling, or else the first child of the parent's next.
spec fn after(address: [Digit]) -> [Digit] {
  claim result.size == address.size
  claim if is_address(address) { is_address(result) }

  last = address.last() else return []
  parent = address[..address.size - 1]
  if last < last_child(kind_of(parent)) { parent + [last + 1] } else { after(parent) + [0] }
}

spec fn before(address: [Digit]) -> [Digit] {
  claim result.size == address.size
  claim if is_address(address) { is_address(result) }

  last = address.last() else return []
  parent = address[..address.size - 1]
  if last > 0 { return parent + [last - 1] }
  before(parent) + [last_child(kind_of(before(parent)))]
}

proof fn rings_run_both_ways(address: [Digit]) {
  require is_address(address)
  claim before(after(address)) == address
  claim after(before(address)) == address
}

// Reads an address as a number in base 12, counting down from the end of its ring.
spec fn countdown(address: [Digit]) -> Int {
  claim if is_address(address) { result >= 0 }

  last = address.last() else return 0
  12 * countdown(address[..address.size - 1]) + 11 - last
}

proof fn counts_down_until_it_wraps(address: [Digit]) {
  require is_address(address)
  claim countdown(after(address)) < countdown(address) or after(address).all(digit => digit == 0)
}

// A Pose whose address has no limit on its size.
spec data Spot { address: List<Digit>, facing: Side }

spec fn spot_of(pose: Pose) -> Spot { Spot { address: pose.room.address, facing: pose.facing } }

spec fn Spot.exit(self) -> Exit { exit(kind_of(@address), @facing) }

spec fn across(spot: Spot) -> Spot {
  opaque

  claim if is_address(spot.address) { is_address(result.address) }

  address = spot.address
  match spot.exit() {
    :outward(child) => Spot { address: address + [child], facing: 2 }
    :by(:inward) => Spot {
      address: address[..address.size - 1],
      facing: address[address.size - 1] / 3 % 4,
    }
    :by(:clockwise) => Spot { address: after(address), facing: 3 }
    :by(:counterclockwise) => Spot {
      address: before(address),
      facing: if kind_of(before(address)) is :spoke { 1 } else { 2 },
    }
  }
}

proof fn across_twice(spot: Spot) {
  require is_address(spot.address)
  claim across(across(spot)) == spot
  claim across(spot).address != spot.address

  rings_run_both_ways(spot.address)
}

// One step and a right turn, which keeps the same pillar ahead and to the right.
spec fn around(spot: Spot) -> Spot {
  opaque

  claim if is_address(spot.address) { is_address(result.address) }

  Spot { address: across(spot).address, facing: (across(spot).facing + 3) % 4 }
}

spec fn closes(a: Spot) -> Bool {
  opaque

  b = around(a)
  c = around(b)
  d = around(c)
  e = around(d)
  around(e) == a and are_distinct(a.address, b.address, c.address, d.address, e.address)
}

spec fn are_distinct(a: [Digit], b: [Digit], c: [Digit], d: [Digit], e: [Digit]) -> Bool {
  a != b
    and a != c
    and a != d
    and a != e
    and b != c
    and b != d
    and b != e
    and c != d
    and c != e
    and d != e
}

// The pillar between two outward sides has one room inside it, and four children of that room.
proof fn outer_pillar_closes(a: Spot, child: Digit) {
  require is_address(a.address), a.exit() == :outward(child)
  require child + 1 < last_child(kind_of(a.address))
  claim closes(a)

  spec b = Spot { address: a.address + [child], facing: 1 }
  spec c = Spot { address: a.address + [child + 1], facing: 2 }
  spec d = Spot { address: a.address + [child + 2], facing: 2 }
  spec e = Spot { address: a.address + [(child + 3) % 12], facing: 2 }
  prove around(a) == b
  prove around(b) == c
  prove around(c) == d
  prove around(d) == e
  prove around(e) == a
  prove are_distinct(a.address, b.address, c.address, d.address, e.address)
}

// The pillar between two rooms of a ring has those two inside it, and three of their children.
proof fn shared_pillar_closes(a: Spot, child: Digit) {
  require is_address(a.address), a.exit() == :outward(child)
  require child + 1 >= last_child(kind_of(a.address))
  claim closes(a)

  rings_run_both_ways(a.address)
  spec b = Spot { address: a.address + [child], facing: 1 }
  spec c = Spot { address: a.address + [child + 1], facing: 2 }
  spec d = Spot { address: after(a.address) + [0], facing: 2 }
  spec e = Spot { address: after(a.address), facing: 3 }
  prove around(a) == b
  prove around(b) == c
  prove around(c) == d
  prove around(d) == e
  prove around(e) == a
}

// A circuit that closes does so from any of its rooms.
proof fn closes_from_either(spot: Spot) {
  require is_address(spot.address)
  claim closes(spot) == closes(around(spot))

  spec last = around(around(around(around(around(spot)))))
  across_twice(spot)
  across_twice(last)
}

proof fn closes_facing_outward(spot: Spot) {
  require is_address(spot.address), spot.exit() is :outward(_)
  claim closes(spot)

  if spot.exit() is :outward(child) {
    if child + 1 < last_child(kind_of(spot.address)) {
      outer_pillar_closes(spot, child)
    } else {
      shared_pillar_closes(spot, child)
    }
  }
}

// Every circuit faces outward somewhere. A clockwise step comes one to three steps after that.
proof fn closes_facing_clockwise(spot: Spot) {
  require is_address(spot.address), spot.exit() is :by(:clockwise)
  decreases spot.address[spot.address.size - 1]
  claim closes(spot)

  spec parent = spot.address[..spot.address.size - 1]
  spec last = spot.address[spot.address.size - 1]
  if last % 3 == 0 {
    spec earlier = Spot { address: parent, facing: last / 3 }
    prove around(earlier) == spot
    closes_facing_outward(earlier)
  } else {
    spec earlier = Spot { address: parent + [last - 1], facing: if last % 3 == 1 { 1 } else { 2 } }
    prove around(earlier) == spot
    closes_facing_clockwise(earlier)
  }
}

proof fn closes_facing_counterclockwise(spot: Spot) {
  require is_address(spot.address), spot.exit() is :by(:counterclockwise)
  claim closes(spot)

  closes_facing_outward(around(spot))
  closes_from_either(spot)
}

proof fn every_pillar_closes(spot: Spot) {
  require is_address(spot.address)
  claim closes(spot)

  match spot.exit() {
    :outward(_) => closes_facing_outward(spot)
    :by(:clockwise) => closes_facing_clockwise(spot)
    :by(:counterclockwise) => closes_facing_counterclockwise(spot)
    // The next spot round faces outward or counterclockwise.
    :by(:inward) => closes_from_either(spot)
  }
}
