// Why two routes share an address just when they reach the same place.
part of tiling

// Takes an axis in a room, facing its side 0, and returns it in a child of that room.
spec fn in_child(axis: Axis, child: Digit) -> Axis {
  spoke = axis.turned(child / 3).stepped()
  corner = spoke.turned(1).stepped().turned(3)
  match child % 3 {
    0 => spoke
    1 => corner
    else => corner.turned(2).stepped().turned(3)
  }
}

// Takes an axis at home, and returns it at an address, going there from parent to child.
spec fn in_room(start: Axis, address: [Digit]) -> Axis {
  last = address.last() else return start
  in_child(in_room(start, address[..address.size - 1]), last)
}

spec fn on_spot(start: Axis, spot: Spot) -> Axis {
  in_room(start, spot.address).turned(spot.facing)
}

// Going clockwise to a cousin agrees with going by way of the parents, since a pillar lies between.
proof fn clockwise_agrees(start: Axis, address: [Digit]) {
  require is_address(address), address.size > 0
  claim in_room(start, after(address))
    == in_room(start, address)
      .turned(if kind_of(address) is :spoke { 1 } else { 2 })
      .stepped()
      .turned(3)
  decreases address.size

  if address.size > 1 { clockwise_agrees(start, address[..address.size - 1]) }
}

proof fn across_agrees(start: Axis, spot: Spot) {
  require is_address(spot.address)
  claim on_spot(start, across(spot)) == on_spot(start, spot).stepped().turned(2)

  rings_run_both_ways(spot.address)
  if spot.address.size > 0 {
    clockwise_agrees(start, spot.address)
    clockwise_agrees(start, before(spot.address))
  }
}

spec fn Spot.turned(self, quarters_right: Int) -> Spot {
  Spot { address: @address, facing: (@facing + quarters_right).floor_mod(4) }
}

spec fn Spot.walked(self, route: [Int]) -> Spot {
  claim if is_address(@address) { is_address(result.address) }

  turn = route.last() else return self
  across(@walked(route[..route.size - 1]).turned(turn)).turned(2)
}

proof fn walks_agree(start: Axis, spot: Spot, route: [Int]) {
  require is_address(spot.address)
  claim on_spot(start, spot.walked(route)) == on_spot(start, spot).walked(route)
  decreases route.size

  if route.last() is some(turn) {
    walks_agree(start, spot, route[..route.size - 1])
    across_agrees(start, spot.walked(route[..route.size - 1]).turned(turn))
  }
}

spec fn home_spot() -> Spot { Spot { address: [], facing: 0 } }

proof fn poses_follow_spots(route: [Side], poses: [Pose]) {
  require follows(route, poses)
  claim spot_of(poses[route.size]) == home_spot().walked(route)
  decreases route.size

  if route.size > 0 {
    poses_follow_spots(route[..route.size - 1], poses[..route.size])
  }
}

proof fn address_gives_place(route: [Int]) {
  spec address = home_spot().walked(route).address
  claim plane.place_after(route) == Place {
    t: in_room(plane.t_axis(), address).center,
    x: in_room(plane.x_axis(), address).center,
    y: in_room(plane.y_axis(), address).center,
  }

  walks_agree(plane.t_axis(), home_spot(), route)
  walks_agree(plane.x_axis(), home_spot(), route)
  walks_agree(plane.y_axis(), home_spot(), route)
}

// The converse has two parts. First, going outward never comes back to the point where it began.

spec fn is_at_most(low: plane.Golden, high: plane.Golden) -> Bool {
  low.a <= high.a and low.b <= high.b
}

// Whether someone whose t axis is `t` has their back to home, more or less. It holds for each
// outward side of every room, and t is the cosh of the distance from home.
spec fn faces_away(t: Axis) -> Bool {
  is_at_most(plane.whole(0), t.center)
    and is_at_most(plane.whole(0), t.ahead)
    and is_at_most(t.right, t.center.times_phi())
    and is_at_most(t.right.negated(), t.center.times_phi())
}

proof fn rooms_face_away(address: [Digit]) {
  require is_address(address), address.size > 0

  spec t = in_room(plane.t_axis(), address)
  claim t.center.b > 0 and faces_away(t)
  claim if kind_of(address) is :corner { faces_away(t.turned(1)) }

  decreases address.size

  if address.size > 1 { rooms_face_away(address[..address.size - 1]) }
}

// Second, a walk can be moved to any room, by walking back along the route to that room first.

spec fn Spot.walked_back(self, route: [Int]) -> Spot {
  claim if is_address(@address) { is_address(result.address) }

  turn = route.last() else return self
  across(@turned(2)).turned(-turn).walked_back(route[..route.size - 1])
}

proof fn walks_back_agree(start: Axis, spot: Spot, route: [Int]) {
  require is_address(spot.address)
  claim on_spot(start, spot.walked_back(route)) == on_spot(start, spot).walked_back(route)
  claim spot.walked_back(route).walked(route) == spot
  decreases route.size

  if route.last() is some(turn) {
    walks_back_agree(start, across(spot.turned(2)).turned(-turn), route[..route.size - 1])
    across_agrees(start, spot.turned(2))
    across_twice(spot.turned(2))
  }
}

// Returns which way `other` leaves the walker facing, from the way that `one` does.
spec fn twist(one: [Int], other: [Int]) -> Side {
  home_spot().walked_back(one).walked(other).facing
}

// Walking back along one route and out along the other ends at home, so they differ by a turn.
proof fn same_place_differs_by_a_turn(axis: Axis, one: [Int], other: [Int]) {
  require plane.place_after(one) == plane.place_after(other)
  claim axis.walked(other) == axis.walked(one).turned(twist(one, other))

  spec t = plane.t_axis()
  spec back = home_spot().walked_back(one)
  spec end = back.walked(other)
  prove end.address.is_empty() by {
    walks_back_agree(t, home_spot(), one)
    walks_agree(t, back, other)
    plane.a_place_is_the_same_on_any_axis(t.walked_back(one), one, other)
    plane.walking_back_undoes_a_walk(t, one)
    if end.address.size > 0 { rooms_face_away(end.address) }
  }

  walks_back_agree(axis.walked(one), home_spot(), one)
  walks_agree(axis.walked(one), back, other)
  plane.walking_back_undoes_a_walk(axis, one)
}

// So walking out along one, making that turn and walking back along the other changes no axis.
proof fn place_gives_address(one: [Int], other: [Int]) {
  require plane.place_after(one) == plane.place_after(other)
  claim home_spot().walked(one).address == home_spot().walked(other).address

  spec out = home_spot().walked(one).turned(twist(one, other))
  spec end = out.walked_back(other)
  prove every axis in [plane.t_axis(), plane.y_axis()] { on_spot(axis, end) == axis } by {
    walks_agree(axis, home_spot(), one)
    same_place_differs_by_a_turn(axis, one, other)
    walks_back_agree(axis, out, other)
    plane.walking_back_undoes_a_walk(axis, other)
  }

  prove on_spot(plane.y_axis(), end) == plane.y_axis()
  if end.address.size > 0 { rooms_face_away(end.address) }

  // The t axis says that this is home, and the y axis says which way it faces.
  prove end == home_spot()
  walks_back_agree(plane.t_axis(), out, other)
}
