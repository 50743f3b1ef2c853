// Why two routes share an address just when they reach the same place.
part of tiling

// Takes an axis in a room, facing its side 0, and returns it in a child of that room.
spec fn in_child(axis: Axis, child: Digit) -> Axis {
  spoke = axis.turned(child / 3).stepped()
  corner = spoke.turned(1).stepped().turned(3)
  match child % 3 {
    0 => spoke
    1 => corner
    else => corner.turned(2).stepped().turned(3)
  }
}

// Takes an axis at home, and returns it at an address, going there from parent to child.
spec fn in_room(start: Axis, address: [Digit]) -> Axis {
  last = address.last() else return start
  in_child(in_room(start, address[..address.size - 1]), last)
}

spec fn on_spot(start: Axis, spot: Spot) -> Axis {
  in_room(start, spot.address).turned(spot.facing)
}

// Going clockwise to a cousin agrees with going by way of the parents, since a pillar lies between.
proof fn clockwise_agrees(start: Axis, address: [Digit]) {
  require is_address(address), address.size > 0
  claim in_room(start, after(address))
    == in_room(start, address)
      .turned(if kind_of(address) is :spoke { 1 } else { 2 })
      .stepped()
      .turned(3)
  decreases address.size

  if address.size > 1 { clockwise_agrees(start, address[..address.size - 1]) }
}

proof fn across_agrees(start: Axis, spot: Spot) {
  require is_address(spot.address)
  claim on_spot(start, across(spot)) == on_spot(start, spot).stepped().turned(2)

  rings_run_both_ways(spot.address)
  if spot.address.size > 0 {
    clockwise_agrees(start, spot.address)
    clockwise_agrees(start, before(spot.address))
  }
}

spec fn Spot.turned(self, quarters_right: Int) -> Spot {
  Spot { address: @address, facing: (@facing + quarters_right).floor_mod(4) }
}

spec fn Spot.walked(self, route: [Int]) -> Spot {
  claim if is_address(@address) { is_address(result.address) }

  turn = route.last() else return self
  across(@walked(route[..route.size - 1]).turned(turn)).turned(2)
}

proof fn walks_agree(start: Axis, spot: Spot, route: [Int]) {
  require is_address(spot.address)
  claim on_spot(start, spot.walked(route)) == on_spot(start, spot).walked(route)
  decreases route.size

  if route.last() is some(turn) {
    walks_agree(start, spot, route[..route.size - 1])
    across_agrees(start, spot.walked(route[..route.size - 1]).turned(turn))
  }
}

spec fn home_spot() -> Spot { Spot { address: [], facing: 0 } }

proof fn poses_follow_spots(route: [Side], poses: [Pose]) {
  require follows(route, poses)
  claim spot_of(poses[route.size]) == home_spot().walked(route)
  decreases route.size

  if route.size > 0 {
    poses_follow_spots(route[..route.size - 1], poses[..route.size])
  }
}

proof fn address_gives_place(route: [Int]) {
  spec address = home_spot().walked(route).address
  claim plane.place_after(route) == Place {
    t: in_room(plane.t_axis(), address).center,
    x: in_room(plane.x_axis(), address).center,
    y: in_room(plane.y_axis(), address).center,
  }

  walks_agree(plane.t_axis(), home_spot(), route)
  walks_agree(plane.x_axis(), home_spot(), route)
  walks_agree(plane.y_axis(), home_spot(), route)
}
