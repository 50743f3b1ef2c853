// The hyperbolic plane, tiled with square rooms that meet five to a corner.
//
// Rooms lie in rings around home. Each ring holds the rooms that touch the ring inside it, at a
// side or only at a corner, and the rings have 12, 48, 180, 672… rooms. Every room is the parent of
// a run of rooms in the next ring, so a room's address is the list of which child to take, ring by
// ring, from home. Each room has exactly one address, and no address is ever rounded or cut short.

import ./plane { Axis, Place }

part proofs/tiling, proofs/places

// The sides of a room are numbered clockwise. The same numbers count quarter turns to the right.
pub type Side = Int where 0 <= it < 4

// Which child of its parent a room is, counting clockwise.
type Digit = u8

// A spoke room shares a side with its parent, and a corner room shares only a corner.
pub type Kind = home | spoke | corner

// The ways out of a room that don't lead to the next ring.
pub type Way = inward | clockwise | counterclockwise

type Exit = outward(child: Digit) | by(Way)

// Two corner rooms fit around the pillar between two outward sides of a room, and one fits around
// the pillar where the room meets its clockwise neighbor. So a spoke's children are a spoke and a
// corner, a corner's are spoke, corner, corner, spoke, corner, and every third child is a spoke.
table last_child(kind: Kind) -> Digit {
  :home   => 11
  :spoke  => 1
  :corner => 4
}

fn kind_at(address: [Digit]) -> Kind {
  claim result == kind_of(address)

  last = address.last() else return :home
  if last % 3 == 0 { :spoke } else { :corner }
}

table exit(kind: Kind, side: Side) -> Exit {
  _       | 0 => :outward(0)
  :home   | 1 => :outward(3)
  :home   | 2 => :outward(6)
  :home   | _ => :outward(9)
  :spoke  | 1 => :by(:clockwise)
  :spoke  | 2 => :by(:inward)
  :corner | 1 => :outward(3)
  :corner | 2 => :by(:clockwise)
  _       | _ => :by(:counterclockwise)
}

pub type Room { pub readonly address: List<Digit> }
  claim is_address(@address)

// A room is saved as its address, which is checked as it's read.
pub Room is StandIn {
  fn stand_in(self) -> List<Digit> { copy @address }

  fn from_stand_in(take address: List<Digit>) -> Room? {
    if names_a_room(address) { Room { address } } else { none }
  }
}

fn names_a_room(digits: [Digit]) -> Bool {
  claim result == is_address(digits)

  for at in reverse 0..digits.size {
    if digits[at] > last_child(kind_at(digits[..at])) { return false }
  }

  true
}

pub fn Room.home() -> Room { Room { address: [] } }

pub fn Room.kind(self) -> Kind { kind_at(@address) }

pub fn Room.is_home(self) -> Bool { @address.is_empty() }

pub fn Room.ring(self) -> Size { @address.size }

// This looks from the end, since a long address may well begin with a long run of zeros.
pub fn Room.is_first_in_ring(self) -> Bool { @address.find_last_where(digit => digit != 0) is none }

// Returns one of four shades, such that no two rooms that share a side have the same one.
pub fn Room.shade(self) -> Int {
  last = @address.last() else return 0
  if last % 3 == 0 { @ring() % 2 } else { 1 + Int(last % 3) }
}

pub fn Room.has_way(self, way: Way) -> Bool {
  if way is :inward { @kind() is :spoke } else { not @is_home() }
}

// Returns the side that `way` goes through.
pub fn Room.side_of(self, way: Way) -> Side {
  require @has_way(way)

  match way {
    :inward => 2
    :clockwise => if @kind() is :spoke { 1 } else { 2 }
    :counterclockwise => 3
  }
}

// Returns the room that `way` leads to.
pub fn Room.neighbor(self, way: Way) -> Room {
  require @has_way(way)
  claim never panics
  claim terminates

  match way {
    :inward => Room { address: copy @address[..@address.size - 1] }
    :clockwise => Room { address: count_up(@address) }
    :counterclockwise => Room { address: count_down(@address) }
  }
}

// Going around a ring turns the address like an odometer. These are loops and not recursions,
// because a carry can run through an address of any length.
fn count_up(address: [Digit]) -> List<Digit> {
  claim result == after(address)

  var next = copy address
  for at in reverse 0..address.size {
    invariant after(address) == after(address[..at]) + next[at..]

    if address[at] < last_child(kind_at(address[..at])) {
      next[at] += 1
      return next
    }

    next[at] = 0
  }

  next
}

fn count_down(address: [Digit]) -> List<Digit> {
  claim result == before(address)
  claim terminates

  var previous = copy address, kept = address.size
  while kept > 0 and address[kept - 1] == 0 { kept -= 1 }
  if kept > 0 { previous[kept - 1] -= 1 }
  for at in kept..address.size {
    invariant previous.size == address.size and previous[..at] == before(address[..at])

    previous[at] = last_child(kind_at(previous[..at]))
  }

  previous
}

// A room, and the side of it that someone faces.
pub data Pose { room: Room, facing: Side }

pub fn Pose.turned(take self, quarters_right: Side) -> Pose {
  Pose { room: @room, facing: (@facing + quarters_right) % 4 }
}

// Returns how many quarter turns to the right it takes to face `side`.
pub fn Pose.turns_to(self, side: Side) -> Side { (side - @facing).floor_mod(4) }

// Returns the pose just across the side ahead, looking back at it.
pub fn Pose.opposite(self) -> Pose {
  claim spot_of(result) == across(spot_of(self))

  match exit(@room.kind(), @facing) {
    :outward(child) => Pose { room: Room { address: @room.address + [child] }, facing: 2 }
    :by(way) => {
      room = @room.neighbor(way)
      facing = match way {
        :inward => Int(@room.address[@room.ring() - 1]) / 3
        :clockwise => room.side_of(:counterclockwise)
        :counterclockwise => room.side_of(:clockwise)
      }

      Pose { room, facing }
    }
  }
}

// Returns the pose after one step straight ahead, whether or not a wall is there.
pub fn Pose.stepped(self) -> Pose { @opposite().turned(2) }

// A step can always be taken back, and it never stays in the same room.
pub proof fn steps_can_be_undone(pose: Pose) {
  claim pose.opposite().opposite() == pose
  claim pose.opposite().room != pose.room

  across_twice(spot_of(pose))
}

// A number that falls with each step clockwise, until the ring begins again.
pub spec fn Room.ring_left(self) -> Int {
  claim result >= 0

  countdown(@address)
}

pub proof fn rings_come_round(room: Room) {
  require not room.is_home()
  claim room.neighbor(:clockwise).neighbor(:counterclockwise) == room
  claim room.neighbor(:clockwise).ring_left() < room.ring_left()
    or room.neighbor(:clockwise).is_first_in_ring()

  rings_run_both_ways(room.address)
  counts_down_until_it_wraps(room.address)
}

pub proof fn neighbors_have_different_shades(pose: Pose) {
  claim pose.opposite().room.shade() != pose.room.shade()
}

// Stepping and turning right goes through five different rooms, and then is back as it began.
pub proof fn five_rooms_meet_at_a_pillar(a: Pose, b: Pose, c: Pose, d: Pose, e: Pose) {
  require b == a.stepped().turned(1), c == b.stepped().turned(1)
  require d == c.stepped().turned(1), e == d.stepped().turned(1)
  claim e.stepped().turned(1) == a
  claim a.room != b.room and a.room != c.room and a.room != d.room and a.room != e.room

  prove spot_of(b) == around(spot_of(a))
  prove spot_of(c) == around(spot_of(b))
  prove spot_of(d) == around(spot_of(c))
  prove spot_of(e) == around(spot_of(d))

  every_pillar_closes(spot_of(a))
}

// Whether `poses` begins at home, and then has the pose after each turn and step of `route`.
pub spec fn follows(route: [Side], poses: [Pose]) -> Bool {
  poses.size == route.size + 1
    and poses[0].room.is_home()
    and poses[0].facing == 0
    and every at, turn in route {
      poses[at].turned(turn).stepped() returns _
        and poses[at].turned(turn).stepped() == poses[at + 1]
    }
}

// Two routes end at the same address just when they end at the same point of the hyperbolic plane.
pub proof fn addresses_match_places(one: [Side], ones: [Pose], other: [Side], others: [Pose]) {
  require follows(one, ones), follows(other, others)
  claim (ones[one.size].room == others[other.size].room)
    == (plane.place_after(one) == plane.place_after(other))

  poses_follow_spots(one, ones)
  poses_follow_spots(other, others)
  address_gives_place(one)
  address_gives_place(other)
  if plane.place_after(one) == plane.place_after(other) { place_gives_address(one, other) }
}
