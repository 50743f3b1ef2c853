// The hyperbolic plane in exact coordinates, which is what claims mean by a place. None of it is
// built into the program, and it knows nothing of rings or addresses.
//
// The plane is the hyperboloid t² - φ(x² + y²) = 1, where φ is the golden ratio. When squares meet
// five to a corner, neighbors' centers are a distance d apart, where cosh d = φ. So every
// coordinate has the form a + bφ for whole a and b.

part proofs/plane

// The number a + bφ. Since φ is irrational, each number can be written in only one way.
pub spec data Golden { a: Int, b: Int }

pub spec fn whole(n: Int) -> Golden { Golden { a: n, b: 0 } }

pub spec fn Golden.plus(self, other: Golden) -> Golden {
  Golden { a: @a + other.a, b: @b + other.b }
}

pub spec fn Golden.negated(self) -> Golden { Golden { a: -@a, b: -@b } }

// φ² = φ + 1
pub spec fn Golden.times_phi(self) -> Golden { Golden { a: @b, b: @a + @b } }

pub spec fn Golden.times(self, other: Golden) -> Golden {
  Golden { a: @a * other.a + @b * other.b, b: @a * other.b + @b * other.a + @b * other.b }
}

// One coordinate of someone's position, and of the directions ahead of them and to their right.
pub spec data Axis { center: Golden, ahead: Golden, right: Golden }

pub spec fn Axis.turned(self, quarters_right: Int) -> Axis {
  match quarters_right.floor_mod(4) {
    0 => self
    1 => Axis { center: @center, ahead: @right, right: @ahead.negated() }
    2 => Axis { center: @center, ahead: @ahead.negated(), right: @right.negated() }
    else => Axis { center: @center, ahead: @right.negated(), right: @ahead }
  }
}

pub spec fn Axis.stepped(self) -> Axis {
  Axis {
    center: @center.times_phi().plus(@ahead),
    ahead: @center.plus(@ahead).times_phi(),
    right: @right,
  }
}

// A route is how far to turn before each of its steps.
pub spec fn Axis.walked(self, route: [Int]) -> Axis {
  turn = route.last() else return self
  @walked(route[..route.size - 1]).turned(turn).stepped()
}

// The three coordinates where every route starts.
pub spec fn t_axis() -> Axis { Axis { center: whole(1), ahead: whole(0), right: whole(0) } }

pub spec fn x_axis() -> Axis { Axis { center: whole(0), ahead: whole(0), right: whole(1) } }

pub spec fn y_axis() -> Axis { Axis { center: whole(0), ahead: whole(1), right: whole(0) } }

pub spec data Place { t: Golden, x: Golden, y: Golden }

pub spec fn place_after(route: [Int]) -> Place {
  Place {
    t: t_axis().walked(route).center,
    x: x_axis().walked(route).center,
    y: y_axis().walked(route).center,
  }
}

// Undoes `walked`.
pub spec fn Axis.walked_back(self, route: [Int]) -> Axis {
  turn = route.last() else return self
  @turned(2).stepped().turned(2 - turn).walked_back(route[..route.size - 1])
}

pub proof fn walking_back_undoes_a_walk(axis: Axis, route: [Int]) {
  claim axis.walked(route).walked_back(route) == axis
  claim axis.walked_back(route).walked(route) == axis
  decreases route.size

  if route.last() is some(turn) {
    walking_back_undoes_a_walk(axis, route[..route.size - 1])
    walking_back_undoes_a_walk(axis.turned(2).stepped().turned(2 - turn), route[..route.size - 1])
  }
}

// Two routes that reach the same place agree on every axis.
pub proof fn a_place_is_the_same_on_any_axis(axis: Axis, one: [Int], other: [Int]) {
  require place_after(one) == place_after(other)
  claim axis.walked(one).center == axis.walked(other).center

  walks_are_linear(axis, one)
  walks_are_linear(axis, other)
}

// Returns the cosh of the distance between two places.
pub spec fn Place.dot(self, other: Place) -> Golden {
  opaque

  @t.times(other.t).plus(@x.times(other.x).plus(@y.times(other.y)).times_phi().negated())
}

// This checks the model itself. Every place is on the hyperboloid, and every step has the length
// whose cosh is φ.
pub proof fn the_plane_is_hyperbolic(route: [Int], turn: Int) {
  claim place_after(route).dot(place_after(route)) == whole(1)
  claim place_after(route).dot(place_after(route + [turn])) == whole(1).times_phi()

  spec t = t_axis().walked(route)
  spec x = x_axis().walked(route)
  spec y = y_axis().walked(route)
  walks_stay_upright(route)
  turns_stay_upright(t, x, y, turn)
  steps_stay_upright(t.turned(turn), x.turned(turn), y.turned(turn))
}
