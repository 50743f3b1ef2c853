// The hyperbolic plane in exact coordinates, which is what claims mean by a place. None of it is
// built into the program, and it knows nothing of rings or addresses.
//
// The plane is the hyperboloid t² - φ(x² + y²) = 1, where φ is the golden ratio. When squares meet
// five to a corner, neighbors' centers are a distance d apart, where cosh d = φ. So every
// coordinate has the form a + bφ for whole a and b.

// The number a + bφ. Since φ is irrational, each number can be written in only one way.
pub spec data Golden { a: Int, b: Int }

pub spec fn whole(n: Int) -> Golden { Golden { a: n, b: 0 } }

pub spec fn Golden.plus(self, other: Golden) -> Golden {
  Golden { a: @a + other.a, b: @b + other.b }
}

pub spec fn Golden.negated(self) -> Golden { Golden { a: -@a, b: -@b } }

// φ² = φ + 1
pub spec fn Golden.times_phi(self) -> Golden { Golden { a: @b, b: @a + @b } }

// One coordinate of someone's position, and of the directions ahead of them and to their right.
pub spec data Axis { center: Golden, ahead: Golden, right: Golden }

pub spec fn Axis.turned(self, quarters_right: Int) -> Axis {
  match quarters_right.floor_mod(4) {
    0 => self
    1 => Axis { center: @center, ahead: @right, right: @ahead.negated() }
    2 => Axis { center: @center, ahead: @ahead.negated(), right: @right.negated() }
    else => Axis { center: @center, ahead: @right.negated(), right: @ahead }
  }
}

pub spec fn Axis.stepped(self) -> Axis {
  Axis {
    center: @center.times_phi().plus(@ahead),
    ahead: @center.plus(@ahead).times_phi(),
    right: @right,
  }
}

// A route is how far to turn before each of its steps.
pub spec fn Axis.walked(self, route: [Int]) -> Axis {
  turn = route.last() else return self
  @walked(route[..route.size - 1]).turned(turn).stepped()
}

// The three coordinates where every route starts.
pub spec fn t_axis() -> Axis { Axis { center: whole(1), ahead: whole(0), right: whole(0) } }

pub spec fn x_axis() -> Axis { Axis { center: whole(0), ahead: whole(0), right: whole(1) } }

pub spec fn y_axis() -> Axis { Axis { center: whole(0), ahead: whole(1), right: whole(0) } }

pub spec data Place { t: Golden, x: Golden, y: Golden }

pub spec fn place_after(route: [Int]) -> Place {
  Place {
    t: t_axis().walked(route).center,
    x: x_axis().walked(route).center,
    y: y_axis().walked(route).center,
  }
}

// Undoes `walked`.
pub spec fn Axis.walked_back(self, route: [Int]) -> Axis {
  turn = route.last() else return self
  @turned(2).stepped().turned(2 - turn).walked_back(route[..route.size - 1])
}

pub proof fn walking_back_undoes_a_walk(axis: Axis, route: [Int]) {
  claim axis.walked(route).walked_back(route) == axis
  claim axis.walked_back(route).walked(route) == axis
  decreases route.size

  if route.last() is some(turn) {
    walking_back_undoes_a_walk(axis, route[..route.size - 1])
    walking_back_undoes_a_walk(axis.turned(2).stepped().turned(2 - turn), route[..route.size - 1])
  }
}

spec fn Golden.times(self, other: Golden) -> Golden {
  Golden { a: @a * other.a + @b * other.b, b: @a * other.b + @b * other.a + @b * other.b }
}

// Any axis is a mix of the three that a place is measured on.
spec fn Axis.mix(self, t: Golden, x: Golden, y: Golden) -> Golden {
  @center.times(t).plus(@right.times(x)).plus(@ahead.times(y))
}

spec fn Axis.mixed(self, t: Axis, x: Axis, y: Axis) -> Axis {
  Axis {
    center: @mix(t.center, x.center, y.center),
    ahead: @mix(t.ahead, x.ahead, y.ahead),
    right: @mix(t.right, x.right, y.right),
  }
}

proof fn moves_are_linear(axis: Axis, t: Axis, x: Axis, y: Axis, turn: Int) {
  claim axis.mixed(t, x, y).turned(turn)
    == axis.mixed(t.turned(turn), x.turned(turn), y.turned(turn))
  claim axis.mixed(t, x, y).stepped() == axis.mixed(t.stepped(), x.stepped(), y.stepped())
}

proof fn walks_are_linear(axis: Axis, route: [Int]) {
  claim axis.walked(route)
    == axis.mixed(t_axis().walked(route), x_axis().walked(route), y_axis().walked(route))
  decreases route.size

  if route.last() is some(turn) {
    spec rest = route[..route.size - 1]
    spec t = t_axis().walked(rest)
    spec x = x_axis().walked(rest)
    spec y = y_axis().walked(rest)
    walks_are_linear(axis, rest)
    moves_are_linear(axis, t, x, y, turn)
    moves_are_linear(axis, t.turned(turn), x.turned(turn), y.turned(turn), 0)
  }
}

// So two routes that reach the same place agree on every axis.
pub proof fn a_place_is_the_same_on_any_axis(axis: Axis, one: [Int], other: [Int]) {
  require place_after(one) == place_after(other)
  claim axis.walked(one).center == axis.walked(other).center

  walks_are_linear(axis, one)
  walks_are_linear(axis, other)
}
