// Why moves are linear, and why they keep to the hyperboloid.
part of plane

// Any axis is a mix of the three that a place is measured on.
spec fn Axis.mix(self, t: Golden, x: Golden, y: Golden) -> Golden {
  @center.times(t).plus(@right.times(x)).plus(@ahead.times(y))
}

spec fn Axis.mixed(self, t: Axis, x: Axis, y: Axis) -> Axis {
  Axis {
    center: @mix(t.center, x.center, y.center),
    ahead: @mix(t.ahead, x.ahead, y.ahead),
    right: @mix(t.right, x.right, y.right),
  }
}

proof fn moves_are_linear(axis: Axis, t: Axis, x: Axis, y: Axis, turn: Int) {
  claim axis.mixed(t, x, y).turned(turn)
    == axis.mixed(t.turned(turn), x.turned(turn), y.turned(turn))
  claim axis.mixed(t, x, y).stepped() == axis.mixed(t.stepped(), x.stepped(), y.stepped())
}

proof fn walks_are_linear(axis: Axis, route: [Int]) {
  claim axis.walked(route)
    == axis.mixed(t_axis().walked(route), x_axis().walked(route), y_axis().walked(route))
  decreases route.size

  if route.last() is some(turn) {
    spec rest = route[..route.size - 1]
    spec t = t_axis().walked(rest)
    spec x = x_axis().walked(rest)
    spec y = y_axis().walked(rest)
    walks_are_linear(axis, rest)
    moves_are_linear(axis, t, x, y, turn)
    moves_are_linear(axis, t.turned(turn), x.turned(turn), y.turned(turn), 0)
  }
}

spec fn Place.plus(self, other: Place) -> Place {
  Place { t: @t.plus(other.t), x: @x.plus(other.x), y: @y.plus(other.y) }
}

spec fn Place.times_phi(self) -> Place {
  Place { t: @t.times_phi(), x: @x.times_phi(), y: @y.times_phi() }
}

// What a step does to the product of the position, or of the direction ahead, with `other`.
proof fn dot_is_linear(center: Place, ahead: Place, other: Place) {
  claim other.dot(center) == center.dot(other) and other.dot(ahead) == ahead.dot(other)
  claim center.times_phi().plus(ahead).dot(other)
    == center.dot(other).times_phi().plus(ahead.dot(other))
  claim center.plus(ahead).times_phi().dot(other)
    == center.dot(other).plus(ahead.dot(other)).times_phi()
}

// Whether a position is on the hyperboloid, and its two directions lie along it at a right angle.
spec fn is_upright(t: Axis, x: Axis, y: Axis) -> Bool {
  center = Place { t: t.center, x: x.center, y: y.center }
  ahead = Place { t: t.ahead, x: x.ahead, y: y.ahead }
  right = Place { t: t.right, x: x.right, y: y.right }
  center.dot(center) == whole(1)
    and ahead.dot(ahead) == whole(-1).times_phi()
    and right.dot(right) == whole(-1).times_phi()
    and center.dot(ahead) == whole(0)
    and center.dot(right) == whole(0)
    and ahead.dot(right) == whole(0)
}

proof fn turns_stay_upright(t: Axis, x: Axis, y: Axis, turn: Int) {
  require is_upright(t, x, y)
  claim is_upright(t.turned(turn), x.turned(turn), y.turned(turn))
}

proof fn steps_stay_upright(t: Axis, x: Axis, y: Axis) {
  require is_upright(t, x, y)

  spec center = Place { t: t.center, x: x.center, y: y.center }
  spec next = Place { t: t.stepped().center, x: x.stepped().center, y: y.stepped().center }
  claim is_upright(t.stepped(), x.stepped(), y.stepped())
  claim center.dot(next) == whole(1).times_phi()

  spec ahead = Place { t: t.ahead, x: x.ahead, y: y.ahead }
  dot_is_linear(center, ahead, center)
  dot_is_linear(center, ahead, ahead)
  dot_is_linear(center, ahead, Place { t: t.right, x: x.right, y: y.right })
  dot_is_linear(center, ahead, center.times_phi().plus(ahead))
  dot_is_linear(center, ahead, center.plus(ahead).times_phi())
}

proof fn walks_stay_upright(route: [Int]) {
  claim is_upright(t_axis().walked(route), x_axis().walked(route), y_axis().walked(route))
  decreases route.size

  if route.last() is some(turn) {
    spec rest = route[..route.size - 1]
    spec t = t_axis().walked(rest)
    spec x = x_axis().walked(rest)
    spec y = y_axis().walked(rest)
    walks_stay_upright(rest)
    turns_stay_upright(t, x, y, turn)
    steps_stay_upright(t.turned(turn), x.turned(turn), y.turned(turn))
  }
}
