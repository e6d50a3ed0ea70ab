// Why Newton's method converges in five steps all over a face, rounding included.

part of projection

// The most that a guess can miss by after each step. It shrinks with its own square.
spec fn worst_miss(step: Int) -> F64 {
  match step {
    0 => 0.04
    1 => 0.01
    2 => 6e-4
    3 => 2e-6
    4 => 3e-11
    else => 1e-14
  }
}

// The guess is close enough, and the steps that are left can't take it beyond 1.1.
spec fn is_on_course(guess: Plane<F64>, target: Plane<F64>, step: Int) -> Bool {
  is_within(even_out(guess) - target, worst_miss(step))
    and is_within(guess, 1.1 - 2.4 * worst_miss(step))
}

// The derivatives of `even_out`'s easting, worked out by hand.
spec fn slope_along(a: F64, b: F64) -> F64 {
  1.0 + (1.0 - 3.0 * a * a) * (stretch - stretch_falloff * b * b)
}

spec fn slope_across(a: F64, b: F64) -> F64 { -2.0 * stretch_falloff * a * b * (1.0 - a * a) }

spec fn is_slope_at(angles: Plane<F64>, jacobian: Jacobian) -> Bool {
  Plane { easting: a, northing: b } = angles
  jacobian.per_easting.easting.is_near(slope_along(a, b), 1e-14)
    and jacobian.per_northing.northing.is_near(slope_along(b, a), 1e-14)
    and jacobian.per_northing.easting.is_near(slope_across(a, b), 1e-14)
    and jacobian.per_easting.northing.is_near(slope_across(b, a), 1e-14)
}

spec fn is_near_identity(jacobian: Jacobian) -> Bool {
  0.7 <= jacobian.per_easting.easting <= 1.1
    and 0.7 <= jacobian.per_northing.northing <= 1.1
    and jacobian.per_easting.northing.abs() <= 0.07
    and jacobian.per_northing.easting.abs() <= 0.07
}

spec fn moved_by(jacobian: Jacobian, change: Plane<F64>) -> Plane<F64> {
  jacobian.per_easting * change.easting + jacobian.per_northing * change.northing
}

proof fn the_target_is_a_good_guess(target: Plane<F64>) {
  require is_within(target, 1.0)

  claim is_on_course(target, target, 0)

  the_stretch_is_small(target.easting, target.northing)
  the_stretch_is_small(target.northing, target.easting)
}

proof fn the_stretch_is_small(a: F64, b: F64) {
  require a.abs() <= 1.0, b.abs() <= 1.0

  claim (even_out(Plane { easting: a, northing: b }).easting - a).abs() <= 0.04 by {
    cases a.abs() < 0.5
  }
}

proof fn the_slopes_are_gentle(angles: Plane<F64>, jacobian: Jacobian) {
  require is_within(angles, 1.1), is_slope_at(angles, jacobian)

  claim is_near_identity(jacobian)

  Plane { easting: a, northing: b } = angles
  slopes_are_in_range(a, b, jacobian.per_easting.easting, jacobian.per_northing.easting)
  slopes_are_in_range(b, a, jacobian.per_northing.northing, jacobian.per_easting.northing)
}

proof fn slopes_are_in_range(a: F64, b: F64, along: F64, across: F64) {
  require a.abs() <= 1.1, b.abs() <= 1.1
  require along.is_near(slope_along(a, b), 1e-14), across.is_near(slope_across(a, b), 1e-14)

  claim 0.7 <= along <= 1.1
  claim across.abs() <= 0.07 by {
    cases a < 0.0
    cases a.abs() < 0.5
    cases a.abs() < 0.8
  }

  prove 0.71 <= slope_along(a, b) <= 1.099
}

proof fn solving_is_accurate(jacobian: Jacobian, miss: Plane<F64>, step: Int) {
  require 0 <= step < 5, is_near_identity(jacobian), is_within(miss, worst_miss(step))

  claim is_within(jacobian.solve(miss), 1.7 * worst_miss(step)) by { cases step }
  claim is_within(moved_by(jacobian, jacobian.solve(miss)) - miss, 1e-15) by { cases step }
}

proof fn a_short_move_follows_the_slope(
  guess: Plane<F64>,
  jacobian: Jacobian,
  move: Plane<F64>,
  step: Int,
) {
  require 0 <= step < 5,
    is_within(guess, 1.1),
    is_slope_at(guess, jacobian),
    is_near_identity(jacobian)
  require is_within(move, 1.7 * worst_miss(step))

  claim is_within(
    even_out(guess - move) - even_out(guess) + moved_by(jacobian, move),
    worst_miss(step + 1) - 3e-15,
  ) by {
    cases step
  }
}

proof fn the_errors_add_up(before: F64, after: F64, target: F64, moved: F64, step: Int) {
  require 0 <= step < 5,
    before.abs() <= 2.0,
    after.abs() <= 2.0,
    target.abs() <= 1.0,
    moved.abs() <= 1.0
  require (before - target).abs() <= 0.04
  require (moved - (before - target)).abs() <= 1e-15
  require (after - before + moved).abs() <= worst_miss(step + 1) - 3e-15

  claim (after - target).abs() <= worst_miss(step + 1)
}

proof fn a_step_stays_on_course(guess: Plane<F64>, target: Plane<F64>, step: Int) {
  require is_within(target, 1.0), 0 <= step < 5, is_on_course(guess, target, step)

  spec jacobian = even_out_with_jacobian(guess).1
  spec before = even_out(guess)
  spec move = jacobian.solve(before - target)

  claim is_on_course(guess - move, target, step + 1)

  prove is_within(guess, 1.1) by { cases step }
  prove is_within(before - target, 0.04) by { cases step }
  the_slopes_are_gentle(guess, jacobian)
  solving_is_accurate(jacobian, before - target, step)
  prove is_within(move, 0.07) by { cases step }
  a_short_move_follows_the_slope(guess, jacobian, move, step)
  spec after = even_out(guess - move)
  spec moved = moved_by(jacobian, move)
  prove is_within(guess - move, 1.1 - 2.4 * worst_miss(step + 1)) by { cases step }
  prove is_within(before, 2.0)
  prove is_within(after, 2.0)
  prove is_within(moved, 1.0)
  the_errors_add_up(before.easting, after.easting, target.easting, moved.easting, step)
  the_errors_add_up(before.northing, after.northing, target.northing, moved.northing, step)
}

// An error in the trigonometry isn't made much larger by `even_out`.
proof fn a_small_turn_is_a_small_move(angles: Plane<F64>, again: Plane<F64>, target: Plane<F64>) {
  require is_within(angles, 1.1), is_within(again - angles, 2e-14)
  require is_within(target, 1.0), is_within(even_out(angles) - target, 1e-14)

  claim is_within(even_out(again) - target, 2e-13)

  prove is_within(again, 1.11)

  spec turn = again - angles
  a_tiny_change_stays_tiny(angles, turn)
  rounding_a_turn_is_harmless(angles, again)
  spec start = even_out(angles)
  spec turned = even_out(angles + turn)
  spec end = even_out(again)
  three_gaps_add_up(target.easting, start.easting, turned.easting, end.easting)
  three_gaps_add_up(target.northing, start.northing, turned.northing, end.northing)
}

proof fn rounding_a_turn_is_harmless(angles: Plane<F64>, again: Plane<F64>) {
  require is_within(angles, 1.1), is_within(again, 1.11)

  claim is_within(even_out(again) - even_out(angles + (again - angles)), 5e-14)
}

proof fn three_gaps_add_up(a: F64, b: F64, c: F64, d: F64) {
  require a.abs() <= 1.0, (b - a).abs() <= 1e-14, (c - b).abs() <= 1e-13, (d - c).abs() <= 5e-14

  claim (d - a).abs() <= 2e-13
}

proof fn a_tiny_change_stays_tiny(angles: Plane<F64>, turn: Plane<F64>) {
  require is_within(angles, 1.1), is_within(turn, 2e-14)

  claim is_within(even_out(angles + turn) - even_out(angles), 1e-13)
}
