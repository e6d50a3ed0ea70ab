// Why a projected point is on its face, rounding included.

part of projection

proof fn angle_is_at_most_45_degrees(across: F64, out: F64) {
  require 0.2 <= out <= 4.0, across.abs() <= out + 1e-13

  claim ((across / out).atan() / angle_unit).abs() <= 1.0 + 1e-8

  atan_of_at_most_one(across / out)
}

// The prover follows `atan` through a short range at a time.
proof fn atan_of_at_most_one(x: F64) {
  require x.abs() <= 1.000_000_001

  claim x.atan().abs() <= 0.785_398_17

  prove if -0.4 <= x <= 0.4 { x.atan().abs() <= 0.785_398_17 }
  prove if 0.4 <= x <= 0.5 { x.atan().abs() <= 0.785_398_17 }
  prove if -0.5 <= x <= -0.4 { x.atan().abs() <= 0.785_398_17 }
  prove if 0.5 <= x <= 0.7 { x.atan().abs() <= 0.785_398_17 }
  prove if -0.7 <= x <= -0.5 { x.atan().abs() <= 0.785_398_17 }
  prove if 0.7 <= x <= 0.99 { x.atan().abs() <= 0.785_398_17 }
  prove if -0.99 <= x <= -0.7 { x.atan().abs() <= 0.785_398_17 }
  prove if 0.99 <= x <= 1.0 { x.atan().abs() <= 0.785_398_17 }
  prove if -1.0 <= x <= -0.99 { x.atan().abs() <= 0.785_398_17 }
  prove if 1.0 <= x <= 1.000_000_001 { x.atan().abs() <= 0.785_398_17 }
  prove if -1.000_000_001 <= x <= -1.0 { x.atan().abs() <= 0.785_398_17 }
}

proof fn evening_out_stays_on_the_face(angles: Plane<F64>) {
  require is_within(angles, 1.0 + 1e-8)

  claim is_within(even_out(angles), 1.0 + 2e-8)
}
