// Places on Earth, as a latitude and a longitude or as a direction from its centre.

pub type Latitude = F64 where -90.0 <= it <= 90.0
pub type Longitude = F64 where -180.0 <= it <= 180.0

// In degrees, with north and east positive.
pub data Position { latitude: Latitude, longitude: Longitude }

pub type PositionError = bad_latitude | bad_longitude

pub PositionError is Shown {
  fn text(self) -> Text {
    match self {
      :bad_latitude => "a latitude must be from -90 to 90"
      :bad_longitude => "a longitude must be from -180 to 180"
    }
  }
}

pub fn Position.new(latitude: F64, longitude: F64) -> Position fails PositionError {
  claim succeeds == (-90.0 <= latitude <= 90.0 and -180.0 <= longitude <= 180.0)
  claim if succeeds {
    result.latitude == latitude and result.longitude == longitude
  }

  Position {
    latitude: Latitude.of(latitude) else fail :bad_latitude,
    longitude: Longitude.of(longitude) else fail :bad_longitude,
  }
}

// From the Earth's centre, x points to 0°N 0°E, y to 0°N 90°E, and z to the north pole.
pub data Direction { x: F64, y: F64, z: F64 }

pub Direction is vector

pub fn Direction.dot(self, other: Direction) -> F64 { @x * other.x + @y * other.y + @z * other.z }

// All that encoding needs of `sin` and `cos` in order not to panic: no part of the direction is
// huge or NaN, and they aren't all tiny.
pub fn Direction.is_usable(self) -> Bool {
  @x.abs() <= 2.0
    and @y.abs() <= 2.0
    and @z.abs() <= 2.0
    and (@x.abs() >= 0.5 or @y.abs() >= 0.5 or @z.abs() >= 0.5)
}

// Returns a direction of length 1.
pub fn direction_of(position: Position) -> Direction {
  // The prover can't follow `sin` and `cos`.
  tested claim result.is_usable() and result.dot(result).is_near(1.0, 1e-15)

  // A pole and the 180th meridian have more than one longitude. Each must give the same bits, or
  // rounding could put one place in two cells.
  if position.latitude.abs() == 90.0 {
    return Direction { x: 0.0, y: 0.0, z: position.latitude.sign() }
  }

  latitude = position.latitude.to_radians()
  longitude = (if position.longitude == -180.0 { 180.0 } else { position.longitude }).to_radians()
  Direction {
    x: latitude.cos() * longitude.cos(),
    y: latitude.cos() * longitude.sin(),
    z: latitude.sin(),
  }
}

// Takes a direction of any length but 0.
pub fn position_of(direction: Direction) -> Position {
  Direction { x, y, z } = direction

  // asin(z) would lose half of its digits near a pole.
  Position { latitude: z.atan2(x.hypot(y)).to_degrees(), longitude: y.atan2(x).to_degrees() }
}
