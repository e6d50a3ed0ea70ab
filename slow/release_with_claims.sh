#!/bin/sh
# Releases an app whose own claims rest on the package's, so that its release proves those again.
# With nothing cached, that takes about two minutes. Run it from the package's folder.
set -eu
. test/helpers/app.sh

cat > src/main.stet <<'END'
import rescue/gridref { Position, Reference }

fn place_of(named: Reference) -> Position {
  claim gridref.zone_of(result) == named.zone

  gridref.centre(named)
}

fn reference_in(call: Str) -> Reference? {
  claim never panics

  reading = gridref.parse_checked(call) catch _ { return none }
  reading.reference
}

fn main() {
  place = place_of(reference_in("14 BFY 49J 75T") else return)
  Console.print("{place.latitude.to_fixed(3)}, {place.longitude.to_fixed(3)}")
}
END

expect_release_to_print '56.801, -5.009'
