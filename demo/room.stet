// A simulated space, which stands in for real transmitters and receivers.

import loudenough { Decibels }

// A position, in meters.
pub data Point { x: F64, y: F64 }

// `fade` is an extra loss on the link's own path, in decibels.
pub data Pair { transmitter: Point, receiver: Point, fade: F64 = 0.0 }

// Powers are in dBm, and so is the noise at each receiver.
pub data Room { pairs: Map<Text, Pair> = Map(), noise: F64 = -90.0 }

// Returns a link's ratio of signal to interference and noise, or none if it isn't on the air.
pub fn Room.measure(self, name: Str, powers: Map<Text, Decibels?>) -> Decibels? {
  require powers.all((other, _) => @pairs.has(other))

  own_power = try (try powers.get(name))
  pair = @pairs[name]
  signal = received(F64(own_power) - pair.fade, pair.transmitter, pair.receiver)
  var interference = milliwatts(@noise)
  for other, power in powers {
    if other != name and power is some(level) {
      interference += received(F64(level), @pairs[other].transmitter, pair.receiver)
    }
  }

  loudenough.from_ratio(signal / interference) else panic("powers are positive")
}

// A signal loses 40 dB in its first meter, and then falls with the cube of the distance.
fn received(power: F64, from: Point, to: Point) -> F64 {
  distance = max((from.x - to.x).hypot(from.y - to.y), 1.0)
  milliwatts(power - 40.0) / distance.powi(3)
}

fn milliwatts(dbm: F64) -> F64 { (10.0).pow(dbm / 10.0) }
