import ./rhythm { Pair, Rhythm, Step }

pub fn step(pair: Pair) -> Step { Step { pair, force: 80 } }

// The rhythm in which each pair lands at the tick beside it.
pub fn rhythm_of(taps: [(Int, Int)]) -> Rhythm {
  var heard = Rhythm()
  for tick in 0..=(taps.map(tap => tap.0).max() else 0) {
    heard.hear(taps.filter(tap => tap.0 == tick).map(tap => step(tap.1)))
  }

  heard
}
