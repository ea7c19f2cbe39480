import /checks/inputs { first_trains }

const gale = WaveSystem { height: 6.0, period: 12.0, from: 90.0, spread: 20.0, peakedness: 3.3 }

fn sea_of(systems: [WaveSystem]) -> Sea { Sea { systems, resonance: 0.25 } }
fn energy(waves: [Wave]) -> F64 { waves.sum(wave => wave.amplitude * wave.amplitude / 2.0) }
fn many_waves(sea: Sea) -> List<Wave> { first_trains(sea, 1, 100).flat_map(train => train.waves) }

test "every train has the significant height" (seed: Int, number: u16) {
  expect (4.0 * energy(sea_of([gale]).train(seed, number).waves).sqrt()).is_near(6.0, 1e-9)
}

test "two systems' energies add" {
  train = sea_of([gale, WaveSystem { ..gale, height: 8.0, period: 16.0 }]).train(1, 0)
  expect (4.0 * energy(train.waves).sqrt()).is_near(10.0, 1e-9)
}

test "the mean period is the published share of the peak period" {
  (peakedness, share) = each((1.0, 0.772), (3.3, 0.834))

  // The published figures include the whole tail, so widen the band.
  waves = many_waves(Sea { systems: [WaveSystem { ..gale, peakedness }], resonance: 4.0 })
  moment = waves.sum(wave => wave.frequency * energy([wave]))
  expect (tau * energy(waves) / moment / gale.period).is_near(share, 0.005)
}

test "directions spread about the system's, and phases go all the way round" {
  waves = many_waves(sea_of([gale]))
  count = F64(waves.size)
  expect (waves.sum(wave => wave.from.to_degrees()) / count).is_near(90.0, 1.0)
  expect (waves.sum(wave => (wave.from.to_degrees() - 90.0).powi(2)) / count).sqrt()
    .is_near(20.0, 1.0)
  expect (waves.sum(wave => wave.phase.sin()) / count).is_near(0.0, 0.05)
}

test "the band reaches a stiff ship's resonance, and no wave is above its top" {
  sea = Sea { systems: [gale], resonance: 2.0 }
  waves = sea.train(1, 0).waves
  expect waves.any(wave => wave.frequency > 2.5)
  expect waves.all(wave => wave.frequency <= sea.top_frequency())
}

test "a train is chosen by its seed and its number" {
  sea = sea_of([gale])
  expect sea.train(1, 2) == sea.train(1, 2)
  expect sea.train(1, 2) != sea.train(1, 3)
  expect sea.train(1, 2) != sea.train(2, 2)
}
