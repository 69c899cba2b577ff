// The simulated ground: a faint swell that sometimes dies away to exactly zero, and now and then a
// tremor. Stations with the same seed feel the same tremors, each at its own distance.
import crc
import math { tau }
import random
import ./channels { Channel }
import ./grid { Span }

// Each period has at most one tremor, which starts in its first half and fades before its end.
const period_seconds = 600

const p_wave_km_per_second = 6.0
const s_wave_km_per_second = 3.5

data Place { east_km: F64, north_km: F64 }

fn random_place(edit rng: random.Rng) -> Place {
  Place { east_km: 200.0 * rng.float(), north_km: 200.0 * rng.float() }
}

// One wave train as a station feels it. Its times are in seconds, from the start of its period.
data Wave { arrival: F64, rise: F64, peak: F64, hertz: F64 }

fn Wave.motion(self, time: F64) -> F64 {
  elapsed = time - @arrival
  if elapsed <= 0.0 { return 0.0 }
  envelope = @peak * (elapsed / @rise) * (1.0 - elapsed / @rise).exp()
  phase = tau * @hertz * elapsed
  envelope * (0.5 * phase.sin() + 0.3 * (0.61 * phase + 1.0).sin() + 0.2 * (1.73 * phase).sin())
}

fn waves_in(period: Int, seed: Int, channel: Channel) -> List<Wave> {
  var rng = random.stream(seed, period)
  if not rng.chance(0.4) { return [] }
  start = rng.float() * F64(period_seconds / 2)
  magnitude = 3.0 * rng.float() * rng.float()
  epicenter = random_place(edit rng)

  var by_name = random.new(crc.crc32(0, channel.name))
  station = random_place(edit by_name)
  km = (epicenter.east_km - station.east_km).hypot(epicenter.north_km - station.north_km)
  peak = F64(10).pow(4.0 + magnitude) / (km + 10.0)
  hertz = min(3.0, F64(channel.rate) / 8.0)  // Faster waves would alias.
  [
    Wave {
      arrival: start + km / p_wave_km_per_second,
      rise: 1.5,
      peak: peak / 3.0,
      hertz: 2.0 * hertz,
    },
    Wave { arrival: start + km / s_wave_km_per_second, rise: 3.0 + 2.0 * magnitude, peak, hertz },
  ]
}

fn swell(time: F64) -> F64 {
  strength = (tau * time / F64(period_seconds / 2)).sin()
  6.0 * strength * strength * ((tau * time / 6.0).sin() + 0.5 * (tau * time / 4.3).sin())
}

// Returns what a perfect instrument measures. A tick has the same value whatever span it's asked
// in.
pub fn measure(seed: Int, channel: Channel, span: Span) -> List<i32> {
  period_ticks = period_seconds * channel.rate
  var values = List<i32>(), waves = List<Wave>()
  for tick in span.start..span.end {
    into_period = tick.floor_mod(period_ticks)
    if tick == span.start or into_period == 0 {
      waves = waves_in(tick.floor_div(period_ticks), seed, channel)
    }

    time = F64(into_period) / F64(channel.rate)
    var motion = swell(time)
    for wave in waves { motion += wave.motion(time) }
    values.push(i32(motion.round().to_int() else panic("a tremor peaks below 2 million")))
  }

  values
}

test "the ground has tremors, and stretches of true zeros" {
  channel = Channel { name: "A", rate: 10 }
  values = measure(1, channel, Span { start: -36_000, end: 36_000 })
  expect values.any(value => value > 100)
  expect values.chunks(50).any(chunk => chunk.all(value => value == 0))
  expect measure(1, channel, Span { start: -100, end: 9000 }) == values[35_900..45_000]
}
