import ./geometry { Point }
import ./model
import ./setup { Channel }
import ./samples { Sketch, mic, trio, with_latencies, without_latencies }

// Returns each microphone's delay, and the channel that it waits for.
fn delays(band: Setup) -> List<(Int, Channel)?> {
  band.mics.map(one => delay_for(band, one).map(delay => (delay.samples, delay.awaited.channel)))
}

test "the close drum microphone waits for the far one, and the others don't wait" {
  // 1.2 m takes 3.496 ms at 20 °C.
  expect delays(trio()) == [(168, 2), (0, 2), (0, 3), none]
  expect delays(Setup { ..trio(), sample_rate: 96_000 }) == [(336, 2), (0, 2), (0, 3), none]
}

test "microphones that tie for farthest both have no delay" {
  band = Setup { ..trio(), mics: [mic(7, 200, 400, 0, "Drums"), mic(5, 100, 300, 0, "Drums")] }
  expect delays(band) == [(0, 7), (0, 5)]
}

test "a delay can span the floor of the largest, coldest room" {
  band = Setup {
    room: setup.Room { width: 50_000, depth: 50_000, temperature: -50 },
    sample_rate: 768_000,
    players: [setup.Player { name: "Horn", at: Point { x: 0, y: 0 }, loudness: 100 }],
    mics: [mic(1, 0, 0, 0, "Horn"), mic(2, 50_000, 50_000, 0, "Horn")],
  }

  expect delays(band) == [(1_813_539, 2), (0, 2)]
}

test "with no latencies, delays agree with a plain model" (sketch: Sketch) {
  band = without_latencies(sketch.setup())
  for player in band.players {
    group = band.mics.filter(one => one.wanted == some(player.name))
    times = group.map(one => model.seconds_between(band, player, one) * F64(band.sample_rate))
    for at, one in group {
      delay = delay_for(band, one) else panic("it's on a player")
      lined_up = times[at] + F64(delay.samples)
      expect times.all(time => time <= lined_up + 0.51)
      expect times.any(time => time >= lined_up - 0.51)
    }
  }
}

test "a delay can span the largest, coldest room, from the floor to the far top corner" {
  band = Setup {
    room: setup.Room { width: 50_000, depth: 50_000, ceiling: 50_000, temperature: -50 },
    sample_rate: 768_000,
    players: [setup.Player { name: "Horn", at: Point { x: 0, y: 0 }, height: 0, loudness: 100 }],
    mics: [
      Mic { ..mic(1, 0, 0, 0, "Horn"), height: 0 },
      Mic { ..mic(2, 50_000, 50_000, 0, "Horn"), height: 50_000 },
    ],
  }

  expect delays(band) == [(2_221_123, 2), (0, 2)]
}

test "the farthest microphone may be the one that's nearest as seen from above" {
  // 1.6 m takes 0.1 m longer than 1.5 m, and 1.3 m longer than 0.3 m.
  var band = trio()
  band.mics[3] = Mic { ..mic(4, 200, 300, 0, "Drums"), height: 260 }
  expect delays(band) == [(182, 4), (14, 4), (0, 3), (0, 4)]
}

test "a latency comes off a channel's own delay, and goes on those that wait for it" {
  expect delays(with_latencies(trio(), [30, 0, 7, 9])) == [(138, 2), (0, 2), (0, 3), none]
  expect delays(with_latencies(trio(), [0, 30])) == [(198, 2), (0, 2), (0, 3), none]
  expect delays(with_latencies(trio(), [9999, 9999])) == delays(trio())
}

test "if a latency is more than the delay, the farthest microphone waits instead" {
  expect delays(with_latencies(trio(), [168]))[..2] == [(0, 2), (0, 2)]
  expect delays(with_latencies(trio(), [169]))[..2] == [(0, 1), (1, 1)]
  expect delays(with_latencies(trio(), [9999]))[..2] == [(0, 1), (9831, 1)]
}

test "of microphones that tie for farthest, the one with less latency waits" {
  band = Setup { ..trio(), mics: [mic(7, 200, 400, 0, "Drums"), mic(5, 100, 300, 0, "Drums")] }
  expect delays(with_latencies(band, [3, 10])) == [(7, 5), (0, 5)]
  expect delays(with_latencies(band, [10, 3])) == [(0, 7), (7, 7)]
}

test "a group that waits for a nearer microphone is still rounded to its farthest" {
  // The head starts are 83.35 and 41.67 samples. Rounding to channel 1 would give channel 2 a
  // delay of 58, which is two thirds of a sample out from channel 3.
  band = Setup {
    players: [samples.player("Drums", 105, 400, 300, 100)],
    mics: List.filled_by(3, at => mic(at + 1, 400, 330 + 30 * at, 0, "Drums")),
  }

  expect delays(with_latencies(band, [100])) == [(0, 1), (59, 1), (17, 1)]
}

test "with latencies, each group lines up with its farthest, as early as it can" (sketch: Sketch) {
  // Small latencies leave the distances a say in who's last.
  var band = sketch.setup()
  limit = each(3, 300, 10_000)
  for edit one in band.mics { one.latency %= limit }

  for player in band.players {
    group = band.mics.filter(one => one.wanted == some(player.name))
    found = group.map(one => delay_for(band, one) else panic("it's on a player"))
    farthest = group.find_max_by(one => model.metres_between(player, one)) else continue
    times = List.filled_by(group.size, at => {
      model.samples_to_recorder(band, player, group[at]) + F64(found[at].samples)
    })

    expect times.all(time => (time - times[farthest]).abs() <= 0.51)
    for delay in found {
      expect delay.samples >= 0
      expect group.find(delay.awaited) is some(at) and found[at].samples == 0
    }
  }
}
