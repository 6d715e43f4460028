import ./geometry { Point }
import ./model
import ./samples { Sketch, trio }

test "the drums are the worst leak into the singer's microphone" {
  hearing = hear(trio(), trio().mics[2])
  expect hearing.wanted?.level == 98.98

  // The drums are 4 m away at the side. The bass is 2 m away, in the null and behind the screen.
  expect hearing.leaks.map(leak => (leak.player, leak.level)) == [(0, 91.94), (1, 58.98)]
  expect hearing.separation() == Separation { over_worst: 7.04, over_all: 7.04 }
}

test "a leak is timed from the player, and from that player's nearest microphone" {
  [drums, bass] = hear(trio(), trio().mics[2]).leaks else panic("there are two leaks")
  expect drums.time(trio()) == 11.65 and drums.lag(trio()) == 10.78
  expect bass.time(trio()) == 5.83 and bass.lag(trio()) is none
}

test "two equal leaks are 3 dB worse than one, and keep their players' order" {
  var band = trio()
  band.players[1] = setup.Player { ..band.players[0], name: "More drums" }
  hearing = hear(band, band.mics[2])
  expect hearing.leaks.map(leak => leak.player) == [0, 1]
  expect hearing.separation() == Separation { over_worst: 7.04, over_all: 4.03 }
}

test "a room microphone hears everyone, and has no separation" {
  hearing = hear(trio(), trio().mics[3])
  expect hearing.wanted is none and hearing.leaks.size == 3 and hearing.separation() is none
}

test "microphones are ranked by their worst leak" {
  expect mics_by_worst_leak(trio()) == [2, 1, 0, 3]
  expect mics_by_worst_leak(Setup {}).is_empty()
}

test "a player's leaks are listed by microphone, without its own or the room's" {
  expect spills_from(trio(), 0).map(spill => (spill.mic.channel, spill.over_wanted)) == [(3, -7.04)]
  expect spills_from(trio(), 1).map(spill => spill.mic.channel) == [2, 1, 3]
}

test "levels and times agree with a plain model" (sketch: Sketch) {
  band = sketch.setup()
  for mic in band.mics {
    hearing = hear(band, mic)
    expect hearing.wanted.map(wanted => copy band.players[wanted.player].name) == mic.wanted

    var arrivals = copy hearing.leaks
    if hearing.wanted is some(wanted) { arrivals.push(wanted) }
    expect arrivals.size == band.players.size
    for arrival in arrivals {
      player = band.players[arrival.player]
      milliseconds = 1000.0 * model.seconds_between(band, player, mic)
      expect (F64(arrival.time(band)) - milliseconds).abs() <= 0.006
      if model.level(band, player, mic) is some(level) {
        expect (F64(arrival.level) - level).abs() <= 0.011
      }
    }
  }
}

test "one loud leak ranks a microphone above several that are each a little quieter" {
  // Both hear the drums from 1 m. One has two horns 2 m away, and the other has one 1.8 m away.
  var band = Setup {
    players: [setup.Player { name: "Drums", at: Point { x: 400, y: 100 }, loudness: 100 }],
  }

  for index, x in [100, 100, 680] {
    band.players.push(setup.Player { name: "Horn {index}", at: Point { x, y: 100 }, loudness: 100 })
  }

  band.mics = [300, 500].map(x => Mic { ..samples.mic(x, x, 100, 0, "Drums"), pattern: :omni })
  expect mics_by_worst_leak(band) == [1, 0]
}
