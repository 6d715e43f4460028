import ./geometry { Point }
import ./model
import ./samples { Sketch, trio }
import ./setup { Player }

test "the singer's microphone turns its back on the drums, and then stays put" {
  band = trio()
  turn = suggest_turn(band, band.mics[2]) else panic("a turn would help")
  expect turn.degrees == -45 and turn.aim == 135
  expect turn.before.over_worst == 7.04 and turn.after.over_worst == 16.33
  expect suggest_turn(band, Mic { ..band.mics[2], aim: 135 }) is none
}

test "a figure-8 turns only until the leak is in its null" {
  band = trio()
  turn = suggest_turn(band, Mic { ..band.mics[2], pattern: :figure_8, aim: 200 })

  // The drums are at 270°, and the null is at its full depth for 3° on each side.
  expect turn?.aim == 183
}

test "a microphone that faces the wrong way is turned back to its player" {
  band = trio()
  expect suggest_turn(band, Mic { ..band.mics[2], aim: 0 })?.aim == 135
}

test "there's no turn for an omni, a room microphone or a soloist" {
  band = trio()
  expect suggest_turn(band, Mic { ..band.mics[2], pattern: :omni }) is none
  expect suggest_turn(band, Mic { ..band.mics[2], wanted: none }) is none
  expect suggest_turn(Setup { ..band, players: [band.players[2]] }, band.mics[2]) is none
}

test "no turn is suggested that would trade the worst leak for a crowd of others" {
  var band = trio()
  for x in 0..8 {
    band.players.push(Player { name: "Horn {x}", at: Point { x: 800, y: 300 }, loudness: 101 })
  }

  expect suggest_turn(band, band.mics[2]) is none
}

// Returns the model's separation from the worst leak and from all of them, if it can tell.
fn modelled(band: Setup, mic: Mic) -> (F64, F64)? {
  var wanted: F64? = none, others = List<F64>()
  for player in band.players {
    level = try model.level(band, player, mic)
    if mic.wanted == some(player.name) { wanted = level } else { others.push(level) }
  }

  worst = try others.max_by(level => level)
  together = worst + 10.0 * others.sum(level => F64(10).pow((level - worst) / 10.0)).log10()
  ((try wanted) - worst, (try wanted) - together)
}

test "in a plain model, the suggested turn helps and no other would help more" (sketch: Sketch) {
  band = sketch.setup()
  for mic in band.mics.first_items(3) {
    (worst_before, all_before) = modelled(band, mic) else continue
    var to_beat = worst_before + 0.5
    if suggest_turn(band, mic) is some(turn) {
      (worst, all) = modelled(band, Mic { ..mic, aim: turn.aim }) else panic("only the aim changed")
      expect worst > worst_before + 0.45 and all > all_before + 0.05
      to_beat = worst
    }

    player = band.players.first_where(one => mic.wanted == some(one.name)) else panic("it's there")
    for aim in 0..360 by 7 {
      rival = Mic { ..mic, aim }
      (worst, all) = modelled(band, rival) else panic("only the aim changed")
      if model.cosine_off_axis(player, rival) > 0.71 and all > all_before + 0.15 {
        expect worst < to_beat + 0.05
      }
    }
  }
}
