import ./geometry { Point }
import ./model
import ./samples { Sketch, raised_quartet, singer_and_amplifier, trio }
import ./pattern { Pattern }
import ./setup { Player }
import ./words

test "the singer's microphone turns its back on the drums, and then stays put" {
  band = trio()
  turn = suggest_turn(band, band.mics[2]) else panic("a turn would help")
  expect turn.degrees == -45 and turn.aim == 135
  expect turn.before.over_worst == 7.04 and turn.after.over_worst == 16.33
  expect suggest_turn(band, Mic { ..band.mics[2], aim: 135 }) is none
}

test "a figure-8 turns only until the leak is in its null" {
  band = trio()
  turn = suggest_turn(band, Mic { ..band.mics[2], pattern: :figure_8, aim: 200 })

  // The drums are at 270°, and the null is at its full depth for 3° on each side.
  expect turn?.aim == 183
}

test "a microphone that faces the wrong way is turned back to its player" {
  band = trio()
  expect suggest_turn(band, Mic { ..band.mics[2], aim: 0 })?.aim == 135
}

test "there's no turn for an omni, a room microphone or a soloist" {
  band = trio()
  expect suggest_turn(band, Mic { ..band.mics[2], pattern: :omni }) is none
  expect suggest_turn(band, Mic { ..band.mics[2], wanted: none }) is none
  expect suggest_turn(Setup { ..band, players: [band.players[2]] }, band.mics[2]) is none
}

test "no turn is suggested that would trade the worst leak for a crowd of others" {
  var band = trio()
  for x in 0..8 {
    band.players.push(Player { name: "Horn {x}", at: Point { x: 800, y: 300 }, loudness: 101 })
  }

  expect suggest_turn(band, band.mics[2]) is none
}

// Returns the model's separation from the worst leak and from all of them, if it can tell.
fn modelled(band: Setup, mic: Mic) -> (F64, F64)? {
  var wanted: F64? = none, others = List<F64>()
  for player in band.players {
    level = try model.level(band, player, mic)
    if mic.wanted == some(player.name) { wanted = level } else { others.push(level) }
  }

  worst = try others.max_by(level => level)
  together = worst + 10.0 * others.sum(level => F64(10).pow((level - worst) / 10.0)).log10()
  ((try wanted) - worst, (try wanted) - together)
}

test "in a plain model, the suggested turn helps and no other would help more" (sketch: Sketch) {
  band = sketch.setup()
  for mic in band.mics.first_items(3) {
    (worst_before, all_before) = modelled(band, mic) else continue
    var to_beat = worst_before + 0.5, allowance_for_both = 0.0
    if suggest_turn(band, mic) is some(turn) {
      (worst, all) = modelled(band, Mic { ..mic, aim: turn.aim, tilt: turn.tilt })
        else panic("only the aim changed")
      expect worst > worst_before + 0.45 and all > all_before + 0.05
      to_beat = worst
      if turn.degrees == 0 or turn.degrees_up == 0 { allowance_for_both = 0.5 }
    }

    player = band.players.first_where(one => mic.wanted == some(one.name)) else panic("it's there")
    for aim in 0..360 by 7 {
      for tilt in [mic.tilt, -90, -67, -44, -21, 2, 25, 48, 71] {
        for rival in [Mic { ..mic, aim, tilt }, Mic { ..mic, tilt }] {
          if model.cosine_off_axis(player, rival) <= 0.71 { continue }
          (worst, all) = modelled(band, rival) else panic("only the aim changed")
          allowance = if rival.aim != mic.aim and tilt != mic.tilt {
            allowance_for_both
          } else {
            0.0
          }

          if all > all_before + 0.15 { expect worst < to_beat + allowance + 0.05 }
        }
      }
    }
  }
}

// Ranks the leaks for every turn, with no short cut. Returns the best that changes one thing, and
// the best that changes both.
fn tried_in_full(band: Setup, mic: Mic) -> (Turn?, Turn?) {
  was = hear(band, mic)
  before = was.separation() else return (none, none)
  own = was.wanted else panic("it has a separation")
  paths = paths_to(band, mic.position())
  var of_one = List<Turn>(), of_both = List<Turn>()
  for degrees in -179..=180 {
    for tilt in -90..=90 {
      aim = turned(mic.aim, degrees)
      if own.path.cosine_off_axis(aim, tilt) < F64(0.5).sqrt() - 5e-13 { continue }
      after = rank(paths, own.player, mic.pattern, aim, tilt).separation() else panic("it had one")
      if after.over_worst - before.over_worst < 0.5 or after.over_all - before.over_all < 0.1 {
        continue
      }

      turn = Turn { degrees, degrees_up: tilt - mic.tilt, aim, tilt, before, after }
      if aim == mic.aim or tilt == mic.tilt { of_one.push(turn) } else { of_both.push(turn) }
    }
  }

  (first_choice(of_one), first_choice(of_both))
}

fn first_choice(turns: [Turn]) -> Turn? {
  ranked = turns.sorted_by(turn => {
    size = turn.degrees.abs() + turn.degrees_up.abs()
    (
      -turn.after.over_worst,
      -turn.after.over_all,
      size,
      turn.degrees_up.abs(),
      turn.degrees,
      turn.tilt,
    )
  })

  ranked.first()
}

fn advice_in_full(band: Setup, mic: Mic) -> Turn? {
  (of_one, of_both) = tried_in_full(band, mic)
  one = of_one else return of_both
  if of_both is some(both) and both.after.over_worst - one.after.over_worst >= 0.5 {
    both
  } else {
    one
  }
}

test "the search finds just what trying every turn in full does" (sketch: Sketch) {
  var band = sketch.setup()
  mic = band.mics.first_where(one => one.wanted is not none) else return
  expect suggest_turn(band, mic) == advice_in_full(band, mic)
}

test "the search agrees with trying every turn, for each pattern, level or on stands" {
  band = each(trio(), raised_quartet())
  mic = Mic { ..band.mics[each(0..4)], pattern: each(Pattern.all) }
  expect suggest_turn(band, mic) == advice_in_full(band, mic)
}

test "a turn changes both direction and tilt when one alone gains much less" {
  band = singer_and_amplifier()
  (some(one), some(both)) = tried_in_full(band, band.mics[0]) else panic("either would help")
  expect words.level(one.after.over_worst) == "20.3"
    and words.level(both.after.over_worst) == "24.2"
  expect suggest_turn(band, band.mics[0]) == both
}

test "a tilt of exactly 45° off axis is allowed" {
  // The guitar is straight below the microphone, so tilting further up would always help.
  var band = singer_and_amplifier()
  band.players[1].at = band.mics[0].at
  expect suggest_turn(band, band.mics[0]).map(turn => (turn.degrees, turn.tilt)) == (0, 45)
}
