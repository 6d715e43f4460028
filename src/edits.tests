import ./samples { quartet, trio }
import ./setup { Refusal }

test "a move changes only the place of the selected thing" {
  var band = trio(), expected = trio()
  move_by(edit band, :mic(1), 10, -50)
  expected.mics[1].at = Point { x: 210, y: 400 }
  expect band == expected
}

test "microphones and screens turn, and players don't" {
  var band = trio()
  turn_by(edit band, :mic(0), -5)
  turn_by(edit band, :screen(0), 15)
  expect band.mics[0].aim == 355 and band.screens[0].facing == 15
  expect turn_by(edit band, :player(0), 5) fails Refusal { .. }
}

test "a level stays in its range" {
  var band = trio()
  change_level(edit band, :player(0), 1)
  change_level(edit band, :screen(0), -10)
  expect band.players[0].loudness == 111 and band.screens[0].loss == 0
  expect change_level(edit band, :screen(0), -1) fails Refusal { .. }
}

test "removing a player frees its microphones, and leaves the others on their players" {
  var band = trio()
  remove(edit band, :player(0))
  expect band.mics.map(mic => band.wanted_by(mic)) == [none, none, 1, none]
  band.check()
}

test "the pattern and the wanted player go round in a cycle" {
  var band = trio(), seen = List<Text?>()
  for _ in 0..4 {
    next_wanted(edit band, :mic(3))
    seen.push(band.mics[3].wanted)
  }

  expect seen == ["Drums", "Bass", "Voice", none]
  next_pattern(edit band, :mic(3))
  expect band.mics[3].pattern == :subcardioid
  for _ in 0..5 { next_pattern(edit band, :mic(3)) }
  expect band == trio()
}

test "a microphone takes the suggested turn, and can be aimed back at its player" {
  var band = trio()
  take_suggested_turn(edit band, :mic(2))
  expect band.mics[2].aim == 135
  expect take_suggested_turn(edit band, :mic(2)) fails Refusal { .. }
  aim_at_wanted(edit band, :mic(2))
  expect band == trio()
}

test "a removal takes only the selected thing, and renumbers no channel" {
  var band = quartet()
  remove(edit band, :mic(2))
  remove(edit band, :screen(1))
  whole = quartet()
  expect band
    == Setup { ..whole, mics: whole.mics[..2] + whole.mics[3..], screens: [whole.screens[0]] }
}

test "aiming keeps the direction only straight above or below the player" {
  (y, height, aim, tilt) =
    each((300, 101, 70, -90), (300, 0, 70, 90), (301, 300, 0, -90), (300, 100, 0, 0))
  var band = trio()
  band.mics[0] = Mic { ..band.mics[0], at: Point { x: 200, y }, height, aim: 70, tilt: 20 }
  aim_at_wanted(edit band, :mic(0))
  expect band.mics[0].aim == aim and band.mics[0].tilt == tilt
}
