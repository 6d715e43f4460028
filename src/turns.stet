// Finds the turn that best keeps the worst leak out of a microphone.
import ./geometry { Bearing, turned }
import ./leaks { Separation, hear, rank }
import ./pattern { Decibels }
import ./setup { Mic, Setup }
import ./sound { paths_to }

// Any further off axis than 45°, a real microphone spoils the tone of the player that it's for. The
// cosine is rounded down, so that exactly 45° is allowed.
const min_cosine_off_axis = 0.707_106_781_186

// A smaller gain against the worst leak isn't worth the walk into the room.
const min_gain_over_worst: Decibels = 0.5

// This is well above what rounding can add, so the gain is real.
const min_gain_over_all: Decibels = 0.1

// `degrees` is positive for a clockwise turn, and `aim` is where the microphone then points.
pub data Turn { degrees: Int, aim: Bearing, before: Separation, after: Separation }

fn is_worthwhile(before: Separation, after: Separation) -> Bool {
  after.over_worst >= before.over_worst + min_gain_over_worst
    and after.over_all >= before.over_all + min_gain_over_all
}

// The worst leak matters most, then all the leaks together, and then that the turn is small.
fn Turn.merit(self) -> (Decibels, Decibels, Int) {
  (@after.over_worst, @after.over_all, -@degrees.abs())
}

// Tries every whole degree, and returns none if no turn is worthwhile.
pub fn suggest_turn(setup: Setup, mic: Mic) -> Turn? {
  // What a turn promises is what the microphone hears once it's been turned.
  claim if result is some(turn) {
    turn.aim == turned(mic.aim, turn.degrees)
      and hear(setup, mic).separation() == some(turn.before)
      and hear(setup, Mic { ..mic, aim: turn.aim }).separation() == some(turn.after)
  }

  // The wanted player gains on the worst leak, and on all the leaks together.
  claim if result is some(turn) {
    turn.after.over_worst > turn.before.over_worst and turn.after.over_all > turn.before.over_all
  }

  claim if result is some(turn) { gains_enough(turn.before, turn.after) }

  // If any whole turn would do, one is suggested, and none is better.
  claim if hear(setup, mic) returns was
      and was.wanted is some(own)
      and was.separation() returns some(before) {
    every degrees in -179..=180 {
      aim = turned(mic.aim, degrees)
      if not (own.path.cosine_off_axis(aim, mic.tilt) < 0.707_106_781_186)
          and hear(setup, Mic { ..mic, aim }) returns now
          and now.separation() returns some(after)
          and gains_enough(before, after) {
        result is some(turn) and is_as_good(turn, degrees, after)
      }
    }
  }

  // In the players' own levels: some leak was closer to the wanted player than any is afterward.
  claim if result is some(turn) {
    was = hear(setup, mic)
    now = hear(setup, Mic { ..mic, aim: turn.aim })
    was.wanted is some(own_before) and now.wanted is some(own_after) and any worst in was.leaks {
      every leak in now.leaks {
        own_after.level.units - leak.level.units > own_before.level.units - worst.level.units
      }
    }
  }

  // No turn points the microphone away from its player.
  claim if result is some(turn) and hear(setup, mic).wanted is some(own) {
    not (own.path.cosine_off_axis(turn.aim, mic.tilt) < 0.707_106_781_186)
  }

  wanted = try setup.wanted_by(mic)
  paths = paths_to(setup, mic.position())
  before = try rank(paths, wanted, mic.pattern, mic.aim, mic.tilt).separation()
  var best: Turn? = none
  for degrees in -179..=180 {
    aim = turned(mic.aim, degrees)
    if paths[wanted].cosine_off_axis(aim, mic.tilt) < min_cosine_off_axis { continue }
    after = rank(paths, wanted, mic.pattern, aim, mic.tilt).separation()
      else panic("the aim hid a player")
    if not is_worthwhile(before, after) { continue }
    turn = Turn { degrees, aim, before, after }
    if best is some(other) and other.merit() >= turn.merit() { continue }
    best = turn
  }

  best
}

// Half a decibel on the worst leak, and a tenth on all the leaks.
spec fn gains_enough(before: Separation, after: Separation) -> Bool {
  after.over_worst.units - before.over_worst.units >= 50
    and after.over_all.units - before.over_all.units >= 10
}

// Whether `turn` is at least as good as a turn of these degrees that gives `rival`.
spec fn is_as_good(turn: Turn, degrees: Int, rival: Separation) -> Bool {
  if turn.after.over_worst != rival.over_worst { return turn.after.over_worst > rival.over_worst }
  if turn.after.over_all != rival.over_all { return turn.after.over_all > rival.over_all }
  turn.degrees.abs() <= degrees.abs()
}
