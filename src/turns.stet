// Finds the turn that best keeps the worst leak out of a microphone.
import ./geometry { Bearing, Tilt, turned }
import ./leaks { Separation, hear, no_leak_is_above_the_worst, rank }
import ./pattern { Decibels }
import ./setup { Mic, Setup }
import ./sound { SoundPath, paths_to }

// Any further off axis than 45°, a real microphone spoils the tone of the player that it's for. The
// cosine is rounded down, so that exactly 45° is allowed.
const min_cosine_off_axis = 0.707_106_781_186

// A smaller gain against the worst leak isn't worth the walk into the room, or a second change.
const min_gain_over_worst: Decibels = 0.5

// This is well above what rounding can add, so the gain is real.
const min_gain_over_all: Decibels = 0.1

// `degrees` is positive for a clockwise turn, and `degrees_up` is the change of tilt. `aim` and
// `tilt` are where the microphone then points.
pub data Turn {
  degrees: Int,
  degrees_up: Int,
  aim: Bearing,
  tilt: Tilt,
  before: Separation,
  after: Separation,
}

// The worst leak matters most, then all the leaks together, then that the turn is small, and then
// that little of it is tilt.
fn Turn.merit(self) -> (Decibels, Decibels, Int, Int) {
  (@after.over_worst, @after.over_all, -(@degrees.abs() + @degrees_up.abs()), -@degrees_up.abs())
}

// Tries every whole degree of direction and tilt, and returns none if no turn is worthwhile.
pub fn suggest_turn(setup: Setup, mic: Mic) -> Turn? {
  // What a turn promises is what the microphone hears once it's been turned.
  claim if result is some(turn) {
    turn.aim == turned(mic.aim, turn.degrees)
      and turn.tilt == mic.tilt + turn.degrees_up
      and hear(setup, mic).separation() == some(turn.before)
      and hear(setup, Mic { ..mic, aim: turn.aim, tilt: turn.tilt }).separation()
        == some(turn.after)
  }

  // The wanted player gains on the worst leak, and on all the leaks together.
  claim if result is some(turn) { gains_enough(turn.before, turn.after) }

  // If any whole turn would do, one is suggested, and none is to be preferred.
  claim if hear(setup, mic) returns was
      and was.wanted is some(own)
      and was.separation() returns some(before) {
    every degrees in -179..=180 {
      every tilt in -90..=90 {
        aim = turned(mic.aim, degrees)
        if not (own.path.cosine_off_axis(aim, tilt) < 0.707_106_781_186)
            and hear(setup, Mic { ..mic, aim, tilt }) returns now
            and now.separation() returns some(after)
            and gains_enough(before, after) {
          result is some(turn) and holds_its_own(turn, degrees, tilt - mic.tilt, after)
        }
      }
    }
  }

  // In the players' own levels: some leak was closer to the wanted player than any is afterward.
  claim if result is some(turn) {
    was = hear(setup, mic)
    now = hear(setup, Mic { ..mic, aim: turn.aim, tilt: turn.tilt })
    was.wanted is some(own_before) and now.wanted is some(own_after) and any worst in was.leaks {
      every leak in now.leaks {
        own_after.level.units - leak.level.units > own_before.level.units - worst.level.units
      }
    }
  }

  // No turn points the microphone away from its player.
  claim if result is some(turn) and hear(setup, mic).wanted is some(own) {
    not (own.path.cosine_off_axis(turn.aim, turn.tilt) < 0.707_106_781_186)
  }

  wanted = try setup.wanted_by(mic)
  paths = paths_to(setup, mic.position())
  before = try rank(paths, wanted, mic.pattern, mic.aim, mic.tilt).separation()
  search = Search { paths, wanted, mic, before, changes_both: false, to_beat: before.over_worst }
  of_one = search.best()
  to_beat = of_one?.after.over_worst else before.over_worst
  Search { ..search, changes_both: true, to_beat }.best() else of_one
}

// A search among the turns that change both the direction and the tilt, or among those that don't.
// `wanted` is a position in `paths`, and `before` is what the microphone hears as it stands.
data Search {
  paths: [SoundPath],
  wanted: Size,
  mic: read Mic,
  before: Separation,
  changes_both: Bool,
  // The separation from the worst leak that a turn has to gain on.
  to_beat: Decibels,
}

fn Search.best(self) -> Turn? {
  require @wanted < @paths.size

  claim @may_suggest(result)
  claim every degrees in -179..=180 {
    every tilt in -90..=90 { @does_justice_to(result, degrees, tilt) }
  }

  (own, pattern) = (@paths[@wanted], @mic.pattern)
  var best: Turn? = none, last_worst: Size? = none
  for degrees in -179..181 {
    invariant @may_suggest(best) and @is_a_leak(last_worst)
    invariant every done in -179..degrees {
      every tilt in -90..91 { @does_justice_to(best, done, tilt) }
    }

    aim = turned(@mic.aim, degrees)
    for tilt in -90..91 {
      invariant every done in -179..degrees {
        every other in -90..91 { @does_justice_to(best, done, other) }
      }

      invariant every done in -90..tilt { @does_justice_to(best, degrees, done) }

      if (degrees != 0 and tilt != @mic.tilt) != @changes_both { continue }
      if own.cosine_off_axis(aim, tilt) < min_cosine_off_axis { continue }
      needed = best?.after.over_worst else (@to_beat + min_gain_over_worst)

      // There are too many turns to rank all the leaks for each. Most are ruled out by the one leak
      // that was worst at the last try.
      if last_worst is some(player) {
        over_leak = own.heard_by(pattern, aim, tilt) - @paths[player].heard_by(pattern, aim, tilt)
        proof no_leak_is_above_the_worst(@paths, @wanted, pattern, aim, tilt, player)
        if over_leak < needed { continue }
      }

      hearing = rank(@paths, @wanted, pattern, aim, tilt)
      after = hearing.separation() else panic("the aim hid a player")
      last_worst = hearing.leaks[0].player
      if after.over_worst < needed { continue }
      if after.over_all < @before.over_all + min_gain_over_all { continue }
      turn = Turn { degrees, degrees_up: tilt - @mic.tilt, aim, tilt, before: @before, after }
      if best is some(other) and other.merit() >= turn.merit() { continue }
      best = turn
    }
  }

  best
}

spec fn Search.is_a_leak(self, player: Size?) -> Bool {
  if player is some(at) { at < @paths.size and at != @wanted } else { true }
}

// This turn is of the kind that's searched for, and keeps the wanted player near the axis.
spec fn Search.allows(self, degrees: Int, tilt: Int) -> Bool {
  -179 <= degrees <= 180
    and -90 <= tilt <= 90
    and @wanted < @paths.size
    and (degrees != 0 and tilt != @mic.tilt) == @changes_both
    and not (@paths[@wanted].cosine_off_axis(turned(@mic.aim, degrees), tilt) < min_cosine_off_axis)
}

spec fn Search.is_worthwhile(self, after: Separation) -> Bool {
  gains_enough(Separation { ..@before, over_worst: @to_beat }, after)
}

spec fn Search.may_suggest(self, best: Turn?) -> Bool {
  turn = best else return true
  @allows(turn.degrees, turn.tilt)
    and @is_worthwhile(turn.after)
    and turn.aim == turned(@mic.aim, turn.degrees)
    and turn.tilt == @mic.tilt + turn.degrees_up
    and turn.before == @before
    and rank(@paths, @wanted, @mic.pattern, turn.aim, turn.tilt) returns _
    and rank(@paths, @wanted, @mic.pattern, turn.aim, turn.tilt).separation() returns _
    and rank(@paths, @wanted, @mic.pattern, turn.aim, turn.tilt).separation() == some(turn.after)
}

// If this other turn would do, `best` is at least as good.
spec fn Search.does_justice_to(self, best: Turn?, degrees: Int, tilt: Int) -> Bool {
  if @allows(degrees, tilt)
      and rank(@paths, @wanted, @mic.pattern, turned(@mic.aim, degrees), tilt) returns now
      and now.separation() returns some(rival)
      and @is_worthwhile(rival) {
    best is some(turn) and is_as_good(turn, degrees, tilt - @mic.tilt, rival)
  }
}

// Half a decibel on the worst leak, and a tenth on all the leaks.
spec fn gains_enough(before: Separation, after: Separation) -> Bool {
  after.over_worst.units - before.over_worst.units >= 50
    and after.over_all.units - before.over_all.units >= 10
}

// Whether `turn` may be chosen over a turn of these degrees that gives `rival`. Changing both has
// to gain half a decibel more on the worst leak than changing one, and is chosen if it does.
spec fn holds_its_own(turn: Turn, degrees: Int, degrees_up: Int, rival: Separation) -> Bool {
  changes_both = turn.degrees != 0 and turn.degrees_up != 0
  if changes_both == (degrees != 0 and degrees_up != 0) {
    return is_as_good(turn, degrees, degrees_up, rival)
  }

  lead = turn.after.over_worst.units - rival.over_worst.units
  if changes_both { lead >= 50 } else { lead > -50 }
}

// Whether `turn` is at least as good as a turn of these degrees that gives `rival`.
spec fn is_as_good(turn: Turn, degrees: Int, degrees_up: Int, rival: Separation) -> Bool {
  if turn.after.over_worst != rival.over_worst { return turn.after.over_worst > rival.over_worst }
  if turn.after.over_all != rival.over_all { return turn.after.over_all > rival.over_all }
  (size, rival_size) =
    (turn.degrees.abs() + turn.degrees_up.abs(), degrees.abs() + degrees_up.abs())
  size < rival_size or (size == rival_size and turn.degrees_up.abs() <= degrees_up.abs())
}
