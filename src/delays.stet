// Delays that line up the microphones which share an instrument.
import ./geometry { Micrometres, Position }
import ./setup { Mic, Setup }
import ./sound { speed_of_sound }

// `awaited` is the microphone that this one waits for, which may be itself.
pub data Delay { samples: Int, awaited: Mic }

// Returns the delay for a microphone of this setup, or none if it isn't on any player.
pub fn delay_for(setup: Setup, mic: Mic) -> Delay? {
  require setup.mics.has(mic)

  // Every microphone that's on a player gets a delay, and it's never negative.
  claim (result is none) == (setup.wanted_by(mic) is none)
  claim if result is some(delay) { delay.samples >= 0 }

  // It waits for a microphone on the same player.
  claim if result is some(delay) {
    setup.mics.has(delay.awaited) and delay.awaited.wanted == mic.wanted
  }

  // That one is the last to reach the recorder, and the delay makes up the difference.
  claim if result is some(delay) {
    any farthest in setup.mics {
      farthest.wanted == mic.wanted
        and is_farthest(setup, farthest)
        and makes_up_for(setup, farthest, mic, delay)
    }
  }

  // With no latencies, it waits for the farthest, and lands within half a sample of it. A tie is
  // rounded up, so only one delay will do.
  claim if result is some(delay) and has_no_latency(setup, mic) {
    error = due(setup, mic, delay.samples) - due(setup, delay.awaited, 0)
    is_farthest(setup, delay.awaited) and -one_sample(setup) < 2 * error <= one_sample(setup)
  }

  source = setup.players[try setup.wanted_by(mic)].position()
  var farthest = mic
  for done, other in setup.mics {
    invariant setup.mics.has(farthest) and farthest.wanted == mic.wanted
    invariant every seen in setup.mics[..done] {
      if seen.wanted == mic.wanted {
        source.distance_to(seen.position()) <= source.distance_to(farthest.position())
      }
    }

    is_farther = source.distance_to(other.position()) > source.distance_to(farthest.position())
    if other.wanted == mic.wanted and is_farther { farthest = other }
  }

  // A latency can make a nearer microphone the last. It can't be brought forward, so the others
  // wait for it.
  var awaited = farthest, last = lateness(setup, source, farthest, farthest)
  for done, other in setup.mics {
    invariant last == lateness(setup, source, farthest, awaited)
    invariant if has_no_latency(setup, mic) { awaited == farthest }
    invariant every seen in setup.mics[..done] {
      if seen.wanted == mic.wanted { lateness(setup, source, farthest, seen) <= last }
    }

    // None is later than its latency, which saves working out most of the distances again.
    if other.wanted != mic.wanted or other.latency <= last { continue }
    late = lateness(setup, source, farthest, other)
    if late > last { (awaited, last) = (other, late) }
  }

  Delay { samples: last - lateness(setup, source, farthest, mic), awaited }
}

// Returns when a sound reaches the recorder through `mic`, in whole samples after it reaches the
// place where `farthest` stands.
fn lateness(setup: Setup, source: Position, farthest: Mic, mic: Mic) -> Int {
  head_start = source.distance_to(farthest.position()) - source.distance_to(mic.position())
  mic.latency - samples_in(setup, head_start)
}

// Returns the whole number of samples that's nearest to the time sound takes to go this far.
fn samples_in(setup: Setup, distance: Micrometres) -> Int {
  speed = speed_of_sound(setup.room.temperature)
  (2 * distance * setup.sample_rate + speed) / (2 * speed)
}

// When the wanted player's sound leaves a channel that has this delay. The unit is so small that
// nothing has to be rounded.
pub spec fn due(setup: Setup, mic: Mic, delay: Int) -> Int {
  wanted = setup.wanted_by(mic) else return 0
  setup.players[wanted].position().distance_to(mic.position()) * setup.sample_rate
    + (mic.latency + delay) * one_sample(setup)
}

// No microphone on the same player is farther from it in space.
spec fn is_farthest(setup: Setup, mic: Mic) -> Bool {
  wanted = setup.wanted_by(mic) else return false
  source = setup.players[wanted].position()
  every other in setup.mics {
    if other.wanted == mic.wanted {
      source.distance_to(other.position()) <= source.distance_to(mic.position())
    }
  }
}

spec fn makes_up_for(setup: Setup, farthest: Mic, mic: Mic, delay: Delay) -> Bool {
  wanted = setup.wanted_by(mic) else return false
  source = setup.players[wanted].position()
  last = lateness(setup, source, farthest, delay.awaited)
  delay.samples == last - lateness(setup, source, farthest, mic) and every other in setup.mics {
    if other.wanted == mic.wanted { lateness(setup, source, farthest, other) <= last }
  }
}

// No microphone on the same player has a latency.
spec fn has_no_latency(setup: Setup, mic: Mic) -> Bool {
  every other in setup.mics {
    if other.wanted == mic.wanted { other.latency == 0 }
  }
}

pub spec fn one_sample(setup: Setup) -> Int { speed_of_sound(setup.room.temperature) }

// Once they're delayed, each microphone is within half a sample of its player's farthest.
pub proof fn each_lines_up_with_the_farthest(setup: Setup, mic: Mic, farthest: Mic) {
  require setup.mics.has(mic), setup.mics.has(farthest), mic.wanted == farthest.wanted
  require is_farthest(setup, farthest)

  claim if delay_for(setup, mic) is some(own) and delay_for(setup, farthest) is some(other) {
    error = due(setup, mic, own.samples) - due(setup, farthest, other.samples)
    -one_sample(setup) < 2 * error <= one_sample(setup)
  }

  wanted = setup.wanted_by(mic) else return
  own = delay_for(setup, mic) else return
  other = delay_for(setup, farthest) else return
  source = setup.players[wanted].position()
  head_start = source.distance_to(farthest.position()) - source.distance_to(mic.position())
  prove setup.wanted_by(farthest) == some(wanted)
  prove samples_in(setup, 0) == 0
  prove makes_up_for(setup, farthest, mic, own)
  prove makes_up_for(setup, farthest, farthest, other)

  // Both are brought up to the same last channel, so only the head start's rounding is left.
  prove mic.latency + own.samples
    == farthest.latency + other.samples + samples_in(setup, head_start)
}

// Once they're delayed, no two microphones on one player are more than a sample apart.
pub proof fn a_group_is_in_step(setup: Setup, first: Mic, second: Mic) {
  require setup.mics.has(first), setup.mics.has(second), first.wanted == second.wanted

  claim if delay_for(setup, first) is some(one) and delay_for(setup, second) is some(other) {
    apart = due(setup, first, one.samples) - due(setup, second, other.samples)
    apart.abs() <= one_sample(setup)
  }

  if delay_for(setup, first) is none { return }

  // The group has a farthest microphone, and both are within half a sample of that one.
  prove any farthest in setup.mics {
    farthest.wanted == first.wanted and is_farthest(setup, farthest)
  }

  prove every farthest in setup.mics {
    if farthest.wanted == first.wanted
        and is_farthest(setup, farthest)
        and delay_for(setup, first) is some(one)
        and delay_for(setup, second) is some(other) {
      (due(setup, first, one.samples) - due(setup, second, other.samples)).abs()
        <= one_sample(setup)
    }
  } by {
    if farthest.wanted == first.wanted and is_farthest(setup, farthest) {
      each_lines_up_with_the_farthest(setup, first, farthest)
      each_lines_up_with_the_farthest(setup, second, farthest)
    }
  }
}

// No group is held back more than it has to be: the microphone that's waited for has no delay.
pub proof fn the_awaited_has_no_delay(setup: Setup, mic: Mic) {
  require setup.mics.has(mic)

  claim if delay_for(setup, mic) is some(own) and delay_for(setup, own.awaited) is some(other) {
    other.samples == 0
  }
}
