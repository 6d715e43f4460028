// Delays that line up the microphones which share an instrument.
import ./geometry { Micrometres }
import ./setup { Mic, Setup }
import ./sound { speed_of_sound }

// `farthest` is the microphone that this one waits for, which may be itself.
pub data Delay { samples: Int, farthest: Mic }

// Returns the delay for a microphone of this setup, or none if it isn't on any player.
pub fn delay_for(setup: Setup, mic: Mic) -> Delay? {
  require setup.mics.has(mic)

  // Every microphone that's on a player gets a delay, and it's never negative.
  claim (result is none) == (setup.wanted_by(mic) is none)
  claim if result is some(delay) { delay.samples >= 0 }

  // It waits for the farthest microphone on the same player.
  claim if result is some(delay) {
    setup.mics.has(delay.farthest) and delay.farthest.wanted == mic.wanted
  }

  claim if result is some(delay) {
    every other in setup.mics {
      if other.wanted == mic.wanted { due(setup, other, 0) <= due(setup, delay.farthest, 0) }
    }
  }

  // It lands within half a sample of that one.
  claim if result is some(delay) {
    error = due(setup, mic, delay.samples) - due(setup, delay.farthest, 0)
    2 * error.abs() <= one_sample(setup)
  }

  source = setup.players[try setup.wanted_by(mic)].position()
  var farthest = mic
  for other in setup.mics {
    is_farther = source.distance_to(other.position()) > source.distance_to(farthest.position())
    if other.wanted == mic.wanted and is_farther { farthest = other }
  }

  head_start = source.distance_to(farthest.position()) - source.distance_to(mic.position())
  Delay { samples: samples_in(setup, head_start), farthest }
}

// Returns the whole number of samples that's nearest to the time sound takes to go this far.
fn samples_in(setup: Setup, distance: Micrometres) -> Int {
  speed = speed_of_sound(setup.room.temperature)
  (2 * distance * setup.sample_rate + speed) / (2 * speed)
}

// When the wanted player's sound leaves a channel that has this delay. The unit is so small that
// nothing has to be rounded.
pub spec fn due(setup: Setup, mic: Mic, delay: Int) -> Int {
  wanted = setup.wanted_by(mic) else return 0
  setup.players[wanted].position().distance_to(mic.position()) * setup.sample_rate
    + delay * one_sample(setup)
}

pub spec fn one_sample(setup: Setup) -> Int { speed_of_sound(setup.room.temperature) }

// Once they're delayed, no two microphones on one player are more than a sample apart.
pub proof fn a_group_is_in_step(setup: Setup, first: Mic, second: Mic) {
  require setup.mics.has(first), setup.mics.has(second), first.wanted == second.wanted

  claim if delay_for(setup, first) is some(one) and delay_for(setup, second) is some(other) {
    apart = due(setup, first, one.samples) - due(setup, second, other.samples)
    apart.abs() <= one_sample(setup)
  }
}
