// What each microphone hears: the player that it's for, and all the others as leaks.
import ./geometry { Bearing, Tilt }
import ./pattern { Decibels, Pattern, decibels }
import ./setup { Latency, Mic, Setup }
import ./sound { Milliseconds, SoundPath, paths_to, speed_of_sound, travel_time }

// One player's sound in one microphone. `player` is a position in the setup's players.
pub data Arrival { player: Size, path: SoundPath, level: Decibels }

// A room microphone has no `wanted`, so it has everyone in `leaks`.
pub data Hearing { wanted: Arrival?, leaks: List<Arrival> }

pub fn hear(setup: Setup, mic: Mic) -> Hearing {
  // The wanted player is the one that the microphone names.
  claim (result.wanted is none) == setup.players.all(player => mic.wanted != some(player.name))
  claim if result.wanted is some(own) {
    own.player < setup.players.size and mic.wanted == some(setup.players[own.player].name)
  }

  claim result.wanted?.player == setup.wanted_by(mic)

  // Every other player of the setup is a leak, once, and nothing else is.
  claim every player in 0..setup.players.size {
    result.leaks.count(leak => leak.player == player)
      == if result.wanted is some(own) and own.player == player { 0 } else { 1 }
  }

  claim every leak in result.leaks { leak.player < setup.players.size }

  // The loudest leak comes first.
  claim every i in 1..result.leaks.size { result.leaks[i - 1].level >= result.leaks[i].level }

  // Each sound comes along its own player's path, and through this microphone's pattern and axis.
  claim if result.wanted is some(own) {
    identical(own.path, paths_to(setup, mic.position())[own.player])
      and own.level == own.path.heard_by(mic.pattern, mic.aim, mic.tilt)
  }

  claim every leak in result.leaks {
    identical(leak.path, paths_to(setup, mic.position())[leak.player])
      and leak.level == leak.path.heard_by(mic.pattern, mic.aim, mic.tilt)
  }

  rank(paths_to(setup, mic.position()), setup.wanted_by(mic), mic.pattern, mic.aim, mic.tilt)
}

// No level, path or ranking depends on the microphone's latency, or on any other microphone.
pub proof fn a_latency_is_not_heard(setup: Setup, mic: Mic, latency: Latency, mics: List<Mic>) {
  claim identical(hear(Setup { ..setup, mics }, Mic { ..mic, latency }), hear(setup, mic))
}

// Like `hear`, for a caller that tries several aims along the same paths.
pub fn rank(
  paths: [SoundPath],
  wanted: Size?,
  pattern: Pattern,
  aim: Bearing,
  tilt: Tilt,
) -> Hearing {
  // The loudest leak comes first.
  claim every i in 1..result.leaks.size { result.leaks[i - 1].level >= result.leaks[i].level }

  // Everyone but the wanted player is a leak, once.
  claim every player in 0..paths.size {
    result.leaks.count(leak => leak.player == player) == if wanted == some(player) { 0 } else { 1 }
  }

  // The wanted player is kept apart.
  claim if wanted is some(player) and player < paths.size {
    result.wanted is some(own) and own.player == player
  } else {
    result.wanted is none
  }

  // Each has its own path's level.
  claim if result.wanted is some(own) {
    own.level == paths[own.player].heard_by(pattern, aim, tilt)
  }

  claim every leak in result.leaks {
    leak.player < paths.size
      and wanted != some(leak.player)
      and leak.level == paths[leak.player].heard_by(pattern, aim, tilt)
  }

  var own: Arrival? = none, leaks = List<Arrival>()
  for player, path in paths {
    invariant every other in 0..paths.size {
      leaks.count(leak => leak.player == other)
        == if other < player and wanted != some(other) { 1 } else { 0 }
    }

    arrival = Arrival { player, path, level: path.heard_by(pattern, aim, tilt) }
    if wanted == some(player) { own = arrival } else { leaks.push(arrival) }
  }

  leaks.sort_with((first, second) => first.level > second.level)
  Hearing { wanted: own, leaks }
}

// How far the wanted player is above the loudest leak, and above all the leaks together.
pub data Separation { over_worst: Decibels, over_all: Decibels }

// Returns none if nobody is wanted, or nobody leaks.
pub fn Hearing.separation(self) -> Separation? {
  claim (result is none) == (@wanted is none or @leaks.is_empty())
  claim if result is some(found) and @wanted is some(own) {
    found.over_worst.units == own.level.units - @leaks[0].level.units
  }

  wanted = try @wanted
  worst = try @leaks.first()

  // Different players' sounds add by their power. Taking that relative to the loudest keeps it
  // from underflowing, however many screens there are.
  var power = 0.0
  for leak in @leaks { power += F64(10).pow(F64(leak.level - worst.level) / 10.0) }
  over_worst = wanted.level - worst.level
  Separation { over_worst, over_all: over_worst - decibels(10.0 * power.log10()) }
}

// The wanted player is no further above the worst leak than above any other.
pub proof fn no_leak_is_above_the_worst(
  paths: [SoundPath],
  wanted: Size,
  pattern: Pattern,
  aim: Bearing,
  tilt: Tilt,
  player: Size,
) {
  require wanted < paths.size, player < paths.size, player != wanted

  claim if rank(paths, wanted, pattern, aim, tilt) returns hearing
      and hearing.separation() returns some(found)
      and paths[wanted].heard_by(pattern, aim, tilt) returns own
      and paths[player].heard_by(pattern, aim, tilt) returns leak {
    found.over_worst.units <= own.units - leak.units
  }
}

// Returns the position of each microphone, with the worst leak's first and those that have no
// separation last.
pub fn mics_by_worst_leak(setup: Setup) -> List<Size> {
  separations = setup.mics.map(mic => hear(setup, mic).separation())
  List.filled_by(setup.mics.size, at => Size(at)).sorted_by(at => {
    if separations[at] is some(found) { (false, found.over_worst.units) } else { (true, 0) }
  })
}

// One player's leak into a microphone that's on someone else.
pub data Spill { mic: Mic, leak: Arrival, over_wanted: Decibels }

// Returns where this player leaks, the worst first.
pub fn spills_from(setup: Setup, player: Size) -> List<Spill> {
  spills = setup.mics.filter_map(mic => {
    hearing = hear(setup, mic)
    leak = try hearing.leaks.first_where(one => one.player == player)
    some(Spill { mic, leak, over_wanted: leak.level - (try hearing.wanted).level })
  })

  spills.sorted_by(spill => -spill.over_wanted)
}

// The time since the sound was played.
pub fn Arrival.time(self, setup: Setup) -> Milliseconds {
  travel_time(@path.distance, speed_of_sound(setup.room.temperature))
}

// The time since the sound reached the nearest of that player's own microphones, before any delay.
// This is what colours the sound when the two are mixed. It's none if the player has none.
pub fn Arrival.lag(self, setup: Setup) -> Milliseconds? {
  player = setup.players[@player]
  nearest =
    try setup.mics_on(player).map(mic => player.position().distance_to(mic.position())).min()
  travel_time(@path.distance - nearest, speed_of_sound(setup.room.temperature))
}
