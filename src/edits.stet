// Changes to one thing on the floor. Each is made on a draft, which the editor then checks.
import ./geometry { Point, turned }
import ./leaks { hear }
import ./pattern { Pattern }
import ./placing { facing }
import ./setup { Item, Mic, Setup, WholeDecibels, refused }
import ./turns { suggest_turn }

pub fn move_by(edit setup: Setup, item: Item, right: Int, down: Int) {
  from = setup.place_of(item)
  to = Point { x: from.x + right, y: from.y + down }
  match item {
    :player(index) => setup.players[index].at = to
    :mic(index) => setup.mics[index].at = to
    :screen(index) => setup.screens[index].at = to
  }
}

// Raises a player, a microphone or a screen's top.
pub fn raise_by(edit setup: Setup, item: Item, centimetres: Int) {
  match item {
    :player(index) => setup.players[index].height += centimetres
    :mic(index) => setup.mics[index].height += centimetres
    :screen(index) => setup.screens[index].height += centimetres
  }
}

pub fn turn_by(edit setup: Setup, item: Item, degrees: Int) {
  match item {
    :player(_) => fail refused("A player sounds the same in every direction.")
    :mic(index) => setup.mics[index].aim = turned(setup.mics[index].aim, degrees)
    :screen(index) => setup.screens[index].facing = turned(setup.screens[index].facing, degrees)
  }
}

// Stops at straight up and straight down.
pub fn tilt_by(edit setup: Setup, item: Item, degrees: Int) {
  edit mic = setup.mics[mic_index(item)]
  mic.tilt = (mic.tilt + degrees).clamp(-90, 90)
}

// Changes a player's loudness or a screen's loss.
pub fn change_level(edit setup: Setup, item: Item, decibels: Int) {
  match item {
    :player(index) => add_decibels(edit setup.players[index].loudness, decibels)
    :screen(index) => add_decibels(edit setup.screens[index].loss, decibels)
    :mic(_) => fail refused("Select a player or a screen first.")
  }
}

fn add_decibels(edit level: WholeDecibels, decibels: Int) {
  level = WholeDecibels.of(level + decibels) else fail refused("A level runs from 0 to 194 dB.")
}

// A microphone whose player is removed becomes a room microphone.
pub fn remove(edit setup: Setup, item: Item) {
  match item {
    :player(index) => {
      retarget(edit setup, setup.players[index].name, none)
      setup.players.remove(index)
    }
    :mic(index) => setup.mics.remove(index)
    :screen(index) => setup.screens.remove(index)
  }
}

// Points every microphone that's on the player called `name` at `successor`.
pub fn retarget(edit setup: Setup, name: Str, successor: Text?) {
  for edit mic in setup.mics {
    if mic.wanted == some(name) { mic.wanted = successor }
  }
}

fn mic_index(item: Item) -> Size {
  :mic(index) = item else fail refused("Select a microphone first.")
  index
}

pub fn next_pattern(edit setup: Setup, item: Item) {
  edit mic = setup.mics[mic_index(item)]
  mic.pattern = Pattern.all[(Int(mic.pattern) + 1) % Pattern.all.size]
}

// Goes through the players in order, and then to nobody.
pub fn next_wanted(edit setup: Setup, item: Item) {
  index = mic_index(item)
  next = if setup.wanted_by(setup.mics[index]) is some(current) { current + 1 } else { 0 }
  setup.mics[index].wanted = setup.players.get(next).map(player => copy player.name)
}

pub fn aim_at_wanted(edit setup: Setup, item: Item) {
  index = mic_index(item)
  wanted = setup.wanted_by(setup.mics[index]) else fail refused("It isn't on any player.")
  target = setup.players[wanted].position()
  edit mic = setup.mics[index]
  is_above_or_below = mic.at == target.at and mic.height != target.height
  if not is_above_or_below { mic.aim = facing(mic.at, target.at) }
  mic.tilt = mic.position().direction_to(target).map(direction => direction.nearest_tilt()) else 0
}

pub fn take_suggested_turn(edit setup: Setup, item: Item) {
  // The wanted player ends up further above the leaks, and nothing changes but where that one
  // microphone points.
  claim if succeeds {
    item is :mic(at)
      and hear(old setup, (old setup).mics[at]).separation() is some(before)
      and hear(setup, setup.mics[at]).separation() is some(after)
      and after.over_worst > before.over_worst
      and after.over_all > before.over_all
  }

  claim setup == Setup { ..old setup, mics: setup.mics }
    and setup.mics.size == (old setup).mics.size
  claim every at, mic in (old setup).mics {
    now = setup.mics[at]
    now
      == if succeeds and item == :mic(at) {
        Mic { ..mic, aim: now.aim, tilt: now.tilt }
      } else {
        mic
      }
  }

  index = mic_index(item)
  turn = suggest_turn(setup, setup.mics[index]) else fail refused("No turn would help.")
  setup.mics[index].aim = turn.aim
  setup.mics[index].tilt = turn.tilt
}
