// The panel beside the plot, which describes whatever is selected.
import extra/term_ui as ui
import extra/tui { Style, display_width, truncate }
import ./delays { delay_for }
import ./geometry { Ray, metres }
import ./leaks { Hearing, hear, spills_from }
import ./setup { Item, Mic, Player, Screen, Setup }
import ./styles { faint, mic_style, player_style, screen_style, wanted_style, worst_style }
import ./turns { suggest_turn }
import ./words

pub fn show(setup: Setup, selected: Item?) {
  match selected {
    some(:player(index)) => player_details(setup, index)
    some(:mic(index)) => mic_details(setup, setup.mics[index])
    some(:screen(index)) => screen_details(setup, index)
    none => ui.text("""
      The room is empty.

      Press p to add a player, m to put a microphone on that player, and g to roll in a screen.
      """)
  }
}

// A row with a figure at its right, which always keeps its room. `left` fills the rest.
fn with_figure(figure: Str, style: Style, left: fn()) {
  ui.row(style: style, () => {
    left()
    ui.label(" {figure}")
  })
}

// A name, with two numbers at the right. The name is cut short if there's no room for it.
fn columns(name: Str, first: Str, second: Str, style: Style = Style {}) {
  figures = "{first.pad_start(6)} {second.pad_start(6)}"
  with_figure(figures, style, () => ui.label(name, width: :fill))
}

fn mic_details(setup: Setup, mic: Mic) {
  hearing = hear(setup, mic)
  ui.label("{mic.channel} {mic.name}", style: mic_style)
  ui.label("{mic.pattern.label}, aimed at {mic.aim}°")
  ui.label("at {words.place(mic.at)}")
  ui.label("{words.height(mic.height)}, tilt {mic.tilt}°")
  if not mic.notes.is_empty() { ui.label(mic.notes, style: faint) }
  if mic.latency > 0 { ui.label("Latency {words.latency(mic.latency)}") }
  if delay_for(setup, mic) is some(delay) and delay.samples > 0 {
    ui.text("Delay {delay.samples.with_noun("sample", "samples")} for ch {delay.awaited.channel}")
  }

  ui.label("")
  if hearing.wanted is some(wanted) {
    columns("Wanted", "dB", "ms", faint)
    columns(
      setup.players[wanted.player].name,
      words.level(wanted.level),
      "{wanted.time(setup)}",
      wanted_style,
    )
    ui.label("")
  }

  if hearing.separation() is not none { turn_advice(setup, mic) }
  leak_list(setup, hearing)
}

fn turn_advice(setup: Setup, mic: Mic) {
  if suggest_turn(setup, mic) is some(turn) {
    for index, (change, _) in words.turn(turn) {
      ui.label("{if index == 0 { "t:" } else { "  " }} {change}", style: Style { bold: true })
    }

    ui.label("worst leak {words.change(turn.before.over_worst, turn.after.over_worst)}")
    ui.label("all leaks  {words.change(turn.before.over_all, turn.after.over_all)}")
  } else {
    ui.label("No turn would help.", style: faint)
  }

  ui.label("")
}

fn leak_list(setup: Setup, hearing: Hearing) {
  if hearing.leaks.is_empty() { return ui.label("Nobody else is playing.", style: faint) }
  is_on_player = hearing.wanted is not none
  columns(if is_on_player { "Leaks, vs wanted" } else { "Room mic hears" }, "dB", "ms", faint)
  for rank, leak in hearing.leaks {
    screened = if leak.path.screen_loss > 0 { "■ " } else { "" }
    style = if rank == 0 and is_on_player { worst_style } else { Style {} }
    name = screened + setup.players[leak.player].name
    columns(name, words.leak_level(hearing, leak), "{leak.time(setup)}", style)
  }
}

fn player_details(setup: Setup, index: Size) {
  player = setup.players[index]
  ui.label(player.name, style: player_style)
  ui.label("{player.loudness} dB at 1 m")
  ui.label("at {words.place(player.at)}")
  ui.label(words.height(player.height))
  ui.label("")

  own = setup.mics_on(player).sorted_by(mic => mic.channel)
  if own.is_empty() {
    ui.label("No microphone yet.", style: faint)
  } else {
    columns("Microphones", "m", "delay", faint)
  }

  for mic in own {
    delay = delay_for(setup, mic) else panic("it's on this player")
    columns(
      "{mic.channel} {mic.name}",
      words.distance(player.position().distance_to(mic.position())),
      "{delay.samples}",
    )
  }

  spills = spills_from(setup, index)
  if spills.is_empty() { return }
  ui.label("")
  columns("Leaks into", "dB", "ms", faint)
  for spill in spills {
    columns(
      "{spill.mic.channel} {spill.mic.name}",
      words.difference(spill.over_wanted),
      "{spill.leak.time(setup)}",
    )
  }
}

fn screen_details(setup: Setup, index: Size) {
  screen = setup.screens[index]
  ui.label("Screen {index + 1}", style: screen_style)
  ui.label("{metres(screen.width)} m wide, facing {screen.facing}°")
  ui.label("at {words.place(screen.at)}")
  ui.label("{metres(screen.height)} m tall")
  ui.label("")

  // No other page has these paths, so they scroll if there are too many.
  ui.component("screen {index}", () => {
    ui.scroll("paths", takes_focus: false, () => {
      ui.with_size(height: :fit, (width, _) => screen_paths(setup, screen, width))
    })
  })
}

// The rows are texts and not labels, so that one with no room even for its channel wraps.
fn screen_paths(setup: Setup, screen: Screen, width: Size) {
  mics = setup.mics_by_channel()
  (caught, passing_over) = crossings(screen, setup.players, mics)

  ui.label("Takes {screen.loss} dB off", style: faint)
  for path in caught {
    if path.is_own() {
      ui.text(own_path_warning(path, width), style: worst_style)
    } else {
      ui.text(leak_in(path, width))
    }
  }

  if caught.is_empty() { ui.label(why_nothing_is_caught(passing_over)) }
  if passing_over.is_empty() { return }
  ui.label("")
  with_figure("needs", faint, () => ui.label("Passing over it", width: :fill))
  for path in passing_over {
    figure = "{metres(path.height_to_catch)} m"
    leak = leak_in(path, width - figure.size - 1)
    with_figure(figure, Style {}, () => ui.text(leak, width: :fill))
  }
}

// A path from a player to a microphone that crosses a screen, as seen from above.
data Crossing { player: read Player, mic: read Mic, height_to_catch: Int }

fn Crossing.is_own(self) -> Bool { @mic.wanted == some(@player.name) }

// Returns the paths that go through the screen, and the leaks that pass over it.
fn crossings(screen: Screen, players: [Player], mics: [Mic]) -> (List<Crossing>, List<Crossing>) {
  span = screen.span()
  var caught = List<Crossing>(), passing_over = List<Crossing>()
  for player in players {
    for mic in mics {
      ray = Ray { from: player.position(), to: mic.position() }
      height_to_catch = ray.height_to_catch(span) else continue
      path = Crossing { player, mic, height_to_catch }
      if ray.goes_through(span, screen.height) {
        caught.push(path)
      } else if not path.is_own() {
        passing_over.push(path)
      }
    }
  }

  (caught, passing_over)
}

fn why_nothing_is_caught(passing_over: [Crossing]) -> Str {
  if passing_over.is_empty() { "nothing: no path crosses it" } else { "nothing: it's too low" }
}

fn own_path_warning(path: Crossing, width: Int) -> Text {
  warning = " in its own ch {path.mic.channel}!"
  cut_to(path.player.name, width - warning.size) + warning
}

// The channel says which microphone it is, so that one's name is the first to be cut short.
fn leak_in(path: Crossing, width: Int) -> Text {
  channel = " in {path.mic.channel} "
  start = cut_to(path.player.name, width - channel.size - 1) + channel
  start + cut_to(path.mic.name, width - display_width(start))
}

// However little room there is, an ellipsis is left to stand for the name.
fn cut_to(name: Str, width: Int) -> Text { truncate(name, max(width, 1)) }
