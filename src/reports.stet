// The pages that cover every microphone at once.
import extra/term_ui as ui
import extra/tui { Style }
import ./channels
import ./leaks { hear, mics_by_worst_leak }
import ./setup { Mic, Setup }
import ./styles { faint, mic_style, worst_style }
import ./turns { suggest_turn }
import ./words

data Column { title: Str, width: ui.Length, align: ui.Align = :right }

const leak_columns = [
  Column { title: "", width: :fixed(2) },
  Column { title: "Leak", width: :fill, align: :left },
  Column { title: "dB vs wanted", width: :fixed(12) },
  Column { title: "Screens dB", width: :fixed(10) },
  Column { title: "Arrives ms", width: :fixed(10) },
  Column { title: "After own mic", width: :fixed(13) },
]

// `digits` is the length of the highest channel number, which has no limit.
fn channel_columns(digits: Size) -> List<Column> {
  [
    Column { title: "Ch", width: :fixed(max(digits, 3)) },
    Column { title: "Microphone", width: :fill, align: :left },
    Column { title: "Player", width: :fill, align: :left },
    Column { title: "Pattern", width: :fixed(13), align: :left },
    Column { title: "Dist m", width: :fixed(6) },
    Column { title: "Samples", width: :fixed(7) },
    Column { title: "ms", width: :fixed(7) },
    Column { title: "To ch", width: :fixed(max(digits, 5)) },
    Column { title: "Phase", width: :fixed(6), align: :left },
  ]
}

fn table_row(columns: [Column], cells: [Text], style: Style = Style {}) {
  ui.row(gap: 1, style: style, () => {
    for index, column in columns {
      ui.label(cells[index], align: column.align, width: column.width)
    }
  })
}

// The list below keeps its last column for a scrollbar, so this leaves one too.
fn table_heading(columns: [Column]) {
  ui.row(() => {
    table_row(columns, columns.map(column => Text(column.title)), Style { bold: true })
    ui.label(" ")
  })
}

// What the leak page says of a microphone. A leak is known by its rank.
type Part = title | leak(Size) | advice

// A list first lays out as many items as it has rows. So each part is an item, or it would work out
// the turns for a great many microphones that are out of sight.
pub fn leak_page(setup: Setup) {
  var parts = List<(Size, Part)>()
  for index in mics_by_worst_leak(setup) {
    leaks = setup.players.size - if setup.mics[index].wanted is none { 0 } else { 1 }
    parts.push((index, :title))
    for rank in 0..leaks { parts.push((index, :leak(rank))) }
    parts.push((index, :advice))
  }

  table_heading(leak_columns)
  if parts.is_empty() { ui.label("There are no microphones yet.", style: faint) }
  ui.scroll_list("leaks", parts.size, at => {
    (index, part) = parts[at]
    mic = setup.mics[index]
    match part {
      :title => mic_title(mic)
      :leak(rank) => leak_row(setup, mic, rank)
      :advice => turn_advice(setup, mic)
    }
  })
}

fn mic_title(mic: Mic) {
  purpose = if mic.wanted is some(name) {
    "on {name}"
  } else {
    "on no player, so levels are in dB SPL"
  }

  ui.label("{mic.channel} {mic.name}, {purpose}", style: mic_style)
}

fn leak_row(setup: Setup, mic: Mic, rank: Size) {
  hearing = hear(setup, mic)
  leak = hearing.leaks[rank]
  cells: List<Text> = [
    "",
    setup.players[leak.player].name,
    words.leak_level(hearing, leak),
    if leak.path.screen_loss > 0 { "-{leak.path.screen_loss}" } else { "" },
    "{leak.time(setup)}",
    if leak.lag(setup) is some(lag) { "{lag}" } else { "" },
  ]

  table_row(
    leak_columns,
    cells,
    if rank == 0 and mic.wanted is not none { worst_style } else { Style {} },
  )
}

fn turn_advice(setup: Setup, mic: Mic) {
  if suggest_turn(setup, mic) is some(turn) {
    change = words.change(turn.before.over_worst, turn.after.over_worst)
    advice = words.turn(turn).map(((step, degrees)) => "   {step}, to {degrees}°").join(",\n")
    ui.text("{advice}: worst leak {change}", style: Style { bold: true })
  }

  ui.label("")
}

pub fn channel_page(setup: Setup) {
  mics = setup.mics_by_channel()
  columns = channel_columns(mics.last().map(mic => "{mic.channel}".size) else 0)
  table_heading(columns)
  if mics.is_empty() { ui.label("There are no microphones yet.", style: faint) }
  ui.scroll_list("channels", mics.size, index => {
    line = channels.line(setup, mics[index])
    table_row(columns, [
      "{line.mic.channel}",
      line.mic.name,
      line.player,
      line.mic.pattern.label,
      line.distance,
      line.delay_samples,
      line.delay_ms,
      line.waits_for,
      line.polarity,
    ])
  })

  ui.label(channels.conditions(setup))
}
