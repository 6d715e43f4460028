// The channel list: what to set on the desk for each microphone.
import ./delays { delay_for }
import ./leaks { hear }
import ./setup { Mic, Setup }
import ./sound { Milliseconds }
import ./words

// A channel as it's written out. What doesn't apply to a room microphone is empty.
pub data Line {
  mic: Mic,
  player: Text = "",
  distance: Text = "",
  delay_samples: Text = "",
  delay_ms: Text = "",
  // The channel that this one is delayed to match.
  waits_for: Text = "",
  // "invert" if the wanted player is in a rear lobe, which would cancel the group's other channels.
  polarity: Text = "",
}

pub fn lines(setup: Setup) -> List<Line> {
  // Every microphone has its line.
  claim result.size == setup.mics.size
  claim every mic in setup.mics { result.has(line(setup, mic)) }

  setup.mics_by_channel().map(mic => line(setup, mic))
}

pub fn line(setup: Setup, mic: Mic) -> Line {
  require setup.mics.has(mic)

  // What's written out is the delay that's proved to line the group up.
  claim result.mic == mic
  claim if delay_for(setup, mic) is some(delay) {
    result.delay_samples == "{delay.samples}"
      and result.waits_for == if delay.samples == 0 { "" } else { "{delay.awaited.channel}" }
  } else {
    result == Line { mic }
  }

  wanted = hear(setup, mic).wanted else return Line { mic }
  delay = delay_for(setup, mic) else panic("it's on a player")
  delay_ms = Milliseconds.from_ratio(1000 * delay.samples, setup.sample_rate, :half_up)
    else panic("a delay is a few seconds at most")
  is_inverted = mic.pattern.response(wanted.path.cosine_off_axis(mic.aim, mic.tilt)) < -0.001
  Line {
    mic,
    player: setup.players[wanted.player].name,
    distance: words.distance(wanted.path.distance),
    delay_samples: "{delay.samples}",
    delay_ms: "{delay_ms}",
    waits_for: if delay.samples > 0 { "{delay.awaited.channel}" } else { "" },
    polarity: if is_inverted { "invert" } else { "" },
  }
}

// What the delays were worked out for.
pub fn conditions(setup: Setup) -> Text {
  "Delays are for {setup.sample_rate} Hz and {setup.room.temperature} °C."
}
