import ./model
import ./samples { Sketch, trio }

test "the list is in channel order, with a delay for each microphone on a player" {
  var band = trio()
  band.mics.reverse()
  [close, far, _, room] = lines(band) else panic("there are four")
  expect close == Line {
    mic: trio().mics[0],
    player: "Drums",
    distance: "0.30",
    delay_samples: "168",
    delay_ms: "3.50",
    waits_for: "2",
  }

  expect far.delay_samples == "0" and far.waits_for == ""
  expect room == Line { mic: trio().mics[3] }
}

test "a microphone that hears its player from behind is marked for inversion" {
  var band = trio()
  band.mics[0].aim = 180
  band.mics[0].pattern = each(:figure_8, :hypercardioid)
  band.mics[1].aim = 180
  expect lines(band).map(one => copy one.polarity) == ["invert", "", "", ""]
}

test "a delay takes the same time at any sample rate, to the nearest sample" {
  (sample_rate, samples, ms) =
    each((8_000, "28", "3.50"), (44_100, "154", "3.49"), (192_000, "671", "3.49"))
  close = lines(Setup { ..trio(), sample_rate })[0]
  expect close.delay_samples == samples and close.delay_ms == ms
}

fn figure(text: Str) -> F64 { text.to_float() else panic("{text} isn't a number") }

test "what's written for each channel agrees with a plain model" (sketch: Sketch) {
  band = sketch.setup()
  listed = lines(band)
  expect listed.map(one => one.mic.channel) == band.mics.map(mic => mic.channel).sorted()
  for one in listed {
    mic = one.mic
    player = band.players.first_where(other => mic.wanted == some(other.name)) else {
      expect one == Line { mic }
      continue
    }

    expect one.player == player.name
    expect (figure(one.distance) - model.metres_between(player, mic)).abs() <= 0.0051

    // Whichever unit the engineer sets the delay in, it lines up with the last to hear the player.
    group = band.mics.filter(other => other.wanted == mic.wanted)
    times = group.map(other => model.seconds_between(band, player, other))
    last = times.max_by(time => time) else panic("it's in its own group")
    early = last - model.seconds_between(band, player, mic)
    samples = F64(one.delay_samples.parse_digits(10) else panic("it isn't a whole number"))
    expect (samples - early * F64(band.sample_rate)).abs() <= 0.51
    expect (figure(one.delay_ms) - 1000.0 * samples / F64(band.sample_rate)).abs() <= 0.0051

    awaited = group.find_where(other => "{other.channel}" == one.waits_for)
    if samples == 0.0 {
      expect one.waits_for == ""
    } else {
      expect awaited is some(at) and last - times[at] < 1e-8
    }

    // At a null, rounding decides.
    response = model.response(mic, model.cosine_off_axis(player, mic))
    if response < -0.002 { expect one.polarity == "invert" }
    if response > 0.0 { expect one.polarity == "" }
  }
}
