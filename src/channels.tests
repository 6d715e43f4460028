import ./model
import ./samples { Sketch, trio, without_latencies }
import ./turns { suggest_turn }

test "the list is in channel order, with a delay for each microphone on a player" {
  var band = trio()
  band.mics.reverse()
  [close, far, _, room] = lines(band) else panic("there are four")
  expect close == Line {
    mic: trio().mics[0],
    player: "Drums",
    distance: "0.30",
    delay_samples: "168",
    delay_ms: "3.50",
    waits_for: "2",
  }

  expect far.delay_samples == "0" and far.waits_for == ""
  expect room == Line { mic: trio().mics[3] }
}

test "a microphone that hears its player from behind is marked for inversion" {
  var band = trio()
  band.mics[0].aim = 180
  band.mics[0].pattern = each(:figure_8, :hypercardioid)
  band.mics[1].aim = 180
  expect lines(band).map(one => copy one.polarity) == ["invert", "", "", ""]
}

test "a delay takes the same time at any sample rate, to the nearest sample" {
  (sample_rate, samples, ms) =
    each((8_000, "28", "3.50"), (44_100, "154", "3.49"), (192_000, "671", "3.49"))
  close = lines(Setup { ..trio(), sample_rate })[0]
  expect close.delay_samples == samples and close.delay_ms == ms
}

fn figure(text: Str) -> F64 { text.to_float() else panic("{text} isn't a number") }

fn written_delay(listed: [Line], mic: Mic) -> F64 {
  found = listed.first_where(one => one.mic == mic) else panic("it has no line")
  F64(found.delay_samples.parse_digits(10) else panic("it isn't a whole number"))
}

test "what's written for each channel agrees with a plain model" (sketch: Sketch) {
  band = each(without_latencies(sketch.setup()), sketch.setup())
  listed = lines(band)
  expect listed.map(one => one.mic.channel) == band.mics.map(mic => mic.channel).sorted()
  for one in listed {
    mic = one.mic
    player = band.players.first_where(other => mic.wanted == some(other.name)) else {
      expect one == Line { mic }
      continue
    }

    expect one.player == player.name
    expect (figure(one.distance) - model.metres_between(player, mic)).abs() <= 0.0051

    // Whichever unit the engineer sets the delay in, it lines up with the last to hear the player.
    group = band.mics.filter(other => other.wanted == mic.wanted)
    times = group.map(other => model.seconds_between(band, player, other))
    farthest = group.find_max_by(other => model.seconds_between(band, player, other))
      else panic("it's in its own group")
    delays = group.map(other => written_delay(listed, other))
    lined_up = model.samples_to_recorder(band, player, group[farthest]) + delays[farthest]
    samples = written_delay(listed, mic)
    expect (model.samples_to_recorder(band, player, mic) + samples - lined_up).abs() <= 0.51
    expect delays.any(delay => delay == 0.0)
    expect (figure(one.delay_ms) - 1000.0 * samples / F64(band.sample_rate)).abs() <= 0.0051

    awaited = group.find_where(other => "{other.channel}" == one.waits_for)
    if samples == 0.0 {
      expect one.waits_for == ""
    } else {
      at = awaited else panic("it waits for nothing in its group")
      expect delays[at] == 0.0
      if delays[farthest] == 0.0 { expect times[farthest] - times[at] < 1e-8 }
    }

    // At a null, rounding decides.
    response = model.response(mic, model.cosine_off_axis(player, mic))
    if response < -0.002 { expect one.polarity == "invert" }
    if response > 0.0 { expect one.polarity == "" }
  }
}

test "a latency changes no level, leak time, polarity or suggested turn" (sketch: Sketch) {
  (band, plain) = (sketch.setup(), without_latencies(sketch.setup()))
  for at, mic in band.mics {
    (heard, was) = (hear(band, mic), hear(plain, plain.mics[at]))
    expect heard == was
    expect heard.leaks.map(leak => (leak.time(band), leak.lag(band)))
      == was.leaks.map(leak => (leak.time(plain), leak.lag(plain)))
    expect line(band, mic).polarity == line(plain, plain.mics[at]).polarity
  }

  // The search is slow, so it's tried for one microphone.
  if band.mics.is_empty() { return }
  expect suggest_turn(band, band.mics[0]) == suggest_turn(plain, plain.mics[0])
}
