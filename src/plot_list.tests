import ./plot_reader { character_width, labels, page_height }
import ./plot_sheet { encode }
import ./samples { raised_quartet, trio, with_latencies }

// Returns the list below the plot. A name's entry is what's beside it, down to the next name.
fn entries(page: Str) -> List<Text> {
  texts = labels(page, "").filter(((_, (x, y))) => x > 60.0 and y > 800.0)
  names = ["player", "mic", "screen"]
    .flat_map(class => labels(page, class))
    .filter(((_, (x, y))) => x == 60.0 and y > 800.0)
  var rows = List<Text>()
  for index, (name, (_, top)) in names {
    bottom = names.get(index + 1).map(((_, (_, y))) => y) else F64.infinity()
    beside = texts.filter(((_, (_, y))) => top <= y < bottom).map(((text, _)) => Text(text.trim()))
    rows.push("{name}: {beside.join(" ")}")
  }

  rows
}

test "the page gives the measurements for setting up again" {
  page = encode(trio())
  expect page.contains("at 2.00, 3.00 m · 1.00 m high · 110 dB at 1 m")
  expect entries(page).has(
    "1 Mic 1: at 2.00, 3.30 m · 1.00 m high · cardioid, aimed at 0°, tilt 0° · 0.30 m from Drums"
      + " · delay 168 samples"
  )
  expect page.contains(
    "from 5.40, 2.00 m to 6.60, 2.00 m · 1.20 m wide · 3.00 m tall · takes off 10 dB"
  )
}

test "the page lists every measurement, delay and inversion under its own name" {
  page = encode(raised_quartet())
  expect page.contains(
    "The room is 7.90 × 7.00 m, with a 3.45 m ceiling. Delays are for 44100 Hz and 31 °C."
  )

  expect entries(page) == [
    "Drums: at 1.50, 2.00 m · 0.80 m high · 105 dB at 1 m",
    "Bass: at 7.00, 1.50 m · 0.45 m high · 100 dB at 1 m",
    "Horn: at 7.20, 5.60 m · 1.30 m high · 97 dB at 1 m",
    "Voice: at 4.30, 4.00 m · 1.62 m high · 82 dB at 1 m",
    "2 Kit near: at 1.70, 2.40 m · 0.60 m high · figure-8, aimed at 150°, tilt -25°"
      + " · 0.49 m from Drums · delay 180 samples · invert polarity Pad",
    "5 Bell: at 6.90, 5.20 m · 1.22 m high · hypercardioid, aimed at 143°, tilt 7°"
      + " · 0.51 m from Horn",
    "7 Vocal: at 4.50, 3.85 m · 1.68 m high · cardioid, aimed at 200°, tilt -12°"
      + " · 0.26 m from Voice",
    "9 Room: at 0.80, 6.40 m · 2.90 m high · omni, aimed at 45°, tilt -90°",
    "12 Kit far: at 2.60, 1.20 m · 2.15 m high · supercardioid, aimed at 234°, tilt -40°"
      + " · 1.92 m from Drums",
    "S1: from 3.43, 2.49 m to 2.57, 3.71 m · 1.50 m wide · 1.20 m tall · takes off 12 dB",
    "S2: from 1.93, 1.44 m to 2.17, 1.76 m · 0.40 m wide · 1.85 m tall · takes off 3 dB",
  ]

  // None of it falls off the bottom of the page.
  height = page_height(page)
  expect labels(page, "").all(((_, (_, y))) => y < height)
}

test "the page gives each latency that isn't 0, and the delay that allows for it" {
  listed = entries(encode(with_latencies(trio(), [200, 0, 1, 9999])))[3..7]
  expect listed.map(entry => Text(entry.cut_text("tilt 0° · ").1 else entry)) == [
    "0.30 m from Drums · latency 200 samples",
    "1.50 m from Drums · delay 32 samples",
    "0.20 m from Voice · latency 1 sample",
    "latency 9999 samples",
  ]
}

test "notes and a long title are written out in full" {
  var band = Setup { ..trio(), title: "Sunday ".repeat(8) + "night", notes: "Fans off" }
  band.mics[0].notes = "Pad in"
  for text in [band.title, "Fans off", "Pad in"] { expect encode(band).contains(text) }
}

test "a note in capitals isn't cut off at the edge of the page" {
  var band = trio()
  band.mics[0].notes = "RIBBON MICROPHONE ON THE LOW STAND, KEEP THE WINDOW AND THE DOOR SHUT, "
    + "AND NEVER SWITCH ON PHANTOM POWER"
  for (text, (x, _)) in labels(encode(band), "") {
    expect x + 14.0 * character_width * F64(text.trim().char_count()) <= 1000.0
  }
}
