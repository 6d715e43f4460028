import ./samples { Sketch, raised_quartet, trio, with_latencies }
import ./setup { Refusal }

test "a setup reads back as it was" (sketch: Sketch) {
  band = Setup { ..sketch.setup(), title: `Ras "Café" \ 1974` }
  expect decode(encode(band)) == band
}

// Later versions have to keep reading this.
test "a file from the first version is recalled" {
  band = decode(
    `{"title":"Old","notes":"","room":{"width":500,"depth":400,"temperature":29},`
      + `"sample_rate":44100,"players":[{"name":"Bass","at":{"x":1,"y":2},"loudness":100}],`
      + `"mics":[{"channel":4,"name":"Ribbon","at":{"x":1,"y":32},"aim":5,"pattern":"figure_8",`
      + `"wanted":"Bass","notes":"pad in"}],`
      + `"screens":[{"at":{"x":200,"y":200},"facing":90,"width":120,"loss":10}]}`
  )
  expect band.room.temperature == 29 and band.sample_rate == 44_100
  expect band.mics[0].pattern == :figure_8 and band.wanted_by(band.mics[0]) == 0
  expect band.screens[0].facing == 90

  // It had no heights.
  expect band.room.ceiling == 300 and band.screens[0].height == 300
  expect band.players[0].height == 100 and band.mics[0].height == 100 and band.mics[0].tilt == 0

  // Nor had it latencies.
  expect band.mics[0].latency == 0
}

test "a damaged file is refused" {
  (good, bad) = each(
    (`"aim": 180`, `"aim": 360`),
    (`"x": 600`, `"x": 900`),
    (`"tilt": 0`, `"tilt": 91`),
    (`"latency": 0`, `"latency": -1`),
    (`"latency": 0`, `"latency": 2.5`),
    (`"latency": 0`, `"latency": 10000`),
    (`"latency": 0`, `"latency": null`),
    (`"height": 100`, `"height": 301`),
    (`"ceiling": 300`, `"ceiling": 299`),
    (`"wanted": "Voice"`, `"wanted": "Tuba"`),
    (`"title"`, `"heading"`),
    ("]\n}", ""),
  )
  expect decode(encode(trio()).replace(good, bad)) fails Refusal { .. }
}

test "a file that has lost its sample rate isn't recalled at another" {
  damaged = encode(Setup { ..trio(), sample_rate: 96_000 }).replace(`"sample_rate": 96000,`, "")
  expect decode(damaged) fails Refusal { .. }
}

// Returns each way for one field, at any depth, to go missing or become null, with its name.
fn losses(whole: json.Tree) -> List<(Text, json.Tree)> {
  var found = List<(Text, json.Tree)>()
  if whole is :list(items) {
    for at, item in items {
      for (name, rest) in losses(item) {
        found.push((name, :list(items[..at] + [rest] + items[at + 1..])))
      }
    }
  }

  if whole is :object(fields) {
    for at, field in fields.names {
      var damaged = copy whole
      for (name, rest) in losses(fields.values[at]) + [(Text(field), json.Tree.null)] {
        _ = damaged.put(field, rest)
        found.push((name, damaged))
      }

      _ = damaged.remove(field)
      found.push((field, damaged))
    }
  }

  found
}

test "no figure or list that a file has lost is made up" {
  band = each(trio(), raised_quartet(), Setup {})
  whole = json.Tree.read_json(encode(band)) else panic("it's JSON")
  expect not losses(whole).is_empty()
  for (name, damaged) in losses(whole) {
    // Words can be left out, and a room microphone is written with no `wanted`.
    if name is "title" | "notes" | "wanted" { continue }

    // An empty room without its ceiling is just what was saved before heights.
    if band == Setup {} and not damaged.json().contains("ceiling") and name == "ceiling" {
      expect decode(damaged.json()) == band
      continue
    }

    expect decode(damaged.json()) fails Refusal { .. }
  }
}

test "a file that an editor has rewritten is still recalled" {
  text = encode(trio())
  expect decode(each("\u{feff}{text}", text.replace("\n", "\r\n"), json.encode(trio()))) == trio()
}

test "a file that has only one of its heights, its tilts and its ceiling is damaged" {
  var lines = encode(trio()).lines().map(line => Text(line))
  figures = List.filled_by(lines.size, at => at).filter(at => {
    [`"ceiling"`, `"height"`, `"tilt"`].any(name => lines[at].contains(name))
  })

  expect figures.size == 13
  kept = each(0..13)
  for index, at in figures {
    if index != kept { lines[at] = "" }
  }

  expect decode(lines.join("\n")) fails Refusal { .. }
  lines[figures[kept]] = ""
  expect decode(lines.join("\n")) == trio()
}

test "a file gives every microphone's latency or none, with heights or without" {
  band = with_latencies(trio(), [30, 0, 9999, 1])
  var text = encode(band)
  if each(false, true) {
    text = text.lines()
      .filter(line => not [`"ceiling"`, `"height"`, `"tilt"`].any(name => line.contains(name)))
      .join("\n")
  }

  var lost = 0
  for mic in band.mics {
    if each(false, true) { continue }
    text = text.replace("\"latency\": {mic.latency},", "")
    lost += 1
  }

  match lost {
    0 => { expect decode(text) == band }
    4 => { expect decode(text) == trio() }
    else => { expect decode(text) fails Refusal { .. } }
  }
}
