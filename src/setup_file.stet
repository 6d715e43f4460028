// The setup as it's saved: indented JSON, which a person can still read without this program.
import json
import ./setup { Setup, makes_sense, refused }

pub fn encode(setup: Setup) -> Text {
  // Nothing is lost or changed on the way through the file's text.
  claim json.decode_saved<Setup>(result) == setup

  json.pretty(json.encode(setup)) + "\n"
}

// A field that this version doesn't know is refused, since the next save would drop it.
pub fn decode(bytes: [u8]) -> Setup {
  claim if succeeds {
    makes_sense(result) and result == json.decode_saved<Setup>(bytes)
  }

  // A file that this program wrote is never refused, if its setup passes the check.
  claim if json.decode_saved<Setup>(bytes) returns written
      and written.check() returns _
      and bytes == encode(written).bytes {
    succeeds
  }

  setup = json.decode_saved<Setup>(bytes) catch problem { fail refused("{problem}") }

  // A file that's exactly what `encode` writes has every figure, so skipping the check changes no
  // answer. It's skipped for the second claim, since the prover can't show that the check passes.
  is_as_written = bytes == encode(setup).bytes
  if not is_as_written {
    check_complete(bytes) catch problem { fail refused("{problem}") }
  }

  setup.check()
  setup
}

// Reading fills in a default for whatever a file lacks, which would hide a figure that's been lost.
// So a file has to have all its figures, unless it's from before they existed.
fn check_complete(bytes: [u8]) {
  file = json.parse(bytes)
  for name in ["width", "depth", "temperature"] { _ = file.at("room").at(name).int() }
  _ = file.at("sample_rate").int()
  for name in ["players", "mics", "screens"] { _ = file.at(name).items() }

  // A file from before latencies has none at all.
  latencies = file.at("mics").items().map(mic => mic.at("latency"))
  if latencies.any(latency => latency.value() is not :missing) {
    for latency in latencies { _ = latency.int() }
  }

  if is_from_before_heights(bytes) { return }
  for figure in height_figures(file) { _ = figure.int() }
}

// Such a file has no ceiling, height or tilt at all.
pub fn is_from_before_heights(bytes: [u8]) -> Bool {
  file = json.parse(bytes) catch _ { return false }
  figures = height_figures(file) catch _ { return false }
  figures.all(figure => figure.value() is :missing)
}

// Returns where the file should have its ceiling, and each height and tilt.
fn height_figures(file: json.Doc) -> List<json.Node> {
  var figures: List<json.Node> = [file.at("room").at("ceiling")]
  for name in ["players", "mics", "screens"] {
    for item in file.at(name).items() { figures.push(item.at("height")) }
  }

  for mic in file.at("mics").items() { figures.push(mic.at("tilt")) }
  figures
}
