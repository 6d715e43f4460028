// The setup as it's saved: indented JSON, which a person can still read without this program.
import json
import ./setup { Setup, makes_sense, refused }

pub fn encode(setup: Setup) -> Text {
  // Nothing is lost or changed on the way through the file's text.
  claim json.decode_saved<Setup>(result) == setup

  json.pretty(json.encode(setup)) + "\n"
}

// A field that this version doesn't know is refused, since the next save would drop it.
pub fn decode(bytes: [u8]) -> Setup {
  claim if succeeds {
    makes_sense(result) and result == json.decode_saved<Setup>(bytes)
  }

  // A setup that passes the check is never refused.
  claim if json.decode_saved<Setup>(bytes) returns written and written.check() returns _ {
    succeeds
  }

  setup = json.decode_saved<Setup>(bytes) catch problem { fail refused("{problem}") }
  setup.check()
  setup
}
