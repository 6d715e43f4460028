// The channel list as a CSV file.
import csv
import ./channels
import ./geometry { metres }
import ./setup { Setup }

const headings: List<Text> = [
  "Channel", "Microphone", "Player", "Pattern", "From left wall (m)", "From top wall (m)",
  "Height (m)", "Aim (degrees)", "Tilt (degrees)", "Distance (m)", "Latency (samples)",
  "Delay (samples)", "Delay (ms)", "Waits for channel", "Polarity", "Sample rate (Hz)",
  "Temperature (C)", "Notes",
]

// Each row has the sample rate and the temperature, since a delay means nothing without them.
pub fn encode(setup: Setup) -> Text {
  var sheet = csv.Writer.for_people(',')
  sheet.write_row(headings)
  for line in channels.lines(setup) {
    mic = line.mic
    sheet.write_row([
      "{mic.channel}",
      mic.name,
      line.player,
      mic.pattern.label,
      metres(mic.at.x),
      metres(mic.at.y),
      metres(mic.height),
      "{mic.aim}",
      "{mic.tilt}",
      line.distance,
      "{mic.latency}",
      line.delay_samples,
      line.delay_ms,
      line.waits_for,
      line.polarity,
      "{setup.sample_rate}",
      "{setup.room.temperature}",
      mic.notes,
    ])
  }

  // Without this mark, Excel garbles accented letters.
  "\u{feff}{sheet.take_text()}"
}
