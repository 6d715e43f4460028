import ./samples { quartet, raised_quartet, trio, with_latencies }

test "each microphone has a row, with its place and its delay" {
  rows = csv.rows(encode(trio()), ',').map(row => row.join("|"))
  expect rows[1..] == [
    "1|Mic 1|Drums|cardioid|2.00|3.30|1.00|0|0|0.30|0|168|3.50|2||48000|20|",
    "2|Mic 2|Drums|cardioid|2.00|4.50|1.00|0|0|1.50|0|0|0.00|||48000|20|",
    "3|Mic 3|Voice|cardioid|6.00|3.00|1.00|180|0|0.20|0|0|0.00|||48000|20|",
    "4|Mic 4||omni|4.00|5.50|1.00|0|0||0|||||48000|20|",
  ]
}

test "a name can't break a row or run as a formula" {
  var band = trio()
  (band.mics[0].name, band.mics[0].notes) = ("=1+1", `12", pad in`)
  row = csv.rows(encode(band), ',')[1]
  expect row.size == headings.size and row[1] == "'=1+1" and row.last() == `12", pad in`
}

test "each figure is under its heading, and a rear lobe is marked for inversion" {
  sheet = encode(quartet())
  expect sheet.starts_with("\u{feff}")
  expect csv.rows(sheet, ',').map(row => row.join("|")) == [
    "Channel|Microphone|Player|Pattern|From left wall (m)|From top wall (m)|Height (m)|"
      + "Aim (degrees)|Tilt (degrees)|Distance (m)|Latency (samples)|Delay (samples)|Delay (ms)|"
      + "Waits for channel|Polarity|Sample rate (Hz)|Temperature (C)|Notes",
    "2|Kit near|Drums|figure-8|1.70|2.40|1.00|150|0|0.45|0|115|2.61|12|invert|44100|31|Pad",
    "5|Bell|Horn|hypercardioid|6.90|5.20|1.00|143|0|0.50|0|0|0.00|||44100|31|",
    "7|Vocal|Voice|cardioid|4.50|3.85|1.00|200|0|0.25|0|0|0.00|||44100|31|",
    "9|Room||omni|0.80|6.40|1.00|45|0||0|||||44100|31|",
    "12|Kit far|Drums|supercardioid|2.60|1.20|1.00|234|0|1.36|0|0|0.00|||44100|31|",
  ]
}

test "each microphone has its own height and tilt, and a downward tilt is a plain number" {
  expect csv.rows(encode(raised_quartet()), ',')[1..].map(row => row[6..9].join("|"))
    == ["0.60|150|-25", "1.22|143|7", "1.68|200|-12", "2.90|45|-90", "2.15|234|-40"]
}

test "each microphone has its own latency, and a room microphone still has no delay" {
  band = with_latencies(quartet(), [1, 64, 30, 0, 9999])
  expect csv.rows(encode(band), ',')[1..].map(row => row[10..14].join("|"))
    == ["30|149|3.38|12", "0|0|0.00|", "1|0|0.00|", "9999|||", "64|0|0.00|"]
}
