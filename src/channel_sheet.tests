import ./samples { trio }

test "each microphone has a row, with its place and its delay" {
  rows = csv.rows(encode(trio()), ',').map(row => row.join("|"))
  expect rows[1..] == [
    "1|Mic 1|Drums|cardioid|2.00|3.30|0|0.30|168|3.50|2||48000|20|",
    "2|Mic 2|Drums|cardioid|2.00|4.50|0|1.50|0|0.00|||48000|20|",
    "3|Mic 3|Voice|cardioid|6.00|3.00|180|0.20|0|0.00|||48000|20|",
    "4|Mic 4||omni|4.00|5.50|0||||||48000|20|",
  ]
}

test "a name can't break a row or run as a formula" {
  var band = trio()
  (band.mics[0].name, band.mics[0].notes) = ("=1+1", `12", pad in`)
  row = csv.rows(encode(band), ',')[1]
  expect row.size == headings.size and row[1] == "'=1+1" and row.last() == `12", pad in`
}
