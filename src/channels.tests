import ./samples { trio }

test "the list is in channel order, with a delay for each microphone on a player" {
  var band = trio()
  band.mics.reverse()
  [close, far, _, room] = lines(band) else panic("there are four")
  expect close == Line {
    mic: trio().mics[0],
    player: "Drums",
    distance: "0.30",
    delay_samples: "168",
    delay_ms: "3.50",
    waits_for: "2",
  }

  expect far.delay_samples == "0" and far.waits_for == ""
  expect room == Line { mic: trio().mics[3] }
}

test "a microphone that hears its player from behind is marked for inversion" {
  var band = trio()
  band.mics[0].aim = 180
  band.mics[0].pattern = each(:figure_8, :hypercardioid)
  band.mics[1].aim = 180
  expect lines(band).map(one => copy one.polarity) == ["invert", "", "", ""]
}
