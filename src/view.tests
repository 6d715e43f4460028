test "the screen shows the room's size and the keys" {
  var setup = Setup {}, session = ui.Session.new((80, 24))
  frame = session.render((edit provider) => with ui.View = edit provider { show(edit setup) })
  expect frame.text().contains("8.00 × 6.00 m") and frame.text().contains("quit")
}
