// A plain model of direct sound, in floats and metres, which calls none of the program's acoustics.
import ./setup { Mic, Player, Screen, Setup }

pub fn metres_between(player: Player, mic: Mic) -> F64 {
  (x, y, z) = (player.at.x - mic.at.x, player.at.y - mic.at.y, player.height - mic.height)
  F64(x * x + y * y + z * z).sqrt() / 100.0
}

pub fn seconds_between(setup: Setup, player: Player, mic: Mic) -> F64 {
  metres_between(player, mic) / (331.3 * (1.0 + F64(setup.room.temperature) / 273.15).sqrt())
}

// When the player's sound reaches the recorder through this microphone, in samples, with no delay.
pub fn samples_to_recorder(setup: Setup, player: Player, mic: Mic) -> F64 {
  seconds_between(setup, player, mic) * F64(setup.sample_rate) + F64(mic.latency)
}

// Follows the path in the screen's own axes. It's none if the path comes within a centimetre or so
// of the screen's edge or top, or ends on its face, where rounding decides.
fn is_in_the_way(screen: Screen, player: Player, mic: Mic) -> Bool? {
  (along_1, out_1) = in_axes_of(screen, player.at.x, player.at.y)
  (along_2, out_2) = in_axes_of(screen, mic.at.x, mic.at.y)
  half = F64(screen.width) / 2.0
  if min(along_1, along_2) > half + 1.0 or max(along_1, along_2) < -half - 1.0 { return false }
  if min(out_1, out_2) > 1.0 or max(out_1, out_2) < -1.0 { return false }
  if min(out_1.abs(), out_2.abs()) <= 1.0 { return none }

  slope = (along_2 - along_1) / (out_2 - out_1)
  past_edge = (along_1 - out_1 * slope).abs() - half
  if past_edge.abs() <= 1.0 + slope.abs() { return none }
  if past_edge > 0.0 { return false }

  climb = F64(mic.height - player.height) / (out_2 - out_1)
  over_top = F64(player.height - screen.height) - out_1 * climb
  if over_top.abs() < climb.abs() { none } else { over_top <= 0.0 }
}

fn in_axes_of(screen: Screen, x: Int, y: Int) -> (F64, F64) {
  (right, down) = (F64(x - screen.at.x), F64(y - screen.at.y))
  angle = F64(screen.facing).to_radians()
  (right * angle.cos() + down * angle.sin(), right * angle.sin() - down * angle.cos())
}

pub fn cosine_off_axis(player: Player, mic: Mic) -> F64 {
  if player.at == mic.at and player.height == mic.height { return 1.0 }
  aim = F64(mic.aim).to_radians()
  ahead = F64(player.at.x - mic.at.x) * aim.sin() - F64(player.at.y - mic.at.y) * aim.cos()
  tilt = F64(mic.tilt).to_radians()
  (ahead * tilt.cos() + F64(player.height - mic.height) * tilt.sin()) / 100.0
    / metres_between(player, mic)
}

// This is negative in a rear lobe.
pub fn response(mic: Mic, cosine: F64) -> F64 {
  match mic.pattern {
    :omni => 1.0
    :subcardioid => 0.7 + 0.3 * cosine
    :cardioid => (1.0 + cosine) / 2.0
    :supercardioid => 0.366 + 0.634 * cosine
    :hypercardioid => (1.0 + 3.0 * cosine) / 4.0
    :figure_8 => cosine
  }
}

fn sensitivity(player: Player, mic: Mic) -> F64 {
  max(response(mic, cosine_off_axis(player, mic)).abs(), F64(10).pow(-25.0 / 20.0))
}

// Returns the player's level in the microphone, or none if rounding decides whether a screen is in
// the way.
pub fn level(setup: Setup, player: Player, mic: Mic) -> F64? {
  pressure = sensitivity(player, mic) / max(metres_between(player, mic), 0.01)
  var total = F64(player.loudness) + 20.0 * pressure.log10()
  for screen in setup.screens {
    if try is_in_the_way(screen, player, mic) { total -= F64(screen.loss) }
  }

  total
}
