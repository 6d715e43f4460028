// What each key does.
import extra/tui { Key, Mods }
import ./app { Command, Page }

// The selection can't be seen on the other pages, so only the floor has keys that change it.
pub fn command(page: Page, key: Key, mods: Mods) -> Command? {
  on_any_page(key, mods) else if page == :floor { on_the_floor(key, mods) } else { none }
}

table on_any_page(key: Key, mods: Mods) -> Command? {
  :char('1') | :plain => :show(:floor)
  :char('2') | :plain => :show(:leaks)
  :char('3') | :plain => :show(:channels)
  :char('r') | :plain => :edit_room
  :char('s') | :plain => :save
  :char('q') | :plain => :quit
  :char('?') | :plain => :open(:help)
  _          | _      => none
}

table on_the_floor(key: Key, mods: Mods) -> Command? {
  :char('p')               | :plain => :open(:instruments)
  :char('m')               | :plain => :add_mic
  :char('g')               | :plain => :add_screen
  :enter                   | :plain => :edit_selected
  :char('x') or :delete    | :plain => :remove
  :tab                     | :plain => :select(1)
  :tab                     | :shift => :select(-1)
  :left or :char('h')      | :plain => :move(-1, 0)
  :down or :char('j')      | :plain => :move(0, 1)
  :up or :char('k')        | :plain => :move(0, -1)
  :right or :char('l')     | :plain => :move(1, 0)
  :char('K')               | :plain => :raise(1)
  :char('J')               | :plain => :raise(-1)
  :char('[')               | :plain => :turn(-1)
  :char(']')               | :plain => :turn(1)
  :char('}')               | :plain => :tilt(1)
  :char('{')               | :plain => :tilt(-1)
  :char('+') or :char('=') | :plain => :change_level(1)
  :char('-')               | :plain => :change_level(-1)
  :char('c')               | :plain => :next_pattern
  :char('w')               | :plain => :next_wanted
  :char('a')               | :plain => :aim_at_wanted
  :char('t')               | :plain => :take_suggested_turn
  :char('f')               | :plain => :next_stride
  :char('z')               | :plain => :zoom(1)
  :char('Z')               | :plain => :zoom(-1)
  :char('u')               | :plain => :undo
  :char('U')               | :plain => :redo
  _                        | _      => none
}

pub const help: List<(Text, Text)> = [
  ("p  m  g", "add a player, a microphone or a screen (gobo)"),
  ("Tab  Shift-Tab", "select the next or the previous thing"),
  ("arrows  h j k l", "move it"),
  ("K  J", "raise or lower it, or a screen's top"),
  ("[  ]", "turn it anticlockwise or clockwise"),
  ("}  \{", "tilt a microphone up or down"),
  ("f", "change how far those keys move and turn"),
  ("+  -", "change a player's loudness or a screen's loss"),
  ("PgUp  PgDn", "scroll a screen's list of paths"),
  ("c", "change a microphone's pickup pattern"),
  ("w  a", "change its wanted player, or aim at that player"),
  ("t", "take the suggested turn"),
  ("Enter", "type its name, notes and exact numbers"),
  ("x  Delete", "remove it"),
  ("u  U", "undo or redo"),
  ("z  Z", "zoom in or out"),
  ("r", "set the title, room, temperature and sample rate"),
  ("1  2  3", "show the floor, all the leaks or the channel list"),
  ("s  q", "save, or quit"),
]
