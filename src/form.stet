// The exact details of the room or of one thing in it, as text that the engineer can type over.
import ./edits
import ./geometry { Bearing, Coordinate, Height, Metres, Point, Tilt, metres }
import ./setup {
  Ceiling, Celsius, Channel, Item, Latency, Length, Mic, Player, Refusal, Room, SampleRate, Screen,
  Setup, WholeDecibels, refused,
}

pub table Field | label: Str        | unit: Str | expected: Str {
  name          | "Name"            | ""        | "text"
  notes         | "Notes"           | ""        | "text"
  channel       | "Channel"         | ""        | "a whole number from 1"
  x             | "From left wall"  | "m"       | "metres inside the room, such as 2.35"
  y             | "From top wall"   | "m"       | "metres inside the room, such as 2.35"
  height        | "Height"          | "m"       | "metres inside the room, such as 1.35"
  aim           | "Direction"       | "°"       | "whole degrees from 0 to 359"
  tilt          | "Tilt"            | "°"       | "whole degrees from -90 (straight down) to 90"
  latency       | "Latency"         | "samples" | "a whole number of samples from 0 to 9999"
  loudness      | "Loudness at 1 m" | "dB"      | "whole decibels from 0 to 194"
  loss          | "Loss"            | "dB"      | "whole decibels from 0 to 194"
  width         | "Width"           | "m"       | "metres from 0.01 to 500"
  depth         | "Depth"           | "m"       | "metres from 0.01 to 500"
  ceiling       | "Ceiling"         | "m"       | "metres from 1 to 500"
  temperature   | "Temperature"     | "°C"      | "whole degrees from -50 to 60"
  sample_rate   | "Sample rate"     | "Hz"      | "a whole number from 8000 to 768000"
}

pub data Entry { field: Field, text: Text }

// `item` is none for the room's form.
pub data Form { item: Item?, entries: List<Entry>, problem: Text = "" }

pub fn Form.new(setup: Setup, item: Item?) -> Form {
  texts = match item {
    none => room_texts(setup)
    some(:player(index)) => player_texts(setup.players[index])
    some(:mic(index)) => mic_texts(setup.mics[index])
    some(:screen(index)) => screen_texts(setup.screens[index])
  }

  Form { item, entries: texts.map(((field, text)) => Entry { field, text }) }
}

// A form's fields from top to bottom, each with the text that it starts with.
type Texts = List<(Field, Text)>

fn room_texts(setup: Setup) -> Texts {
  [
    (:name, setup.title),
    (:notes, setup.notes),
    (:width, metres(setup.room.width)),
    (:depth, metres(setup.room.depth)),
    (:temperature, "{setup.room.temperature}"),
    (:sample_rate, "{setup.sample_rate}"),
    (:ceiling, metres(setup.room.ceiling)),
  ]
}

fn player_texts(player: Player) -> Texts {
  [
    (:name, player.name),
    (:loudness, "{player.loudness}"),
    (:x, metres(player.at.x)),
    (:y, metres(player.at.y)),
    (:height, metres(player.height)),
  ]
}

fn mic_texts(mic: Mic) -> Texts {
  [
    (:name, mic.name),
    (:notes, mic.notes),
    (:channel, "{mic.channel}"),
    (:aim, "{mic.aim}"),
    (:x, metres(mic.at.x)),
    (:y, metres(mic.at.y)),
    (:height, metres(mic.height)),
    (:tilt, "{mic.tilt}"),
    (:latency, "{mic.latency}"),
  ]
}

fn screen_texts(screen: Screen) -> Texts {
  [
    (:width, metres(screen.width)),
    (:loss, "{screen.loss}"),
    (:aim, "{screen.facing}"),
    (:x, metres(screen.at.x)),
    (:y, metres(screen.at.y)),
    (:height, metres(screen.height)),
  ]
}

// Writes what was typed into a draft of the setup that the form was made from.
pub fn Form.fill_in(self, edit draft: Setup) {
  match @item {
    none => {
      (draft.title, draft.notes) = (@text(:name), @text(:notes))
      draft.sample_rate = SampleRate.of(@number(:sample_rate)) else fail invalid(:sample_rate)
      temperature = Celsius.of(@number(:temperature)) else fail invalid(:temperature)
      ceiling = Ceiling.of(@centimetres(:ceiling)) else fail invalid(:ceiling)
      draft.room = Room { width: @length(:width), depth: @length(:depth), ceiling, temperature }
    }
    some(:player(index)) => {
      name = @text(:name)
      edits.retarget(edit draft, draft.players[index].name, name)
      draft.players[index] = Player {
        name,
        at: @place(),
        height: @height(),
        loudness: @decibels(:loudness),
      }
    }
    some(:mic(index)) => {
      edit mic = draft.mics[index]
      mic.channel = Channel.of(@number(:channel)) else fail invalid(:channel)
      (mic.name, mic.notes, mic.at, mic.aim) = (@text(:name), @text(:notes), @place(), @aim())
      mic.height = @height()
      mic.tilt = Tilt.of(@number(:tilt)) else fail invalid(:tilt)
      mic.latency = Latency.of(@number(:latency)) else fail invalid(:latency)
    }
    some(:screen(index)) => {
      (width, loss) = (@length(:width), @decibels(:loss))
      draft.screens[index] = Screen { at: @place(), facing: @aim(), width, height: @height(), loss }
    }
  }
}

fn invalid(field: Field) -> Refusal { refused("{field.label}: give {field.expected}.") }

fn Form.text(self, field: Field) -> Text {
  entry = @entries.first_where(one => one.field == field) else panic("the form has no {field}")
  entry.text.trim()
}

fn Form.number(self, field: Field) -> Int { @text(field).to_int() else fail invalid(field) }

fn Form.centimetres(self, field: Field) -> Int {
  (Metres.read(@text(field)) else fail invalid(field)).units
}

fn Form.length(self, field: Field) -> Length {
  Length.of(@centimetres(field)) else fail invalid(field)
}

fn Form.decibels(self, field: Field) -> WholeDecibels {
  WholeDecibels.of(@number(field)) else fail invalid(field)
}

fn Form.aim(self) -> Bearing { Bearing.of(@number(:aim)) else fail invalid(:aim) }

fn Form.height(self) -> Height { Height.of(@centimetres(:height)) else fail invalid(:height) }

fn Form.place(self) -> Point {
  x = Coordinate.of(@centimetres(:x)) else fail invalid(:x)
  y = Coordinate.of(@centimetres(:y)) else fail invalid(:y)
  Point { x, y }
}
