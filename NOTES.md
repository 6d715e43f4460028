# Notes

## Rules that must always hold
1. A suggested delay is a whole number of samples, and is never negative.
2. With the suggested delays and the latencies, every microphone on an instrument lines up with the
   farthest one in space.
3. A latency changes no level, leak time, polarity or suggested turn.
4. A screen reduces only the sound whose path crosses it. It never reduces sound that passes over
   it, and always reduces sound that goes through it.
5. A suggested turn, tilt included, always improves the wanted instrument's level relative to the
   leaks.
6. Every other player is listed as a leak into a microphone, with the loudest first.
7. Nothing is beyond the walls, the floor or the ceiling, and no two microphones share a channel.
8. A saved setup comes back exactly as it was, with the same levels, times, delays and polarities,
   whichever version saved it.
9. No save destroys work that the engineer hasn't seen, or anything that was written in a sheet by
   hand, even if the disk fills or the power fails partway.
10. Saving again and again, with no edit by hand and no failure, leaves no extra files.
11. If the disk will take them, a signal to stop keeps the unsaved changes, whatever the terminal is
    doing.
12. Work that went into a copy is pointed out when the folder is next opened, even if the folder's
    setup is refused.
13. A channel number that's shown on either plot is never covered by another label, and never reads
    as another number.

## Other rules

### The room and what's in it
- A new room is 8 by 6 m and 3 m high, at 24 °C and 48 kHz. A side can be up to 500 m, the ceiling 1
  to 500 m, a level 0 to 194 dB, the temperature -50 to 60 °C and the sample rate 8 to 768 kHz,
  which keeps the arithmetic exact.
- Places and a screen's ends are whole centimetres. Things may overlap.
- A screen stands on the floor. The ceiling can't come down past anything, even a screen that only
  reaches it because its height was assumed.
- A new player or room microphone is at 1.00 m, and a new microphone on a player is at that player's
  height. A new microphone is level, has no latency, and takes the lowest free channel.
- A new screen is 1.2 m wide and takes off 10 dB. It's 2 m tall, or reaches a lower ceiling. It
  stands across the selected microphone's worst leak if it fits there, even if that passes over it.
- Removing a microphone renumbers no channel. Screens are numbered by their order, so removing one
  renumbers those after it.
- A microphone is on one player or on none. Those on the same player are a group. One on none is a
  room microphone, which has no delay and no suggested turn. Removing a player makes its
  microphones room microphones.
- A tilt is in whole degrees, from -90 (straight down) to 90. The keys stop at those, and a form
  refuses anything beyond.
- Aiming at a player sets the direction and the tilt, to the nearest degree. Straight above or below
  the player, the direction is kept. On the player's very spot, both become 0.

### Sound
- A player is a point that sounds the same in every direction. Loudness is dB SPL at one metre, and
  falls by 6 dB as the distance doubles. Pitch plays no part. Distances and angles are in space.
- Different players' leaks add by their power.
- Levels are worked out in hundredths of a decibel and shown in tenths, so one that's near a tie can
  be rounded the other way. It's still within 0.1 dB, which is good enough.
- A pattern's null is 25 dB deep, and no deeper.
- A microphone on a player's very spot hears it on axis, as loud as from one centimetre. One above
  or below the player isn't on that spot.
- The channel list says to invert a microphone that hears its player through a rear lobe.
- A leak's lateness is shown both since it was played, and since it reached that player's own
  nearest microphone. Both are before any latency or delay.
- The losses of several screens on one path add up. A path that runs along a screen doesn't cross
  it. One that exactly touches an end crosses only if the screen lies to its right, so that two
  screens joined end to end count once.

### Delays and turns
- A latency is in whole samples, from 0 to 9999. It stays the same number of samples when the sample
  rate changes, and when the microphone moves or goes to another player. A room microphone can have
  one. The microphone's panel and the printed plot give a latency only if it isn't 0.
- A delay is what the distances call for, to the nearest sample, less the channel's own latency and
  plus the farthest microphone's. If that would make any negative, the whole group's are raised just
  enough that none is.
- A delayed channel waits for its group's farthest microphone, unless that one is delayed too. Then
  it waits for the first that was added of those that have no delay.
- A turn reduces "the worst" leak next to the wanted instrument, and not outright. Of the turns that
  would do, the one suggested is the best against the worst leak, then against all of them, then the
  smallest with its two changes added, and then the one with the smaller tilt change. Any tie that's
  left goes anticlockwise, and then down.

### The terminal
- With 20 players and 48 microphones at 80 by 24, a key is answered within a quarter of a second.
- Zoom has five steps in from the whole room, and the keys stop at each end.
- On the plot, two labels touch only where one of them has a letter.
- A screen's panel gives the least height in whole centimetres that would catch a leak. A player's
  path to its own microphone isn't a leak, so it isn't among those that pass over.
- Each row of a screen's panel keeps its whole channel number, any height and any warning. The
  microphone's name is cut short first, and then the player's. If that isn't enough, the row wraps,
  as does the row of a microphone's panel that says which channel it waits for.

### Both plots
- A pattern is drawn as it picks up at the microphone's own height, so a cardioid that points
  straight down is a circle, and a figure-8 is a dot.
- A microphone straight above or below a player leaves both the channel number and the name
  readable, by moving them a little way off if need be.

### The sheets
- On the printed plot, a label is clear if it's a line above or below all other text, or a space to
  one side. That includes the marks along the walls, and it has to be between the heading and the
  list. If all are clear, none moves and none has a line to its owner. Otherwise some move to the
  nearest room, and every label gets a thin line to its owner. Channel numbers have the first right
  to their places, then screens' labels, and then names.
- A label that lies on a disc, a pointer or a screen moves only if some label on that plot has to
  move anyway.
- However many labels there are, none is left off the printed plot or covered. Beyond 20 players and
  48 microphones, or names of 24 columns, the lines get harder to follow, and labels may go below
  the room and push the list down. A name over 101 columns is cut short, and is whole in the list.
- In channels.csv, a name or note that a spreadsheet would run as a formula, such as +48V, gets a '
  in front. A row with a negative number may have each of its cells in quotes.

### Saving
- A save keeps a sheet byte for byte, under the lowest free number from 1, unless it's exactly what
  this version writes for the old setup or the new one. So it also keeps an older version's sheet
  that differs, and one left by a save that was cut short. Nothing is merged into the new sheet.
- Sheets are kept before anything is replaced, so one that can't be read or kept stops the setup
  from being saved too. Each try that fails after keeping a sheet can leave another kept one. An
  edit that's made during the save itself can be lost.
- A save names the sheets that it kept, even if it then fails. The latest save's are printed again
  on quitting.
- "Not saved" means that the folder's setup is as it was. A save that fails later, as at a sheet,
  says that it may have replaced the old setup. One that fails in a copy's folder can leave that
  unfinished, and the next takes a new number.
- Files with the sheets' names, in a folder that has no setup, count as someone else's work.
- In a folder that has no setup yet, a rescue goes in the folder itself, unless another run is
  saving there.
- After a signal and its rescue, a frozen terminal has 8 s to wake and be put back. If it doesn't,
  the program is ended some 5 s later, and only the next opening names the copy.

### Opening
- A setup file that's damaged, lacks a figure or a list, or has a field that this version doesn't
  know, is refused and left alone. It may lack the title or notes.
- A file with no ceiling, height or tilt at all was saved before heights. It opens with a 3.00 m
  ceiling, players and microphones level at 1.00 m, and screens up to the ceiling, and its suggested
  turns may tilt. Until it's saved again, each opening says that its heights are assumed.
- A file with no latency at all opens with each at 0, and has no message of its own.
- Assumed heights and latencies aren't unsaved changes. The two are judged apart, so a file may have
  either without the other, but one that has only some of either is damaged. Once it's saved again,
  an older version can't open it.
- Opening a setup warns if its sheets aren't exactly what this version would write, and says that
  saving will keep them.
- A copy is a subfolder directly in the folder, named copy- and any digits, that has a setup.json or
  can't be looked into. A link isn't one. Each opening names the folder's copy, or says how many
  there are and names the highest. A copy's own copies are mentioned when it's opened. If the folder
  can't be listed, it opens and says so. These messages last until the first command.
