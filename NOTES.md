# Notes

## Open questions about the spec
None.

## Rules that must always hold
1. A suggested delay is a whole number of samples, and is never negative.
2. With the suggested delays, every microphone on an instrument lines up with the farthest one.
3. A screen reduces only the sound whose path crosses it.
4. A suggested turn always improves the wanted instrument's level relative to the leaks.
5. Every other player is listed as a leak into a microphone, with the loudest first.
6. A saved setup comes back exactly as it was, and no save destroys work that I haven't seen.
7. Nothing stands outside the room, and no two microphones share a channel.
8. No save destroys anything that I wrote in a sheet, even if the disk fills or the power fails
   partway. It's in the sheet or in a kept one.
9. Saving again and again, with no edit by hand and no failure, leaves no extra files.
10. Work that went into a copy is pointed out when I next open the folder.

## Other rules
- A player is a point that sounds the same in every direction. Loudness is dB SPL at one metre, and
  falls by 6 dB as the distance doubles. Pitch plays no part.
- Everything stands at one height, and screens are taller than any path. So an overhead microphone's
  delay is too short, unless it's placed at its real distance from the drums. The owner will ask for
  heights separately.
- Different players' leaks add by their power.
- Levels are worked out in hundredths of a decibel and shown in tenths, so one that's near a tie can
  be rounded the other way. It's still within 0.1 dB, which is good enough.
- A pattern's null is 25 dB deep, and no deeper.
- A microphone on a player's very spot hears it on axis, as loud as from one centimetre.
- A microphone is on one player or on none. Those on the same player are a group. One on none is a
  room microphone, which has no delay and no suggested turn. Removing a player makes its
  microphones room microphones.
- The channel list says to invert a microphone that hears its player through a rear lobe.
- A leak's lateness is shown both since it was played, and since it reached that player's own
  nearest microphone. Both are before any delay is applied.
- A turn reduces "the worst" leak next to the wanted instrument, and not outright.
- A suggested turn keeps the wanted player within 45° of the axis. It gains at least 0.5 dB on the
  worst leak and 0.1 dB on all the leaks. Of those turns, it's the best against the worst leak,
  then against all of them, and then the smallest.
- The losses of several screens on one path add up. A path that runs along a screen, or starts or
  ends on it, doesn't cross it. One that exactly touches an end crosses only if the screen lies to
  its right, so that two screens joined end to end count once.
- Places and a screen's ends are whole centimetres. Things may overlap.
- A new room is 8 by 6 m, at 24 °C and 48 kHz. A side can be up to 500 m, a level 0 to 194 dB, the
  temperature -50 to 60 °C and the sample rate 8 to 768 kHz, which keeps the arithmetic exact.
- Players' names are unique. A new microphone takes the lowest free channel, and removing one
  renumbers nothing. Screens are numbered by their order.
- A new screen is 1.2 m wide and takes off 10 dB. It stands across the selected microphone's worst
  leak if it fits there.
- Nothing is saved until asked, except after an interruption. In a folder that has no setup yet,
  that goes in the folder itself, unless another run is saving there. If the disk refuses it, the
  setup is printed.
- "Not saved" means that the folder's setup is as it was. A save that fails later, as at a sheet,
  says that it may have replaced the old setup. One that fails in a copy's folder can leave that
  unfinished, and the next takes a new number.
- Sheets are kept before anything is replaced, so one that can't be read or kept stops the setup
  from being saved too. Each try that fails after keeping a sheet can leave another kept one.
- A save names the sheets that it kept even if it then fails. The latest save's are printed again
  on quitting.
- A setup file that's damaged, lacks a figure or a list, or has a field that this version doesn't
  know, is refused and left alone. It may lack the title or notes, and a microphone with no "wanted"
  is a room microphone.
- Recalling a setup warns if its sheets aren't exactly what this version would write, and says that
  saving will keep them. Files with their names in a folder that has no setup count as someone
  else's work.
- A copy is a subfolder directly in the folder, named copy- and any digits, that has a setup.json or
  can't be looked into. A link isn't one. A copy's own copies are mentioned when it's opened. If the
  folder can't be listed, it opens and says so. These messages last until the first command.
- In channels.csv, a name or note that a spreadsheet would run as a formula, such as +48V, gets a '
  in front.
