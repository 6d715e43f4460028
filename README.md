# micplot

Place players, microphones and screens in a recording room, on a full-screen terminal. For each
microphone, micplot ranks the other instruments' leaks, says how late they arrive, and suggests a
turn that reduces the worst. It saves a floor plot, and a channel list with delays for microphones
that share an instrument. Everything has a height, and microphones tilt. It counts direct sound
only.

    stet build          # writes tmp/main
    tmp/main tuesday    # recalls the setup in the folder tuesday, or begins one

It needs a UTF-8 terminal, best at 80 by 24 or more. For a first try, press:

1. `p` `d` for drums, and `m` `m` for two microphones on them.
2. `p` `v` for a singer, and `m` for a microphone. The drums leak into it at -7.1 dB.
3. `t` to take the suggested turn, which makes that -19.1 dB, and `g` to put a screen in the way.
4. `3` to see that channel 1 needs a delay of 42 samples, `s` to save, and `q` to quit.

| Keys | What they do |
|-|-|
| `p` `m` `g` | Add a player, a microphone on the selected player, or a screen (gobo) |
| Tab, Shift-Tab | Select the next or the previous thing |
| Arrows or `h` `j` `k` `l`, and `[` `]` | Move it, and turn it. `f` changes how far |
| `K` `J`, and `}` `{` | Raise and lower it or a screen's top, and tilt a microphone up and down. These follow `f` too |
| Page Up, Page Down | Scroll a screen's panel |
| `+` `-` | Change a player's loudness or a screen's loss |
| `c` `w` `a` `t` | Change a microphone's pattern, change its wanted player, aim at that player, take the turn |
| Enter, `r` | Type exact details for the selection, or for the room, ceiling, temperature and sample rate |
| `x` `u` `U` | Remove, undo, redo |
| `z` `Z` | Zoom in and out |
| `1` `2` `3` | Show the floor, all the leaks, or the channel list |
| `s` `q` `?` | Save, quit, list the keys |

On the plot, ● is a player, an arrow is a microphone with its channel, and ■ is a screen. A label
that has no room, or would run into another's digits, is left off until you zoom in. The selected
microphone has a green line to its player and a red one to its worst leak. In a list, ■ marks a leak
that goes through a screen. A screen's panel also lists the leaks that pass over it, with the height
that would catch each.

If a channel reaches the recorder late, as through a second converter or a radio link, type its
latency in samples as the last entry of the microphone's form. The suggested delays allow for it, so
set them as they stand. A channel that needed 42 samples and has a latency of 30 needs 12. With a
latency of 50 it needs none, and the microphone that it waited for is delayed by 8.

## What's saved
| File in the folder | What it holds |
|-|-|
| setup.json | The setup, which is what's recalled. Lengths are in centimetres, from the left and top walls and the floor. Directions are in degrees clockwise from the top, tilts in degrees up from level, and latencies in samples |
| floor-plot.svg | The plot to scale, with every measurement and note, to print from a browser |
| channels.csv | The channel list with its latencies and delays, for a spreadsheet |
| channels-kept-N.csv, floor-plot-kept-N.svg | A sheet as it was before a save replaced it |

You can write in the two sheets. If you have, the next save keeps your version under a new name, and
tells you which.

If you're interrupted with unsaved changes, or someone else has saved in the folder meanwhile, your
work goes in a subfolder such as tuesday/copy-1. Open that like any other setup. To start from an
old setup and keep it, copy its folder. NOTES.md has the details of saving, and of older versions'
files.

## Known limits
- A microphone or a player that stands exactly on a screen isn't screened by it.
- Screens of an odd width in centimetres, set end to end, leave a 1 cm gap or overlap.
- A name that's too wide for the terminal's plot is left off it.
- A name with no width, such as a lone accent, is accepted. Moving a microphone straight above that
  player is then stopped by a panic, which loses only that move.
- Undo works only on the floor page.
- Alt and a letter act as that letter, so Alt-x removes the selection.
- Text in an open form isn't rescued if you're interrupted.
- `q` doesn't look at the folder again, so it won't notice if your saved files have been removed.
- A microphone that loses its "wanted" from setup.json opens as a room microphone.

## What's proved
Each proof is about the calls that finish. None says that the program can't panic. What the terminal
and the two sheets show, and what each key does, are only tested.

- **Delays.** Every microphone on a player gets a delay in whole samples that's never negative.
  Counting latencies and delays, it's within half a sample of that player's farthest microphone, so
  no two are more than a sample apart. The channel that it waits for is on the same player, and has
  no delay. In a group with no latencies, it waits for the farthest. The proof covers the distances
  in space, the speed of sound, and handing each delay to the channel list. The milliseconds and
  "invert" are only tested, and so is which channel is waited for if several have no delay.
- **Latencies.** No latency changes the level or the path of any sound in any microphone, or the
  order of its leaks. That the times, polarities and suggested turns stay the same is only tested.
- **Screens.** A sound is reduced by the loss of every screen that its path goes through, and by no
  other. A path that misses a screen, or passes over it, doesn't go through it. One that passes from
  one side to the other, between the ends and no higher than the top, always does. Working out the
  ends from the screen's middle, width and angle is only tested.
- **Leaks.** Each microphone's leaks list every player but the wanted one, once, with the loudest
  first. Each level comes from that player's own path. The formulas that turn a path into a level
  and a time are only tested: the fall with distance, the angle and the pickup pattern.
- **Turns.** With a suggested turn, the wanted player gains at least 0.5 dB on the worst leak and
  0.1 dB on all the leaks together, and is within 45° of the axis. Each candidate is checked for
  that on every call, and the figures given are those of the turned microphone. If any turn by whole
  degrees would do, one is suggested. It changes both direction and tilt just when changing one
  won't do, or does at least 0.5 dB worse on the worst leak. No turn that would do, and changes as
  many of the two, is better. Taking a turn gains on the worst leak and on all of them, and changes
  only where that microphone points. That it then points exactly as suggested is only tested, and so
  is adding the leaks together.
- **The room.** No change, undo, redo or recalled file leads to a setup that has something beyond
  the walls, the floor or the ceiling, a screen under 1 cm tall, a shared channel or player's name,
  or a microphone on a missing player. That's checked at each change and when a file is read. The
  proof is that the check lets none of those through, and that nothing goes round it. That it
  accepts sensible setups is only tested.
- **Recall.** A save that succeeds has written the setup's text to setup.json. That text reads back
  as the same setup, and isn't refused if the setup passes the room's check. That opening a folder
  gives you the setup in its file is only tested, and so is refusing a file that has lost a figure.
- **Saving.** Files change only in a save, or in a rescue of unsaved changes after an interruption.
  A save writes only where it found no setup.json, or found one that this run remembers reading or
  writing. A rescue writes only where it found none. Either replaces just setup.json and the two
  sheets, and adds no other file but kept sheets. Later saves go to another folder only after a save
  has succeeded as a copy. Only tested are what a run remembers, the lock between looking and
  writing, sparing sheets in a folder that has no setup, and the messages about a save.
- **Edited sheets.** Before a save replaces a sheet, it puts all that it read of it in a new file,
  unless it's exactly a sheet that this version writes. Kept sheets are never replaced or removed.
  Which number one gets, that no others are kept, and that the new file outlasts a power cut are
  only tested.
- **Unsaved changes.** No command quits with unsaved changes, except discarding them. After Ctrl-C,
  a closed terminal or a signal to stop, there's an attempt to write them to disk before the
  terminal is put back, and they're printed unless that succeeds. They're still lost in a power cut
  or a `kill -9`, or if the disk refuses them once the terminal has closed or frozen. Noticing that
  there are any, and getting to the rescue soon enough, even on a frozen terminal, are only tested.

## What's only tested
- Levels, times and the channel list's figures are compared with a separate, plain model.
- A setup from before heights keeps its figures. Distances and angles at one height are compared
  exactly with the old formulas, and an old folder is opened and saved. It's proved only that a
  screen up to the ceiling catches every path that crosses it.
- Setups from before latencies are opened and saved, and files that lack only some are refused.
- Tests read back the aims, patterns and places on both plots, and every row of the panels, pages
  and sheets for one irregular setup.
- Both plots' labels are read back from generated crowds. Printed ones are measured as a monospace
  font.
- The keys and forms are tried one by one, and in random runs.
- Saving is tried with disk faults, power cuts and several runs at once. On a network disk, the lock
  may not keep out a run on another machine.
- Saves with edits between them are compared with a plain model of the folder.
- Finding a folder's copies, and what's said of them, are tried on generated folders. It's proved
  only that they're looked for whenever a setup is refused.
- test/session.py types into the built program, hangs up on it, and checks the files that it saves.
  It also times keys, with 20 players and 48 microphones.
- test/frozen.py signals the built program while its terminal takes no output.

## Where things are in src/
| Modules | What they do |
|-|-|
| geometry, pattern, setup | What's in the room |
| sound, leaks, turns, delays, channels | What follows from that |
| editor, edits, placing, form | Changing it |
| archive, setup_file, plot_sheet, labels, channel_sheet | Saving it |
| app, keys, view, floor, dots, details, reports, words, backlog | The terminal interface |
