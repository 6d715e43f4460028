# micplot

micplot helps a recording engineer set up a band that plays together in one room. You place the
players, the microphones and padded screens on a plan of the room, in a terminal. It shows which
instruments leak into each microphone, how loud and how late they are, and which turn of the
microphone would reduce the worst leak. It also works out the delays that line up the microphones on
one instrument. It counts only direct sound, and not reflections.

When you save, you get a floor plot and a channel list, so that the same setup can be put up again
years later.

## Try it
You need a UTF-8 terminal, which is best at 80 by 24 or more. Build the program, and give it a
folder. It opens the setup that's in that folder, or begins a new one.

    stet build
    tmp/main tuesday

Then press these keys, one at a time.

1. Press `p` and `d` to add drums, and `m` twice to put two microphones on them.
2. Press `p` and `v` to add a singer, and `m` to add a microphone. The panel on the right shows that
   the drums leak into it at -7.1 dB, next to the singer.
3. Press `t` to take the suggested turn, which makes that -19.1 dB.
4. Press `g` to put a screen in the way of the drums.
5. Press `3` to see the channel list. Channel 1 needs a delay of 42 samples, to line up with
   channel 2.
6. Press `s` to save, and `q` to quit.

The folder tuesday now holds three files.

| File | What it holds |
|-|-|
| floor-plot.svg | This is the plot to scale, with every measurement and note. Print it from a browser. |
| channels.csv | This is the channel list, with each microphone's latency and delay. Open it in a spreadsheet. |
| setup.json | This is the setup that the program opens next time. Lengths are in centimetres, from the left and top walls and the floor. Directions are in degrees clockwise from the top, tilts in degrees up from level, and latencies in samples. |

You can write in the plot and the channel list, which are called the sheets. If you have, the next
save keeps your version under a name such as channels-kept-1.csv, and tells you so.

If you're interrupted with unsaved changes, or someone else has saved in the folder meanwhile, your
work goes in a subfolder such as tuesday/copy-1, which you can open like any other setup. To start
from an old setup and keep it, copy its folder. NOTES.md has the details of saving, and of older
versions' files.

## Using it
| Keys | What they do |
|-|-|
| `p` `m` `g` | Add a player, a microphone on the selected player, or a screen (gobo) |
| Tab, Shift-Tab | Select the next or the previous thing |
| Arrows or `h` `j` `k` `l`, and `[` `]` | Move it, and turn it. `f` changes how far |
| `K` `J`, and `}` `{` | Raise and lower it or a screen's top, and tilt a microphone up and down. These follow `f` too |
| Page Up, Page Down | Scroll a screen's panel |
| `+` `-` | Change a player's loudness or a screen's loss |
| `c` `w` `a` `t` | Change a microphone's pattern, change its wanted player, aim at that player, take the turn |
| Enter, `r` | Type exact details for the selection, or for the room, ceiling, temperature and sample rate |
| `x` `u` `U` | Remove, undo, redo |
| `z` `Z` | Zoom in and out |
| `1` `2` `3` | Show the floor, all the leaks, or the channel list |
| `s` `q` `?` | Save, quit, list the keys |

On the plot, ● is a player, an arrow is a microphone with its channel, and ■ is a screen. A label
that has no room, or would run into another's digits, is left off until you zoom in. The selected
microphone has a green line to its player and a red one to its worst leak. In a list, ■ marks a leak
that goes through a screen. A screen's panel also lists the leaks that pass over it, with the height
that would catch each.

If a channel reaches the recorder late, as through a second converter or a radio link, type its
latency in samples as the last entry of the microphone's form. The suggested delays allow for it, so
set them as they stand. A channel that needed 42 samples and has a latency of 30 needs 12. With a
latency of 50 it needs none, and the microphone that it waited for is delayed by 8.

## Known limits
- A microphone or a player that stands exactly on a screen isn't screened by it.
- Screens of an odd width in centimetres, set end to end, leave a 1 cm gap or overlap.
- A name that's too wide for the terminal's plot is left off it.
- A name with no width, such as a lone accent, is accepted. Moving a microphone straight above that
  player is then stopped by a panic, which loses only that move.
- Undo works only on the floor page.
- Alt and a letter act as that letter, so Alt-x removes the selection.
- Text in an open form isn't rescued if you're interrupted.
- `q` doesn't look at the folder again, so it won't notice if your saved files have been removed.
- A microphone that loses its "wanted" from setup.json opens as a room microphone.

## What's proved
The compiler proves these rules for every input. Each proof is about the calls that finish, and none
says that the program can't panic.

- **Delays.** Every microphone on a player gets a delay in whole samples that's never negative.
  Counting latencies and delays, it's within half a sample of that player's farthest microphone, so
  no two are more than a sample apart. The channel that it waits for is on the same player, and has
  no delay. In a group with no latencies, it waits for the farthest. The proof covers the distances
  in space, the speed of sound, and handing each delay to the channel list.
- **Latencies.** No latency changes the level or the path of any sound in any microphone, or the
  order of its leaks.
- **Screens.** A sound is reduced by the loss of every screen that its path goes through, and by no
  other. A path that misses a screen, or passes over it, doesn't go through it. One that passes from
  one side to the other, between the ends and no higher than the top, always does.
- **Leaks.** Each microphone's leaks list every player but the wanted one, once, with the loudest
  first. Each level comes from that player's own path.
- **Turns.** With a suggested turn, the wanted player gains at least 0.5 dB on the worst leak and
  0.1 dB on all the leaks together, and is within 45° of the axis. Each candidate is checked for
  that on every call, and the figures given are those of the turned microphone. If any turn by whole
  degrees would do, one is suggested. It changes both direction and tilt just when changing one
  won't do, or does at least 0.5 dB worse on the worst leak. No turn that would do, and changes as
  many of the two, is better. Taking a turn gains on the worst leak and on all of them, and changes
  only where that microphone points.
- **The room.** No change, undo, redo or recalled file leads to a setup that has something beyond
  the walls, the floor or the ceiling, a screen under 1 cm tall, a shared channel or player's name,
  or a microphone on a missing player. That's checked at each change and when a file is read. The
  proof is that the check lets none of those through, and that nothing goes round it.
- **Recall.** A save that succeeds has written the setup's text to setup.json. That text reads back
  as the same setup, and isn't refused if the setup passes the room's check.
- **Saving.** Files change only in a save, or in a rescue of unsaved changes after an interruption.
  A save writes only where it found no setup.json, or found one that this run remembers reading or
  writing. A rescue writes only where it found none. Either replaces just setup.json and the two
  sheets, and adds no other file but kept sheets. Later saves go to another folder only after a save
  has succeeded as a copy. A folder's copies are looked for whenever its setup is refused.
- **Edited sheets.** Before a save replaces a sheet, it puts all that it read of it in a new file,
  unless it's exactly a sheet that this version writes. Kept sheets are never replaced or removed.
- **Unsaved changes.** No command quits with unsaved changes, except discarding them. After Ctrl-C,
  a closed terminal or a signal to stop, there's an attempt to write them to disk before the
  terminal is put back, and they're printed unless that succeeds. They're still lost in a power cut
  or a `kill -9`, or if the disk refuses them once the terminal has closed or frozen.

## What's only tested
Everything else is only tested. Run `stet test --scripts` for the tests, and `stet prove` for the
proofs.

- **The formulas.** The fall with distance, the angle, the pickup pattern, adding leaks together,
  the times, the milliseconds and "invert" are compared with a separate, plain model. Tests also
  cover a screen's ends, which channel is waited for if several have no delay, and that a turned
  microphone points exactly as suggested. They check that a latency leaves the times, polarities and
  suggested turns alone.
- **What you see.** Tests read back both plots, and every row of the panels, pages and sheets. Both
  plots' labels are read back from generated crowds, with printed ones measured as a monospace font.
- **The keys and forms.** They're tried one by one and in random runs, which also shows that the
  room's check accepts sensible setups. The built program's keys are timed with 20 players and 48
  microphones.
- **Opening.** Tests check that a folder gives you the setup in its file, that a file which has lost
  a figure is refused, that older versions' setups keep their figures, and what's said of copies.
- **Saving.** It's tried with disk faults, power cuts, edits by hand and several runs at once. That
  covers what a run remembers, the lock between looking and writing, sparing sheets in a folder that
  has no setup, and the messages. It also covers a kept sheet's number, that no others are kept, and
  that it outlasts a power cut. On a network disk, the lock may not keep out another machine.
- **Rescuing.** Noticing that there are unsaved changes, and getting to the rescue soon enough, are
  tested by hanging up on the built program, and by signalling it while its terminal is frozen.

## Where things are in src/
| Modules | What they're for |
|-|-|
| geometry, pattern, setup | These describe what's in the room. |
| sound, leaks, turns, delays, channels | These work out what follows from that. |
| editor, edits, placing, form | These begin a setup and change it. |
| archive, setup_file, channel_sheet | These save it and open it. |
| plot_sheet, plot_drawing, plot_labels, plot_list, plot_page | These make the printed plot. |
| main, warnings, rescue, backlog | These start and end a run. |
| app, keys, view, details, reports, words, styles | These are the terminal's commands, panels and pages. |
| floor, markers, dots | These draw the terminal's plot. |

A module's tests are beside it. Those in src/interface/ type keys with no terminal, and those in
src/whole_program/ run all of the program on a simulated machine. The scripts in test/ run the built
program on a real pseudo-terminal.
