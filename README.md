# micplot

Place players, microphones and screens in a recording room, on a full-screen terminal. For each
microphone, micplot ranks the other instruments' leaks, says how late they arrive, and suggests a
turn that reduces the worst. It saves a floor plot, and a channel list with delays for microphones
that share an instrument. It counts direct sound only.

    stet build          # writes tmp/main
    tmp/main tuesday    # recalls the setup in the folder tuesday, or begins one

It needs a UTF-8 terminal, best at 80 by 24 or more. For a first try, press:

1. `p` `d` for drums, and `m` `m` for two microphones on them.
2. `p` `v` for a singer, and `m` for a microphone. The drums leak into it at -7.1 dB.
3. `t` to take the suggested turn, which makes that -19.1 dB, and `g` to put a screen in the way.
4. `3` to see that channel 1 needs a delay of 42 samples, `s` to save, and `q` to quit.

| Keys | What they do |
|-|-|
| `p` `m` `g` | Add a player, a microphone on the selected player, or a screen (gobo) |
| Tab, Shift-Tab | Select the next or the previous thing |
| Arrows or `h` `j` `k` `l`, and `[` `]` | Move it, and turn it. `f` changes how far |
| `+` `-` | Change a player's loudness or a screen's loss |
| `c` `w` `a` `t` | Change a microphone's pattern, change its wanted player, aim at that player, take the turn |
| Enter, `r` | Type exact details for the selection, or for the room, temperature and sample rate |
| `x` `u` `U` | Remove, undo, redo |
| `z` `Z` | Zoom in and out |
| `1` `2` `3` | Show the floor, all the leaks, or the channel list |
| `s` `q` `?` | Save, quit, list the keys |

On the plot, ● is a player, an arrow is a microphone with its channel, and ■ is a screen. The
selected microphone has a green line to its player and a red one to its worst leak. In a list, ■
marks a leak that crosses a screen.

## What's saved
| File in the folder | What it holds |
|-|-|
| setup.json | The setup, which is what's recalled. Lengths are in centimetres, from the left and top walls. Angles are in degrees, clockwise from the top |
| floor-plot.svg | The plot to scale, with every measurement and note, to print from a browser |
| channels.csv | The channel list with its delays, for a spreadsheet |

If you're interrupted with unsaved changes, or someone else has saved in the folder meanwhile, your
work goes in a subfolder such as tuesday/copy-1. Open that like any other setup. To start from an
old setup and keep it, copy its folder.

## What's proved
- **Delays.** Every microphone on a player gets a whole number of samples that's never negative. It
  brings that microphone within half a sample of the player's farthest one, so no two are more than
  a sample apart. The speed of sound, and matching a microphone to its player, are only tested.
- **Screens.** A sound loses the loss of each screen that its path crosses, and other screens leave
  it alone. A path counts as crossing only if it really meets the screen, and always does if it goes
  through between the screen's ends. Working out those ends from the screen's middle, width and
  angle is only tested.
- **Leaks.** Each player but the wanted one is ranked once, and the loudest is first.
- **Turns.** The figures given with a suggested turn are those of the turned microphone. The wanted
  player gains on both the worst leak and all the leaks together, because each candidate is checked
  for that on every call. That the best turn is found is only tested.
- **Recall.** The text of a setup file reads back as the setup that was written.

The levels and times themselves are tested against a separate, plain model. The keys, the screen,
the two sheets and saving are only tested, the last also with disk faults, power cuts and several
runs at once. That nothing is outside the room and no channel is shared is checked at each change,
and when a file is read.

## Where things are in src/
| Modules | What they do |
|-|-|
| geometry, pattern, setup | What's in the room |
| sound, leaks, turns, delays, channels | What follows from that |
| editor, edits, placing, form | Changing it |
| archive, setup_file, plot_sheet, channel_sheet | Saving it |
| app, keys, view, floor, dots, details, reports, words | The terminal interface |
