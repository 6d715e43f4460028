# Reviews

## 2027-01-09, after latencies
There are three bugs, all in the labels of the two plots. I found no wrong level, time, delay or
turn, and no save that lost work.

### What I tried
All of it was with the built program, on a pseudo-terminal.

- 300 random setups against a separate model: 4,560 leaks, 1,304 suggested turns and 1,800 delays.
  They had ties, latencies up to 9999, rooms up to 500 m, and microphones straight over players.
- 40 runs of 250 random keys and form entries, terminals from 1 by 1 to 500 by 200, and odd names.
- Two runs on one folder, signals, a signal during a wait for the lock, edited sheets, links, and a
  folder that was removed while open.
- Setup files that were cut short, doubled, mistyped, or without heights or latencies.
- 20 players and 48 microphones in 20 setups. The slowest key took 0.06 s.

I didn't try a full disk or a power cut. I read the printed plot as XML, and not in a browser.

### Bugs
Each is in a new room at 80 by 24.

1. **The printed plot puts one channel number on top of another.**
   - Input: `pdmmkkkKKKKKs`. Channel 2 is 50 cm straight above channel 1, and both are 30 cm from
     the drums. A snare's top and bottom microphones in a nine-microphone kit did the same.
   - Right answer: both numbers can be read, as they can on the terminal, and on this plot when the
     same pair is straight above the player. It's the sheet that the room is set up from.
   - What it did: floor-plot.svg has both "1" and "2" at x="500.0" y="503.0", in the same font and
     colour. The list below the plot is right.
2. **The terminal's plot joins two channel numbers into another.**
   - Input: `pdmkkkhhhhhhmkkkkkkh`. Channels 1 and 2 are 60 and 10 cm to the left of the drums.
   - Right answer: a 1 and a 2 that can be told apart. README.md says that an arrow is a microphone
     with its channel, and there's no channel 12.
   - What it did: it drew `↑12↑●Drums`. The same kit, zoomed in once, showed 4 and 2 as `↗42↗`.
3. **A name with no width makes the plot panic.**
   - Input: `p` `d` Enter Ctrl-U, a lone combining accent (U+0301) or U+FE0F, and Enter. Then
     `mKKKkkk`, which moves a microphone straight above that player.
   - Right answer: the move is made, or else the form refuses the name as it does a blank one.
   - What it did: it took the name, and at the last `k` said "A bug stopped the last change". On
     quitting it printed a panic at src/floor.stet:180 (`Int.clamp: require low <= high`). Only that
     move was lost, and few people would type such a name.

### For the owner to decide
- **A setup file can lose a figure and still open with other delays.** Save `pdmmpvm`, and take
  "wanted" out of channel 2. It becomes a room microphone, and channel 1's delay goes from 42 to 0.
  A file with one microphone that loses its latency opens too, at 0. The only warning is that the
  sheets don't match, which every folder from before latencies gives too. Should these be refused?
- **A microphone that's exactly on a screen isn't screened.** With the drums 30 cm away and a screen
  1 cm in front, they're at 105.5 dB. With the screen on the microphone's own line, they're at
  115.5 dB. NOTES.md says so, but nothing warns of it, and 10 cm steps can land there.
- **A rescue can fail without a trace.** If the terminal is closed while the folder can't be written,
  the unsaved setup is printed to the closed terminal, and is gone. Should it try another place?
- **`q` doesn't look at the folder again.** Save, remove the folder from outside, and press `q`. It
  quits without asking, though it had the only copy. `s` would have put it back.
- **A damaged setup.json hides its copies.** If it's damaged while a run is open, and that run is
  interrupted, the work goes in copy-1. Opening the folder is then refused with no word of the copy.
- **A name over 49 columns is left off the terminal's plot**, even under a microphone, where NOTES.md
  says that it stays readable. Should it be cut short instead?
- **A latency of more than the needed delay** is still the open question in NOTES.md. It works as
  described there: 42 and 0, with a latency of 50 on the first, become 0 and 8.
