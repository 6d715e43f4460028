# Reviews

## 2027-01-09, after latencies
There are three bugs, all in the labels of the two plots. I found no wrong level, time, delay or
turn, and no save that lost work.

### What I tried
All of it was with the built program, on a pseudo-terminal.

- 300 random setups against a separate model: 4,560 leaks, 1,304 suggested turns and 1,800 delays.
  They had ties, latencies up to 9999, rooms up to 500 m, and microphones straight over players.
- 40 runs of 250 random keys and form entries, terminals from 1 by 1 to 500 by 200, and odd names.
- Two runs on one folder, signals, a signal during a wait for the lock, edited sheets, links, and a
  folder that was removed while open.
- Setup files that were cut short, doubled, mistyped, or without heights or latencies.
- 20 players and 48 microphones in 20 setups. The slowest key took 0.06 s.

I didn't try a full disk or a power cut. I read the printed plot as XML, and not in a browser.

### Bugs
Each is in a new room at 80 by 24.

1. **The printed plot puts one channel number on top of another.**
   - Input: `pdmmkkkKKKKKs`. Channel 2 is 50 cm straight above channel 1, and both are 30 cm from
     the drums. A snare's top and bottom microphones in a nine-microphone kit did the same.
   - Right answer: both numbers can be read, as they can on the terminal, and on this plot when the
     same pair is straight above the player. It's the sheet that the room is set up from.
   - What it did: floor-plot.svg has both "1" and "2" at x="500.0" y="503.0", in the same font and
     colour. The list below the plot is right.
2. **The terminal's plot joins two channel numbers into another.**
   - Input: `pdmkkkhhhhhhmkkkkkkh`. Channels 1 and 2 are 60 and 10 cm to the left of the drums.
   - Right answer: a 1 and a 2 that can be told apart. README.md says that an arrow is a microphone
     with its channel, and there's no channel 12.
   - What it did: it drew `↑12↑●Drums`. The same kit, zoomed in once, showed 4 and 2 as `↗42↗`.
3. **A name with no width makes the plot panic.**
   - Input: `p` `d` Enter Ctrl-U, a lone combining accent (U+0301) or U+FE0F, and Enter. Then
     `mKKKkkk`, which moves a microphone straight above that player.
   - Right answer: the move is made, or else the form refuses the name as it does a blank one.
   - What it did: it took the name, and at the last `k` said "A bug stopped the last change". On
     quitting it printed a panic at src/floor.stet:180 (`Int.clamp: require low <= high`). Only that
     move was lost, and few people would type such a name.

### For the owner to decide
- **A setup file can lose a figure and still open with other delays.** Save `pdmmpvm`, and take
  "wanted" out of channel 2. It becomes a room microphone, and channel 1's delay goes from 42 to 0.
  A file with one microphone that loses its latency opens too, at 0. The only warning is that the
  sheets don't match, which every folder from before latencies gives too. Should these be refused?
- **A microphone that's exactly on a screen isn't screened.** With the drums 30 cm away and a screen
  1 cm in front, they're at 105.5 dB. With the screen on the microphone's own line, they're at
  115.5 dB. NOTES.md says so, but nothing warns of it, and 10 cm steps can land there.
- **A rescue can fail without a trace.** If the terminal is closed while the folder can't be written,
  the unsaved setup is printed to the closed terminal, and is gone. Should it try another place?
- **`q` doesn't look at the folder again.** Save, remove the folder from outside, and press `q`. It
  quits without asking, though it had the only copy. `s` would have put it back.
- **A damaged setup.json hides its copies.** If it's damaged while a run is open, and that run is
  interrupted, the work goes in copy-1. Opening the folder is then refused with no word of the copy.
- **A name over 49 columns is left off the terminal's plot**, even under a microphone, where NOTES.md
  says that it stays readable. Should it be cut short instead?
- **A latency of more than the needed delay** is still the open question in NOTES.md. It works as
  described there: 42 and 0, with a latency of 50 on the first, become 0 and 8.

## 2027-01-09, a second look
There are three more bugs. One loses unsaved work, though only on a terminal that has frozen. The
code hasn't changed since the review above, so its bugs and questions still stand.

### What I tried
All of it was with the built program, on a pseudo-terminal.

- Ending a run under a real shell: closing the window, Ctrl-Z and then `fg`, `kill` or `exit`, and
  Ctrl-C in each dialog. All of those kept the work. Then signals on a terminal that had stalled.
- Saves and rescues that ran out of room at the setup or the plot, by a limit on file size.
- 30 random folders that were saved by real builds from before heights and before latencies, with
  383 microphones. Their leaks and every old column of the channel list came back the same.
- Odd numbers and pasted text in the forms, function keys, resizing with a form open, odd folder
  names, and pipes in place of the terminal.
- Setup files with a byte-order mark, CR LF, other encodings, repeated fields and nulls.
- Paging through the lists, long names in the panels, and screens set end to end.
- 48 microphones on the very spots of 20 players, where the slowest key took 0.13 s. After 20,000
  changes to a setup of that size, `+` took 0.004 s, and the program held 230 MB.

I didn't try a power cut, a disk that's really full, or the printed plot in a browser.

### Bugs
Each is in a new room at 80 by 24.

1. **A signal to stop loses unsaved work if the terminal has stopped taking output.**
   - Input: `pdms`, and then `m`, which is unsaved. Stop reading the terminal's far end, as a frozen
     window or link would. Type `21212121`, or `l` 30 times, which fills its buffer. Send SIGTERM,
     as a shutdown does, and read again 6 s later. At 200 by 60, `21` is enough. SIGHUP does the
     same, and so does SIGTERM with no keys at all if output is suspended by `tcflow`.
   - Right answer: the work is in copy-1. README.md says that after a signal to stop, unsaved
     changes are written or printed, and this isn't among its exceptions. The disk was fine.
   - What it did: it wrote no copy and didn't print the setup. It ended with "stopped: the grace
     period after a signal ran out" and a stack trace. The work was kept if the terminal woke after
     3 s, or was closed instead.
2. **A screen's panel doesn't say which microphone a leak goes into, if the player's name is long.**
   - Input: `p` `d` Enter Ctrl-U, `Family Man Barrett` and Enter. Then `pvmmg`, and `J` 12 times.
   - Right answer: one row for channel 1 and one for channel 2, as with a short name. The panel is
     the only place that says which leaks pass over a screen, and what height would catch each.
   - What it did: both rows read `Family Man Barrett in… 1.00 m`. With `Carlton Barrett drum kit`,
     the rows for the leaks that it catches lose their channels too. It's the same at 200 columns.
3. **The printed plot puts a player's name on top of a channel number.**
   - Input: `pdmmkkkkkkkas`. Two microphones face the drums from opposite sides, at 30 and 10 cm.
   - Right answer: both can be read. Unlike the first review's bug 1, no two things share a place.
   - What it did: floor-plot.svg centres "2" at x="500.0" y="429.0", and then "Drums" at x="500.0"
     y="433.0", both in 14 px bold. The list below the plot is right.

### For the owner to decide
- **Screens of an odd width in centimetres don't join.** Two of 1.25 m, with middles at 3.00 and
  4.25 m from the left wall, end at 3.62 and 3.63 m. A path down the plot at 3.63 m loses nothing.
  Two of 0.91 m (3 ft) at 3.00 and 3.91 m overlap, and a path at 3.46 m loses 20 dB instead of 10.
  That follows from NOTES.md's whole centimetres, but nothing warns of it. Should they meet?
- **`u` does nothing on pages 2 and 3, though `r` works there.** Press `pdmm3`, set the sample rate
  to 96000 with `r`, and press `u`. The delay stays at 83, with no message. It's undone only from
  the floor, which neither README.md nor the list of keys says. Should it work on every page?
- **Text in an open form isn't rescued.** If the terminal closes before Enter, a note that was being
  typed is gone. Should it count as an unsaved change?
- **Alt and a letter act as that letter.** So Alt-X removes the selection, which `u` brings back.
