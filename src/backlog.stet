// Output that the terminal hasn't taken yet.
//
// An ordinary write to a frozen terminal blocks the whole program, which then can't act on a
// signal. With these providers, output is queued, and is sent only by a wait that a signal ends.
import screen_io { ScreenIo }
import system { Stdout }

shared port Unsent = Backlog { add, take_all, put_back }

default Unsent = Backlog {}

type Backlog { bytes: List<u8> = [] }

fn Backlog.add(edit self, bytes: [u8]) { @bytes.extend(bytes) }

fn Backlog.take_all(edit self) -> List<u8> { replace(edit @bytes, []) }

// Another task may have added more in the meantime, and that stays behind these.
fn Backlog.put_back(edit self, bytes: [u8]) { @bytes = concat([bytes, @bytes]) }

// Blocks until the terminal has taken whatever is still queued.
pub fn flush() { Stdout.write(Unsent.take_all()) }

pub data QueuedOutput {}

pub QueuedOutput is Stdout {
  // These two aren't allowed to wait, so the output goes with the next frame.
  fn write(self, data: [u8]) { Unsent.add(data) }

  fn flush(self) -> Stdout.flush { :done }

  // If the wait is interrupted, the rest stays queued, and so counts as written.
  fn write_unbuffered(self, data: [u8], _more_ms: Int) -> Stdout.write_unbuffered {
    Unsent.add(data)
    bytes = Unsent.take_all()
    match Stdout.write_unbuffered(bytes, 0) {
      :done => {}
      :torn(sent) => Unsent.put_back(bytes[sent..])
      :canceled | :timed_out | :malformed => Unsent.put_back(bytes)
      :failed(problem) => return :failed(problem)
    }

    :done
  }
}

const normal_screen = "\x1b[?1049l"

// These reset the style, turn wrapping on and show the cursor.
const normal_modes = "\x1b[0m\x1b[?7h\x1b[?25h"

// Ctrl-Z stops the program with no wait, so the codes that give the shell its screen would still be
// queued. This sends them first.
pub data QueuedScreen {}

pub QueuedScreen is ScreenIo {
  fn suspend(self) -> ScreenIo.suspend {
    _ = ScreenIo.draw(normal_modes + normal_screen)
    outcome = ScreenIo.suspend()

    // Going back to the normal screen a second time would move the shell's cursor.
    Unsent.add(Unsent.take_all().replace(normal_screen, ""))
    outcome
  }

  forward size, palette, is_full_screen, hold, release, draw, write, read, wait_for_resize
}
