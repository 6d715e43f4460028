#!/usr/bin/env python3
"""Signals the built program, $PROGRAM, while its terminal has stopped taking output."""
import contextlib
import fcntl
import json
import multiprocessing
import os
import pty
import re
import select
import signal
import struct
import subprocess
import termios
import time


class Job:
    """The program in the foreground of a terminal of 80 by 24, with this process as its shell."""

    def __init__(self, folder):
        self.folder, self.output = folder, b""
        self.keyboard, self.terminal = pty.openpty()
        fcntl.ioctl(self.terminal, termios.TIOCSWINSZ, struct.pack("4H", 24, 80, 0, 0))
        os.setsid()
        fcntl.ioctl(self.terminal, termios.TIOCSCTTY, 0)
        signal.signal(signal.SIGTTOU, signal.SIG_IGN)

    def open(self):
        def take_foreground():
            os.setpgid(0, 0)
            os.tcsetpgrp(0, os.getpid())
            signal.signal(signal.SIGTTOU, signal.SIG_DFL)

        self.program = subprocess.Popen(
            [os.environ["PROGRAM"], self.folder], preexec_fn=take_foreground,
            stdin=self.terminal, stdout=self.terminal, stderr=self.terminal,
        )
        self.press(b"", b"Floor")

    def read(self, quiet=0.1):
        while select.select([self.keyboard], [], [], quiet)[0]:
            self.output += os.read(self.keyboard, 65536)

    def press(self, keys, expected):
        seen, deadline = len(self.output), time.monotonic() + 30
        os.write(self.keyboard, keys)
        while expected not in self.output[seen:]:
            assert time.monotonic() < deadline, (expected, self.output[-500:])
            self.read()

    def press_unseen(self, keys):
        for key in keys:
            os.write(self.keyboard, bytes([key]))
            time.sleep(0.1)

    def suspend_output(self):
        termios.tcflow(self.terminal, termios.TCOOFF)

    def fill_output(self):
        """Leaves no room in the terminal's buffer, as if nobody had been reading it."""
        filler = os.open(os.ttyname(self.terminal), os.O_WRONLY | os.O_NONBLOCK)
        for size in (256, 256, 1):
            time.sleep(0.05)
            with contextlib.suppress(BlockingIOError):
                while True:
                    os.write(filler, b"\0" * size)

    def stop_by_ctrl_z(self):
        os.write(self.keyboard, b"\x1a")
        assert os.WIFSTOPPED(os.waitpid(self.program.pid, os.WUNTRACED)[1])
        self.read()

    def wake(self):
        """Takes output again, and returns the exit status and what's left on the normal screen."""
        termios.tcflow(self.terminal, termios.TCOON)
        deadline = time.monotonic() + 30
        while self.program.poll() is None:
            assert time.monotonic() < deadline, "it didn't end"
            self.read()
        self.read()
        assert termios.tcgetattr(self.terminal)[3] & termios.ICANON
        return self.program.returncode, self.output.split(b"\x1b[?1049l")[-1].decode()

    def microphones(self, subfolder=""):
        with open(f"{self.folder}/{subfolder}/setup.json") as file:
            setup = json.load(file)
        assert [player["name"] for player in setup["players"]] == ["Drums"]
        return len(setup["mics"])

    def rescued(self):
        """Returns what the program says of a rescue."""
        return f"micplot: the unsaved changes are in {self.folder}/copy-1\r\n"


def unread(job):
    job.press_unseen(b"21212121")


def frozen_for_six_seconds(job, freeze, stop, is_changed):
    if is_changed:
        job.press(b"m", b"unsaved")
    freeze(job)
    job.program.send_signal(stop)
    time.sleep(6)
    assert job.microphones() == 1 and os.path.exists(f"{job.folder}/copy-1") == is_changed
    assert not is_changed or job.microphones("copy-1") == 2

    assert job.wake() == (-stop, job.rescued() if is_changed else "")
    job.open()
    assert (b"subfolder copy-1" in job.output) == is_changed


def whatever_it_was_doing(job, freeze, event, stop):
    """The work is on disk before the terminal wakes, and the terminal is then put back."""
    job.press(b"m", b"unsaved")
    if event == "stopped":
        job.stop_by_ctrl_z()
    freeze(job)
    if isinstance(event, bytes):
        job.press_unseen(event)
    elif isinstance(event, signal.Signals):
        job.program.send_signal(event)
        time.sleep(0.1)

    # A shutdown continues the program too, in case it's stopped.
    job.program.send_signal(stop)
    job.program.send_signal(signal.SIGCONT)
    deadline = time.monotonic() + 6
    while not os.path.exists(f"{job.folder}/copy-1/floor-plot.svg"):
        assert time.monotonic() < deadline, "there's no copy"
        time.sleep(0.05)
    assert job.microphones() == 1 and job.microphones("copy-1") == 2
    assert job.wake() == (-stop, job.rescued())


def never_wakes(job):
    job.press(b"m", b"unsaved")
    job.suspend_output()
    job.program.terminate()
    assert job.program.wait(20) == -signal.SIGTERM and job.microphones("copy-1") == 2


def ctrl_z_leaves_the_screen_once(job):
    job.stop_by_ctrl_z()
    assert re.findall(rb"\?1049(.)", job.output) == [b"h", b"l"]
    assert all(re.findall(mode, job.output)[-1] == b"h" for mode in (rb"\?25(.)", rb"\?7(.)"))
    job.program.send_signal(signal.SIGCONT)
    job.press(b"m", b"unsaved")
    job.press_unseen(b"qd")
    assert job.wake() == (0, "")
    assert re.findall(rb"\?1049(.)", job.output) == [b"h", b"l", b"h", b"l"]


def attempt(number, check, *arguments):
    """Runs a check on a program that has saved drums with one microphone. Returns any failure."""
    job = Job(f"band-{number}")
    try:
        job.open()
        job.press(b"pdms", b"Saved in")
        check(job, *arguments)
    except (AssertionError, OSError, subprocess.TimeoutExpired) as problem:
        names = [getattr(part, "__name__", part) for part in (check, *arguments)]
        return f"{names}: {problem!r}, after {job.output[-120:]}"
    finally:
        job.program.kill()
        job.program.wait()


cases = [(never_wakes,), (ctrl_z_leaves_the_screen_once,)]
cases += [
    (frozen_for_six_seconds, freeze, stop, is_changed)
    for freeze in (unread, Job.suspend_output)
    for stop in (signal.SIGTERM, signal.SIGHUP)
    for is_changed in (True, False)
]

# Each of these makes the program write: a page, a dialog, Ctrl-L, Ctrl-C, Ctrl-Z, a resize and fg.
events = [b"", b"2", b"q", b"\x0c", b"\x03", b"\x1a", signal.SIGWINCH, signal.SIGCONT]
cases += [
    (whatever_it_was_doing, freeze, event, stop)
    for freeze in (Job.fill_output, Job.suspend_output)
    for event in events + [signal.SIGSTOP, "stopped"]
    for stop in (signal.SIGTERM, signal.SIGHUP, signal.SIGINT)
]

# Each case has a process of its own, since a process can have only one terminal.
with multiprocessing.get_context("fork").Pool(8, maxtasksperchild=1) as pool:
    numbered = [(number, *case) for number, case in enumerate(cases)]
    failures = [failure for failure in pool.starmap(attempt, numbered, chunksize=1) if failure]
assert not failures, "\n".join([f"{len(failures)} of {len(cases)} failed:"] + failures)
print(f"{len(cases)} cases passed")
