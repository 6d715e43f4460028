#!/usr/bin/env python3
"""Types into the built program, $PROGRAM, on a pseudo-terminal, and reads the files it saves."""
import csv
import fcntl
import json
import math
import os
import pty
import random
import select
import signal
import struct
import subprocess
import termios
import time
from xml.etree import ElementTree


def start(folder, columns, rows):
    """Returns the running program, and the far end of its terminal."""
    keyboard, terminal = pty.openpty()
    fcntl.ioctl(terminal, termios.TIOCSWINSZ, struct.pack("4H", rows, columns, 0, 0))
    program = subprocess.Popen(
        [os.environ["PROGRAM"], folder], stdin=terminal, stdout=terminal, stderr=terminal,
        start_new_session=True, preexec_fn=lambda: fcntl.ioctl(0, termios.TIOCSCTTY, 0),
    )
    os.close(terminal)
    return program, keyboard


def session(folder, keys, hang_up_at=None):
    """Types the keys once the screen is up, and returns the output when the program has ended.

    The terminal is closed if it shows `hang_up_at`. Otherwise the program has to end cleanly.
    """
    started = time.monotonic()
    program, keyboard = start(folder, 120, 40)
    output = b""
    try:
        while True:
            assert select.select([keyboard], [], [], 60)[0], "it stopped answering"
            try:
                chunk = os.read(keyboard, 65536)
            except OSError:  # On Linux, this means that the program has closed the terminal.
                break
            if not chunk:
                break
            output += chunk
            if keys and b"Floor" in output:
                os.write(keyboard, keys)
                keys = b""
            if hang_up_at and hang_up_at in output:
                os.close(keyboard)
                break
        expected = -signal.SIGHUP if hang_up_at else 0
        assert program.wait(10) == expected and b"panic" not in output, output[-2000:]
    finally:
        program.kill()
    print(f"{folder}: {time.monotonic() - started:.2f} s")
    return output


def answer_times(folder, keys):
    """Returns how long each key takes to change a screen of 80 by 24, in seconds."""
    program, keyboard = start(folder, 80, 24)
    times = []
    try:
        output = b""
        while b"Floor" not in output:
            assert select.select([keyboard], [], [], 60)[0], "it didn't start"
            output += os.read(keyboard, 65536)
        for key in keys:
            while select.select([keyboard], [], [], 0.05)[0]:
                os.read(keyboard, 65536)
            pressed = time.monotonic()
            os.write(keyboard, key)
            assert select.select([keyboard], [], [], 60)[0], f"{key} wasn't answered"
            times.append(time.monotonic() - pressed)
    finally:
        program.kill()
        program.wait()
    return times


def position(thing):
    return thing["at"]["x"], thing["at"]["y"], thing["height"]


def check_saved(folder):
    """Checks both sheets against the setup, and returns the channel list's delays."""
    with open(f"{folder}/setup.json", encoding="utf-8") as file:
        setup = json.load(file)
    with open(f"{folder}/channels.csv", encoding="utf-8-sig", newline="") as file:
        rows = {int(row["Channel"]): row for row in csv.DictReader(file)}
    delays = {channel: row["Delay (samples)"] for channel, row in rows.items()}
    assert list(delays) == sorted(mic["channel"] for mic in setup["mics"])
    latencies = {mic["channel"]: mic["latency"] for mic in setup["mics"]}
    assert {channel: int(row["Latency (samples)"]) for channel, row in rows.items()} == latencies

    speed = 33130 * math.sqrt(1 + setup["room"]["temperature"] / 273.15)
    for player in setup["players"]:
        arrivals = {
            mic["channel"]: math.dist(position(mic), position(player))
            / speed
            * setup["sample_rate"]
            for mic in setup["mics"]
            if mic.get("wanted") == player["name"]
        }
        recorded = {
            channel: arrival + latencies[channel] + int(delays[channel])
            for channel, arrival in arrivals.items()
        }
        for channel in arrivals:
            assert delays[channel].isdigit() and "0" in (delays[other] for other in arrivals)
            assert abs(recorded[channel] - recorded[max(arrivals, key=arrivals.get)]) <= 0.51
            milliseconds = 1000 * int(delays[channel]) / setup["sample_rate"]
            assert abs(float(rows[channel]["Delay (ms)"]) - milliseconds) <= 0.0051

    plot = ElementTree.parse(f"{folder}/floor-plot.svg").getroot()
    assert {player["name"] for player in setup["players"]} <= {part.text for part in plot}

    # A protractor on each microphone's pointer gives its aim.
    pointers = [part for part in plot if part.get("stroke") == "#075985"]
    assert len(pointers) == len(setup["mics"])
    for mic, pointer in zip(setup["mics"], pointers):
        x1, y1, x2, y2 = (float(pointer.get(name)) for name in ("x1", "y1", "x2", "y2"))
        assert round(math.degrees(math.atan2(x2 - x1, y1 - y2))) % 360 == mic["aim"]
    return delays


def orchestra(players, mics, screens):
    """A setup far larger than any band's, in the largest room."""
    dice = random.Random(1)

    def place():
        return {"x": dice.randint(1100, 48900), "y": dice.randint(1100, 48900)}

    def height():
        return dice.randint(1, 50000)

    return {
        "room": {"width": 50000, "depth": 50000, "ceiling": 50000, "temperature": 30},
        "sample_rate": 192000,
        "players": [
            {"name": f"P{n}", "at": place(), "height": height(), "loudness": 90}
            for n in range(players)
        ],
        "mics": [
            {"channel": n + 1, "name": "Mic", "at": place(), "height": height(), "aim": n % 360,
             "tilt": n % 181 - 90, "pattern": "cardioid", "wanted": f"P{n % players}",
             "latency": dice.choice((0, 9999, dice.randint(0, 9999)))}
            for n in range(mics)
        ],
        "screens": [
            {"at": place(), "facing": n % 360, "width": 2000, "height": height(), "loss": 10}
            for n in range(screens)
        ],
    }


def big_band(pattern):
    """20 players and 48 microphones. Each is above its player, which allows the most turns."""
    players = [
        {"name": f"P{n}", "at": {"x": 80 + 160 * (n % 5), "y": 75 + 150 * (n // 5)},
         "height": 40 + 6 * n, "loudness": 80 + 7 * n % 25}
        for n in range(20)
    ]
    return {
        "room": {"width": 800, "depth": 600, "ceiling": 300, "temperature": 24},
        "sample_rate": 48000,
        "players": players,
        "mics": [
            {"channel": n + 1, "name": "Mic", "at": players[n % 20]["at"], "height": 200 + n,
             "aim": 7 * n, "tilt": 0, "pattern": pattern, "wanted": f"P{n % 20}",
             "latency": 3 * (48 - n)}
            for n in range(48)
        ],
        "screens": [
            {"at": {"x": 160 * n, "y": 300}, "facing": 90, "width": 400, "height": 150, "loss": 10}
            for n in range(1, 5)
        ],
    }


def store(folder, setup):
    os.mkdir(folder)
    with open(f"{folder}/setup.json", "w") as file:
        json.dump(setup, file)


def delays_follow_each_change(folder):
    # Drums with microphones at 0.3 and 0.6 m, renamed to something that has to be escaped.
    session(folder, "pd\r\x15<Sly> & \"Café\"\rmmpvmgsq".encode())
    assert check_saved(folder) == {1: "42", 2: "0", 3: "0"}

    # It's recalled, and the far microphone goes back another 0.3 m.
    session(folder, b"\t\t\tjjjqs")
    assert check_saved(folder) == {1: "83", 2: "0", 3: "0"}

    # The close microphone gets a latency of more than its delay, so the far one waits for it.
    session(folder, b"\t\t\r" + b"\t" * 8 + b"\x15100\rqs")
    assert check_saved(folder) == {1: "0", 2: "17", 3: "0"}


def a_closed_terminal_leaves_a_copy(folder):
    session(folder, b"+", hang_up_at=b"unsaved")
    assert b"copy-1" in session(folder, b"q")
    assert check_saved(f"{folder}/copy-1") == check_saved(folder)


def each_key_takes_under_a_quarter_second(pattern):
    """The quicker of two runs counts, since the machine may be busy with something else."""
    back, page_down, end = b"\x1b[Z", b"\x1b[6~", b"\x1b[F"
    keys = [b"K", back, b"K"] + [back] * 4 + [b"t", b"K", b"{", b"]", b"a", b"u", b"g", b"x"]
    keys += [b"2", page_down, page_down, end, b"3", b"s"]
    runs = []
    for folder in (f"{pattern}-1", f"{pattern}-2"):
        store(folder, big_band(pattern))
        runs.append(answer_times(folder, keys))
    seconds, key = max(zip(map(min, *runs), keys))
    print(f"{pattern}: the slowest key is {key}, at {seconds:.3f} s")
    assert seconds <= 0.25


def spreading_every_label_takes_under_a_quarter_second():
    """Saves a band that has the longest names, and stands in one corner."""
    heap = big_band("cardioid")
    for thing in heap["players"] + heap["mics"]:
        thing["at"] = {"x": 0, "y": 0}
        for field in thing.keys() & {"name", "wanted"}:
            thing[field] = thing[field].rjust(24, "W")
    store("heap", heap)
    seconds = min(answer_times("heap", [b"K", b"s", b"K", b"s"])[1::2])
    print(f"heap: a save takes {seconds:.3f} s")
    assert seconds <= 0.25 and len(check_saved("heap")) == 48


def an_orchestra_is_changed_and_saved(folder):
    store(folder, orchestra(players=100, mics=200, screens=50))
    session(folder, b"l\x1b[Zl" + b"\x1b[Z" * 50 + b"lJ]{tzzzzz2\x1b[6~3\x1b[6~sq")
    assert len(check_saved(folder)) == 200


def save_and_quit_keeps_edited_sheets(folder):
    """Both sheets are edited, with bytes that aren't text."""
    channels = check_saved(folder).keys()
    edited = {}
    for name in ("channels.csv", "floor-plot.svg"):
        with open(f"{folder}/{name}", "r+b") as file:
            edited[name.replace(".", "-kept-1.")] = file.read() + b"\xff\x00 Gains"
            file.write(b"\xff\x00 Gains")
    left_on_terminal = session(folder, b"lqs").split(b"\x1b[?1049l")[-1]
    for name, contents in edited.items():
        with open(f"{folder}/{name}", "rb") as file:
            assert file.read() == contents and name.encode() in left_on_terminal
    assert check_saved(folder).keys() == channels and len(os.listdir(folder)) == 5


def main():
    """A check that's given an earlier one's folder goes on from what was saved there."""
    delays_follow_each_change("band")
    a_closed_terminal_leaves_a_copy("band")

    for pattern in ("omni", "cardioid", "hypercardioid", "figure_8"):
        each_key_takes_under_a_quarter_second(pattern)
    spreading_every_label_takes_under_a_quarter_second()

    an_orchestra_is_changed_and_saved("orchestra")
    save_and_quit_keeps_edited_sheets("orchestra")


main()
