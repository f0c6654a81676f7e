#!/usr/bin/env python3
"""Checks that A takes the built program, $PROGRAM, under five seconds for 500 shops and 12 sizes."""
import fcntl
import json
import os
import pathlib
import pty
import random
import struct
import subprocess
import termios

random.seed(1)
SIZES = [str(size) for size in range(34, 58, 2)]
SHOPS = [f"Shop {number}" for number in range(500)]


def counts(choices):
    return random.choices(choices, k=len(SIZES))


def write(path, keys, rows):
    with open(path, "w") as file:
        for row in [keys + SIZES] + rows:
            print(*row, sep=",", file=file)


def accept_all(folder):
    """Returns the processor time of the whole run, which other tests can't add to."""
    keyboard, terminal = pty.openpty()
    fcntl.ioctl(terminal, termios.TIOCSWINSZ, struct.pack("4H", 24, 80, 0, 0))
    before = os.times().children_user
    program = subprocess.Popen([os.environ["PROGRAM"], folder], stdin=terminal, stdout=terminal)
    os.close(terminal)
    screen = b""
    while b"Warehouse" not in screen:
        screen += os.read(keyboard, 65536)
    os.write(keyboard, b"Aq")
    try:
        while os.read(keyboard, 65536):
            pass
    except OSError:
        pass  # On Linux, this is how a read says that the program has closed the terminal.
    assert program.wait() == 0
    return os.times().children_user - before


def check(name, stock, display, packs=0, loose=0, bars=()):
    folder = pathlib.Path(name)
    folder.mkdir()
    delivery = [[f"P{number}", packs, *counts([0, 1, 2])] for number in range(8)]
    write(folder / "delivery.csv", ["pack", "packs"], delivery + [["loose", "", *counts([loose])]])
    write(folder / "stock.csv", ["shop"], [[shop, *counts(stock)] for shop in SHOPS])
    write(folder / "display.csv", ["shop"], [[shop, *counts(display)] for shop in SHOPS])
    sales = [[shop, f"2024-01-{day}", *counts([0, 0, 1])] for shop in SHOPS for day in range(10, 24)]
    write(folder / "sales.csv", ["shop", "date"], sales)
    empty = {"season_weeks": 8, "packs": [], "loose": [], "transfers": []}
    (folder / "plan.json").write_text(json.dumps({**empty, "bars": bars}))

    seconds = accept_all(folder)
    print(f"{seconds:.2f} s for {name}")
    plan = json.loads((folder / "plan.json").read_text())
    assert len(plan["loose" if loose else "transfers"]) > 2000
    assert seconds < 5


check("top-ups", stock=range(1, 10), display=[1])
check("displays", stock=[0, 2, 6, 12], display=[1, 2, 3])
check("large-delivery", stock=range(10), display=[1], packs=2000, loose=3000)

cut_off = [{"from": shop, "to": SHOPS[0]} for shop in SHOPS[1:]]
check("bars", stock=[0, 2, 6, 12], display=[1, 2, 3], bars=cut_off)
