#!/usr/bin/env python3
"""Checks that A takes the built program, $PROGRAM, under five seconds for 500 shops and 12 sizes.

Run it by `stet test --thorough --scripts`. Without --thorough, the build is three times as slow.
"""
import fcntl
import json
import os
import pathlib
import pty
import random
import re
import struct
import subprocess
import termios

random.seed(1)
SIZES = [str(size) for size in range(34, 58, 2)]
SHOPS = [f"Shop {number}" for number in range(500)]


def counts(choices):
    return random.choices(choices, k=len(SIZES))


def write(path, keys, rows):
    with open(path, "w") as file:
        for row in [keys + SIZES] + rows:
            print(*row, sep=",", file=file)


def accept_all(folder):
    """Returns the run's processor time, which other tests can't add to, and the words drawn."""
    keyboard, terminal = pty.openpty()
    fcntl.ioctl(terminal, termios.TIOCSWINSZ, struct.pack("4H", 24, 80, 0, 0))
    before = os.times().children_user
    program = subprocess.Popen([os.environ["PROGRAM"], folder], stdin=terminal, stdout=terminal)
    os.close(terminal)
    screen = b""
    while b"Warehouse" not in screen:
        screen += os.read(keyboard, 65536)
    os.write(keyboard, b"A")
    while b"changes" not in screen:
        screen += os.read(keyboard, 65536)
    os.write(keyboard, b"q")
    try:
        while more := os.read(keyboard, 65536):
            screen += more
    except OSError:
        pass  # On Linux, this is how a read says that the program has closed the terminal.
    assert program.wait() == 0
    words = re.sub(r"(\x1b\[[^a-zA-Z]*.| )+", " ", screen.decode())
    return os.times().children_user - before, words


def check(name, stock, display, packs=0, loose=0, bars=()):
    folder = pathlib.Path(name)
    folder.mkdir()
    delivery = [[f"P{number}", packs, *counts([0, 1, 2])] for number in range(8)]
    write(folder / "delivery.csv", ["pack", "packs"], delivery + [["loose", "", *counts([loose])]])
    write(folder / "stock.csv", ["shop"], [[shop, *counts(stock)] for shop in SHOPS])
    write(folder / "display.csv", ["shop"], [[shop, *counts(display)] for shop in SHOPS])
    sales = [[shop, f"2024-01-{day}", *counts([0, 0, 1])] for shop in SHOPS for day in range(10, 24)]
    write(folder / "sales.csv", ["shop", "date"], sales)
    empty = {"season_weeks": 8, "packs": [], "loose": [], "transfers": []}
    (folder / "plan.json").write_text(json.dumps({**empty, "bars": bars}))

    seconds, _ = accept_all(folder)
    print(f"{seconds:.2f} s for {name}")
    plan = json.loads((folder / "plan.json").read_text())
    assert len(plan["loose" if loose else "transfers"]) > 2000
    assert seconds < 5


def check_transfers(name, shelf):
    """Nothing is delivered. shelf(shop, size) gives its stock, its display and 14 days' sales."""
    folder = pathlib.Path(name)
    folder.mkdir()
    stock, display, sales = [], [], []
    for number, shop in enumerate(SHOPS):
        has, shows, sold = zip(*(shelf(number, size) for size in range(len(SIZES))))
        stock.append([shop, *has])
        display.append([shop, *shows])
        sales.append([shop, "2024-01-10", *sold])
        sales += [[shop, f"2024-01-{day}", *counts([0])] for day in range(11, 24)]
    write(folder / "delivery.csv", ["pack", "packs"], [])
    write(folder / "stock.csv", ["shop"], stock)
    write(folder / "display.csv", ["shop"], display)
    write(folder / "sales.csv", ["shop", "date"], sales)

    seconds, words = accept_all(folder)
    print(f"{seconds:.2f} s for {name}")
    assert seconds < 5
    return words


check("top-ups", stock=range(1, 10), display=[1])
check("displays", stock=[0, 2, 6, 12], display=[1, 2, 3])
check("large-delivery", stock=range(10), display=[1], packs=2000, loose=3000)

cut_off = [{"from": shop, "to": SHOPS[0]} for shop in SHOPS[1:]]
check("bars", stock=[0, 2, 6, 12], display=[1, 2, 3], bars=cut_off)

drawn = check_transfers("one-size-each", lambda shop, size: (100 if size == shop % 12 else 0, 2, 4))
assert "Planned 15573 changes." in drawn and "5500 parcels, minimum 1" in drawn, drawn


def uneven(one_in, most_on_the_rest):
    """One shelf in so many holds enough for the others, which are all running low."""
    def shelf(_shop, _size):
        is_full = random.randrange(one_in) == 0
        stock = random.randint(*((5 * one_in, 9 * one_in) if is_full else (0, most_on_the_rest)))
        return stock, 2, random.randint(3, 8)
    return shelf


for one_in in [3, 8, 20, 150]:
    for most in [0, 2]:
        check_transfers(f"one-in-{one_in}-and-up-to-{most}", uneven(one_in, most))
