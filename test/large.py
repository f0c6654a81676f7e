#!/usr/bin/env python3
"""Allocates for a large chain with the built program, $PROGRAM, and checks the plan that it saves."""
import datetime
import fcntl
import json
import os
import pty
import random
import struct
import subprocess
import termios
import time

random.seed(1)
SIZES = [str(size) for size in range(34, 58, 2)]
SHOPS = [f"Shop {number}" for number in range(500)]


def counts(high):
    return [random.randint(0, high) for _ in SIZES]


def write(name, keys, rows):
    with open(name, "w") as file:
        for row in [keys + SIZES] + rows:
            print(*row, sep=",", file=file)


PACKS_OF_EACH = 300
mixes = {f"P{number}": counts(2) for number in range(8)}
loose = counts(500)
stock = {shop: counts(9) for shop in SHOPS}
opening = {shop: stock[shop].copy() for shop in SHOPS}
display = {shop: counts(2) for shop in SHOPS}
days = [datetime.date(2024, 1, 1) + datetime.timedelta(day) for day in range(90)]
packs = [[name, PACKS_OF_EACH, *mix] for name, mix in mixes.items()]
write("delivery.csv", ["pack", "packs"], packs + [["loose", "", *loose]])
write("stock.csv", ["shop"], [[shop, *stock[shop]] for shop in SHOPS])
write("display.csv", ["shop"], [[shop, *display[shop]] for shop in SHOPS])
sales = [[shop, day, *random.choices([0, 1, 2, "out"], [12, 3, 1, 2], k=len(SIZES))]
         for shop in SHOPS for day in days]
write("sales.csv", ["shop", "date"], sales)

keyboard, terminal = pty.openpty()
fcntl.ioctl(terminal, termios.TIOCSWINSZ, struct.pack("4H", 50, 160, 0, 0))
started = time.monotonic()
program = subprocess.Popen([os.environ["PROGRAM"], "."], stdin=terminal, stdout=terminal)
os.close(terminal)


def press(keys, expected):
    global started
    os.write(keyboard, keys)
    screen = b""
    while expected not in screen:
        screen += os.read(keyboard, 65536)
    print(f"{time.monotonic() - started:.2f} s for {keys[:9]}")
    started = time.monotonic()


press(b"", b"Warehouse")
press(b"A", b"changes")
press(b"j" * 100 + b"p", b"Picking lists")

# With three weeks left, some shelves are over and others short. 100 shops each send to the next.
press(b"p" + b"<" * 5 + b"tjet" * 100 + b"?", b"Keys")
os.write(keyboard, b"q")
try:
    while os.read(keyboard, 65536):
        pass
except OSError:
    pass  # On Linux, this is how a read says that the program has closed the terminal.
assert program.wait() == 0

with open("plan.json") as file:
    plan = json.load(file)
assert plan["packs"] and plan["loose"] and plan["transfers"]
onward = [line for line in plan["transfers"]
          if SHOPS.index(line["to"]) == SHOPS.index(line["from"]) + 1]
assert 50 < len(onward) < len(plan["transfers"]), len(onward)
for name in mixes:
    assert sum(line["count"] for line in plan["packs"] if line["pack"] == name) <= PACKS_OF_EACH
for size, delivered in zip(SIZES, loose):
    assert sum(line["pieces"] for line in plan["loose"] if line["size"] == size) <= delivered
for line in plan["transfers"]:
    size = SIZES.index(line["size"])
    stock[line["from"]][size] -= line["pieces"]
    assert stock[line["from"]][size] >= display[line["from"]][size], line

with open("picking-lists.txt") as file:
    before, after = [line.split()[2:] for line in file if line.startswith("Total ")]
assert before == after

# The last count that the plan remembers is the last to be compared.
shop = plan["stock"][-1]["shop"]
was = opening[shop][-1]
opening[shop][-1] += 1
write("stock.csv", ["shop"], [[shop, *opening[shop]] for shop in SHOPS])
started = time.monotonic()
ended = subprocess.run([os.environ["PROGRAM"], "./."], capture_output=True, text=True, timeout=60)
print(f"{time.monotonic() - started:.2f} s to refuse changed stock")
assert ended.returncode == 1, ended
assert f"{shop}'s {SIZES[-1]} was {was} and is now {was + 1}" in ended.stderr, ended
