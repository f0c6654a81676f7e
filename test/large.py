#!/usr/bin/env python3
"""Allocates for a large chain with the built program, $PROGRAM, and checks the plan that it saves."""
import contextlib
import datetime
import json
import pathlib
import random
import subprocess
import time

from driver import PROGRAM, SHOPS, SIZES, Terminal, write_files

random.seed(1)
FOLDER = pathlib.Path(".")


def counts(high):
    return [random.randint(0, high) for _ in SIZES]


def rows(by_shop):
    return [[shop, *by_shop[shop]] for shop in SHOPS]


@contextlib.contextmanager
def timed(job):
    started = time.monotonic()
    yield
    print(f"{time.monotonic() - started:.2f} s to {job}")


PACKS_OF_EACH = 300
mixes = {f"P{number}": counts(2) for number in range(8)}
loose = counts(500)
stock = {shop: counts(9) for shop in SHOPS}
opening = {shop: stock[shop].copy() for shop in SHOPS}
display = {shop: counts(2) for shop in SHOPS}
days = [datetime.date(2024, 1, 1) + datetime.timedelta(day) for day in range(90)]
packs = [[name, PACKS_OF_EACH, *mix] for name, mix in mixes.items()]
sales = [[shop, day, *random.choices([0, 1, 2, "out"], [12, 3, 1, 2], k=len(SIZES))]
         for shop in SHOPS for day in days]
write_files(FOLDER, delivery=packs + [["loose", "", *loose]], stock=rows(stock),
            display=rows(display), sales=sales)

with timed("open"):
    terminal = Terminal(FOLDER, columns=160, rows=50)
with timed("accept every suggestion"):
    terminal.press("A", "changes")
with timed("move 100 times and show the lists"):
    terminal.press("j" * 100 + "p", "Picking lists")

# With three weeks left, some shelves are over and others short. 100 shops each send to the next.
with timed("send leftovers 100 times"):
    terminal.press("p" + "<" * 5 + "tjet" * 100 + "?", "Keys")
terminal.quit()

with open("plan.json") as file:
    plan = json.load(file)
assert plan["packs"] and plan["loose"] and plan["transfers"]
onward = [line for line in plan["transfers"]
          if SHOPS.index(line["to"]) == SHOPS.index(line["from"]) + 1]
assert 50 < len(onward) < len(plan["transfers"]), len(onward)
for name in mixes:
    assert sum(line["count"] for line in plan["packs"] if line["pack"] == name) <= PACKS_OF_EACH
for size, delivered in zip(SIZES, loose):
    assert sum(line["pieces"] for line in plan["loose"] if line["size"] == size) <= delivered
for line in plan["transfers"]:
    size = SIZES.index(line["size"])
    stock[line["from"]][size] -= line["pieces"]
    assert stock[line["from"]][size] >= display[line["from"]][size], line

with open("picking-lists.txt") as file:
    before, after = [line.split()[2:] for line in file if line.startswith("Total ")]
assert before == after

# The last count that the plan remembers is the last to be compared.
shop = plan["stock"][-1]["shop"]
was = opening[shop][-1]
opening[shop][-1] += 1
write_files(FOLDER, stock=rows(opening))
with timed("refuse changed stock"):
    ended = subprocess.run([PROGRAM, "./."], capture_output=True, text=True, timeout=60)
assert ended.returncode == 1, ended
assert f"{shop}'s {SIZES[-1]} was {was} and is now {was + 1}" in ended.stderr, ended
