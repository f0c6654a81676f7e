#!/usr/bin/env python3
"""Checks that A takes the built program, $PROGRAM, under five seconds for 500 shops and 12 sizes.

Run it by `stet test --thorough --scripts`. Without --thorough, the build is three times as slow.
"""
import json
import os
import pathlib
import random

from driver import SHOPS, SIZES, Terminal, write_files

random.seed(1)
DAYS = [f"2024-01-{day}" for day in range(10, 24)]


def counts(choices):
    return random.choices(choices, k=len(SIZES))


def even_chain(stock, display, packs=0, loose=0):
    """Each shelf's stock and display are drawn from those choices, and all shelves sell alike."""
    kinds = [[f"P{number}", packs, *counts([0, 1, 2])] for number in range(8)]
    return {
        "delivery": kinds + [["loose", "", *counts([loose])]],
        "stock": [[shop, *counts(stock)] for shop in SHOPS],
        "display": [[shop, *counts(display)] for shop in SHOPS],
        "sales": [[shop, day, *counts([0, 0, 1])] for shop in SHOPS for day in DAYS],
    }


def uneven_chain(shelf):
    """Nothing is delivered. shelf(shop, size) gives its stock, its display and 14 days' sales."""
    files = {"delivery": [], "stock": [], "display": [], "sales": []}
    for number, shop in enumerate(SHOPS):
        has, shows, sold = zip(*(shelf(number, size) for size in range(len(SIZES))))
        files["stock"].append([shop, *has])
        files["display"].append([shop, *shows])
        files["sales"].append([shop, DAYS[0], *sold])
        files["sales"] += [[shop, day, *counts([0])] for day in DAYS[1:]]
    return files


def one_size_each(shop, size):
    return 100 if size == shop % 12 else 0, 2, 4


def few_full(one_in, most_on_the_rest):
    """One shelf in so many holds enough for the others, which are all running low."""
    def shelf(_shop, _size):
        is_full = random.randrange(one_in) == 0
        stock = random.randint(*((5 * one_in, 9 * one_in) if is_full else (0, most_on_the_rest)))
        return stock, 2, random.randint(3, 8)
    return shelf


def check(name, files, bars=(), many=None):
    """Times A, and returns the words drawn. `many` names a part of plan.json that has to be long."""
    folder = pathlib.Path(name)
    write_files(folder, **files)
    empty = {"season_weeks": 8, "packs": [], "loose": [], "transfers": []}
    (folder / "plan.json").write_text(json.dumps({**empty, "bars": bars}))

    # This is processor time, which other tests can't add to.
    before = os.times().children_user
    terminal = Terminal(folder)
    terminal.press("A", "changes")
    terminal.quit()
    seconds = os.times().children_user - before

    print(f"{seconds:.2f} s for {name}")
    assert seconds < 5
    if many:
        assert len(json.loads((folder / "plan.json").read_text())[many]) > 2000
    return terminal.words()


check("top-ups", even_chain(stock=range(1, 10), display=[1]), many="transfers")
check("displays", even_chain(stock=[0, 2, 6, 12], display=[1, 2, 3]), many="transfers")
check("large-delivery", even_chain(stock=range(10), display=[1], packs=2000, loose=3000),
      many="loose")

cut_off = [{"from": shop, "to": SHOPS[0]} for shop in SHOPS[1:]]
check("bars", even_chain(stock=[0, 2, 6, 12], display=[1, 2, 3]), bars=cut_off, many="transfers")

drawn = check("one-size-each", uneven_chain(one_size_each))
assert "Planned 15573 changes." in drawn and "5500 parcels, minimum 1" in drawn, drawn

for one_in in [3, 8, 20, 150]:
    for most in [0, 2]:
        check(f"one-in-{one_in}-and-up-to-{most}", uneven_chain(few_full(one_in, most)))
