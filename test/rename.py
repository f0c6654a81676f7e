#!/usr/bin/env python3
"""Checks that the built program, $PROGRAM, goes on saving in a renamed folder that it opened as ."""
import time

from driver import Terminal, copy_demo


def wait_for_lists(folder, packs):
    lists = folder / "picking-lists.txt"
    expected = f"From the warehouse to High Street\n  [ ] {packs}, sealed"
    deadline = time.monotonic() + 30
    while not (lists.exists() and lists.read_text().startswith(expected)):
        assert time.monotonic() < deadline, f"{lists} doesn't have {packs}"
        time.sleep(0.1)


folder = copy_demo()
terminal = Terminal(folder)
terminal.press("+", "Warehouse")
wait_for_lists(folder, "1 Small pack")

folder = folder.rename("renamed")
terminal.press("+", "Warehouse")
wait_for_lists(folder, "2 Small packs")

terminal.quit()
assert "Not saved" not in terminal.words()
wait_for_lists(folder, "2 Small packs")
