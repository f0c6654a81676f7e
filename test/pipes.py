#!/usr/bin/env python3
"""Checks that the built program, $PROGRAM, refuses a named pipe, and doesn't wait for a writer."""
import os
import subprocess

from driver import PROGRAM, copy_demo


def check_refused(name, make):
    folder = copy_demo()
    (folder / name).unlink(missing_ok=True)
    make(folder / name)
    before = sorted(folder.iterdir())

    ended = subprocess.run([PROGRAM, folder], stdin=subprocess.DEVNULL,
                           capture_output=True, text=True, timeout=10)
    assert ended.returncode == 1 and name in ended.stderr, ended
    assert sorted(folder.iterdir()) == before and (folder / name).is_fifo()


def link_to_pipe(path):
    os.mkfifo(path.with_name("pipe"))
    path.symlink_to("pipe")


for name in ["delivery.csv", "stock.csv", "display.csv", "sales.csv", "plan.json"]:
    check_refused(name, os.mkfifo)
    check_refused(name, link_to_pipe)
