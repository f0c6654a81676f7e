"""What the scripts share: writing a delivery's folder, and typing into the built program, $PROGRAM."""
import fcntl
import os
import pathlib
import pty
import re
import shutil
import struct
import subprocess
import tempfile
import termios

PROGRAM = os.environ["PROGRAM"]
DEMO = pathlib.Path(__file__).parent.parent / "demo"

# The largest chain that NOTES.md promises to be quick for.
SIZES = [str(size) for size in range(34, 58, 2)]
SHOPS = [f"Shop {number}" for number in range(500)]

LEADING_COLUMNS = {
    "delivery": ["pack", "packs"],
    "stock": ["shop"],
    "display": ["shop"],
    "sales": ["shop", "date"],
}


def write_files(folder, **files):
    """Writes the rows of each file that's named, as in stock=[…], below a header with SIZES."""
    folder.mkdir(exist_ok=True)
    for name, rows in files.items():
        with open(folder / f"{name}.csv", "w") as file:
            for row in [LEADING_COLUMNS[name] + SIZES] + rows:
                print(*row, sep=",", file=file)


def copy_demo():
    """Returns a new folder with the demo's four files."""
    folder = pathlib.Path(tempfile.mkdtemp(dir="."))
    for file in DEMO.glob("*.csv"):
        shutil.copy(file, folder)
    return folder


class Terminal:
    """The program on a terminal of its own, once it has opened `folder` as . and drawn the grid."""

    def __init__(self, folder, columns=80, rows=24):
        self.keyboard, terminal = pty.openpty()
        fcntl.ioctl(terminal, termios.TIOCSWINSZ, struct.pack("4H", rows, columns, 0, 0))
        self.program = subprocess.Popen([PROGRAM, "."], cwd=folder, stdin=terminal, stdout=terminal)
        os.close(terminal)
        self.output = b""
        self.press("", "Warehouse")

    def press(self, keys, expected):
        """Types the keys, and waits until the program draws the expected text."""
        os.write(self.keyboard, keys.encode())
        start = len(self.output)
        while expected.encode() not in self.output[start:]:
            self.output += os.read(self.keyboard, 65536)

    def quit(self):
        os.write(self.keyboard, b"q")
        try:
            while more := os.read(self.keyboard, 65536):
                self.output += more
        except OSError:
            pass  # On Linux, this is how a read says that the program has closed the terminal.
        assert self.program.wait() == 0

    def words(self):
        """Returns all that has been drawn, with one space for each run of spaces and escape codes."""
        return re.sub(r"(\x1b\[[^a-zA-Z]*.| )+", " ", self.output.decode())
