"""What the scripts share: the watcher's process, plain images, and a game that checks what it sees."""
import os
import subprocess
import time

from game import Game, cell


def pam(width, height, color):
    header = f"P7\nWIDTH {width}\nHEIGHT {height}\nDEPTH 4\nMAXVAL 255\nENDHDR\n"
    return header.encode() + color * (width * height)


def write(path, contents):
    with open(path, "wb") as file:
        file.write(contents)


def wait_for(what, condition, seconds=60):
    deadline = time.monotonic() + seconds
    while not condition():
        assert time.monotonic() < deadline, f"still waiting for {what}"
        time.sleep(0.002)


class Watcher:
    """Runs the built program on art and out during a `with`. Its messages go to the file log."""

    def __init__(self, *options):
        self.options = options

    def __enter__(self):
        write("log", b"")
        self.start()
        return self

    def __exit__(self, *_):
        self.kill()

    def start(self, *other_options):
        command = [os.environ["PROGRAM"], "art", "out", *map(str, other_options or self.options)]
        with open("log", "ab") as log:
            self.process = subprocess.Popen(command, stderr=log)

    def kill(self):
        """Returns the exit code, which is -9 unless it had already ended."""
        self.process.kill()
        return self.process.wait()

    def peak_megabytes(self):
        with open(f"/proc/{self.process.pid}/status") as status:
            [kibibytes] = [int(line.split()[1]) for line in status if line.startswith("VmHWM")]
        return kibibytes * 1024 / 1e6

    def cpu_ticks(self):
        with open(f"/proc/{self.process.pid}/stat") as stat:
            return sum(map(int, stat.read().split()[13:15]))


class CheckingGame(Game):
    def look(self, name):
        """Returns an image's width, height and color. Every test image has just one color, all over its cell."""
        place = self.map["images"].get(name)
        if place is None:
            return None
        _, _, width, _ = cell(place, self.map.get("margin", 0))
        rows = self.cell_rows(name)
        color = rows[0][:4]
        assert all(row == color * width for row in rows), f"{name} is torn"
        return place["width"], place["height"], color

    def wait_to_see(self, images):
        def sees_all():
            self.move_to_latest_map()
            return all(self.look(name) == image for name, image in images.items())

        wait_for("the saved images", sees_all)
