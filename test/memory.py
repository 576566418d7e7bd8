#!/usr/bin/env python3
"""The watcher's peak memory goes by the size of the sheet, however much art is waiting."""
import contextlib
import os
import shutil
import subprocess
import sys

sys.dont_write_bytecode = True
from game import Game, wait_for, write


def save(path, side, grey):
    write(path, b"P5 %d %d 255\n" % (side, side) + bytes([grey]) * (side * side))


def image(side, grey):
    return side, side, bytes([grey, grey, grey, 255])


@contextlib.contextmanager
def watching(what, megabytes, *options):
    with open("log", "wb") as log:
        watcher = subprocess.Popen([os.environ["PROGRAM"], "art", "out", *options], stderr=log)
    try:
        yield Game()
        with open(f"/proc/{watcher.pid}/status") as status:
            [peak] = [int(line.split()[1]) * 1024 / 1e6 for line in status if line.startswith("VmHWM")]
        print(f"{what}: {peak:.0f} MB")
        assert peak < megabytes
    finally:
        watcher.kill()
        watcher.wait()


def wait_for_image_but(game, *gone):
    wait_for("an image", lambda: game.move_to_latest_map() or set(game.map["images"]) - set(gone))
    [name] = game.map["images"]
    return name


os.mkdir("art")
for grey in range(40):
    save(f"art/{grey}.pgm", 4096, grey)
with watching("forty images that each fill the sheet", 500) as game:
    first = wait_for_image_but(game)
    os.remove(f"art/{first}")
    second = wait_for_image_but(game, first)
    assert game.look(second) == image(4096, int(second.removesuffix(".pgm")))
shutil.rmtree("art")
