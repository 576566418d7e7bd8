#!/usr/bin/env python3
"""The watcher's peak memory goes by the size of the sheet, however much art is waiting."""
import contextlib
import os
import shutil
import sys

sys.dont_write_bytecode = True
from harness import CheckingGame, Watcher, wait_for, write


def save(path, side, grey):
    write(path, b"P5 %d %d 255\n" % (side, side) + bytes([grey]) * (side * side))


def image(side, grey):
    return side, side, bytes([grey, grey, grey, 255])


@contextlib.contextmanager
def watching(what, megabytes, *options):
    with Watcher(*options) as watcher:
        yield CheckingGame()
        peak = watcher.peak_megabytes()
        print(f"{what}: {peak:.0f} MB")
        assert peak < megabytes


def wait_for_image_but(game, *gone):
    wait_for("an image", lambda: game.move_to_latest_map() or set(game.map["images"]) - set(gone))
    [name] = game.map["images"]
    return name


os.mkdir("art")
for grey in range(40):
    save(f"art/{grey}.pgm", 4096, grey)
with watching("forty images that each fill the sheet", 500) as game:
    first = wait_for_image_but(game)
    os.remove(f"art/{first}")
    second = wait_for_image_but(game, first)
    assert game.look(second) == image(4096, int(second.removesuffix(".pgm")))
shutil.rmtree("art")
shutil.rmtree("out")

# The other ways for art to pile up, on a sheet of a quarter of the size, with a quarter of the memory.
SMALLER = 125, "--size", "2048"


def wait_for_lines(game, words, count):
    def has_them():
        with open("log") as log:
            return len({line for line in log if words in line}) >= count

    wait_for(words, lambda: game and game.move_to_latest_map() or has_them())
    if game:
        game.move_to_latest_map()


os.mkdir("art")
os.mkdir("batch")
for index in range(1024):
    save(f"batch/{index}.pgm", 256, index % 256)
with watching("many small ones that arrive at once", *SMALLER) as game:
    wait_for("the first map", lambda: game.move_to_latest_map() or game.map["map"])
    os.rename("batch", "art/batch")
    wait_for_lines(game, "no room", 1024 - 64)
    shown = game.map

with watching("a restart with them", *SMALLER) as game:
    wait_for_lines(game, "no room", 1024 - 64)
    assert game.map == shown

    # Each of those that show is replaced by one that was waiting.
    for name in shown["images"]:
        os.remove(f"art/{name}")
    wait_for("others to show", lambda: game.move_to_latest_map()
             or len(game.map["images"].keys() - shown["images"].keys()) == 64)
    for name in game.map["images"]:
        assert game.look(name) == image(256, int(name[len("batch/"):-len(".pgm")]) % 256)
shutil.rmtree("art/batch")
shutil.rmtree("out")

with watching("one at a time, for a game that's silent", *SMALLER):
    for grey in range(16):
        save(f"art/{grey}.pgm", 2048, grey)
        wait_for_lines(None, "waiting for the game", grey)

with watching("one that's larger than the sheet", *SMALLER):
    wait_for_lines(None, "waiting for the game", 15)
    save("art/huge.pgm", 7000, 1)
    wait_for_lines(None, "larger than the sheet", 1)
shutil.rmtree("art")
