#!/usr/bin/env python3
"""Renames thousands of images on a full sheet, in several ways, and times each. Takes [IMAGES_PER_ROW]."""
import os
import sys
import time
from concurrent.futures import ThreadPoolExecutor

sys.dont_write_bytecode = True
from harness import CheckingGame, Watcher, pam, wait_for, write

SIDE = 16
ARTISTS = 4
per_row = int(sys.argv[1]) if sys.argv[1:] else 64
paths = [f"props/{index % ARTISTS}/{index}.pam" for index in range(per_row * per_row)]
images = [(SIDE, SIDE, index.to_bytes(4, "big")) for index in range(len(paths))]
game = CheckingGame()


def move_folder(old, new):
    os.renames(f"art/{old}", f"art/{new}")
    paths[:] = [new + path[len(old):] for path in paths]


def renumber(artist):
    """Gives each of the artist's images the name that the one before it had."""
    free = f"{os.path.dirname(paths[artist])}/first.pam"
    for index in range(artist, len(paths), ARTISTS):
        os.rename(f"art/{paths[index]}", f"art/{free}")
        paths[index], free = free, paths[index]


def time_until_renamed(what):
    """Returns how many maps it took."""
    def is_done():
        game.move_to_latest_map()
        assert len(game.map["images"]) == len(paths), "an image has no name, or two"
        return game.map["images"] == expected

    began, before, expected = time.monotonic(), game.map["map"], dict(zip(paths, places))
    wait_for(what, is_done)
    print(f"{what}: {time.monotonic() - began:.2f} s")
    return game.map["map"] - before


for path, image in zip(paths, images):
    os.makedirs(os.path.dirname(f"art/{path}"), exist_ok=True)
    write(f"art/{path}", pam(*image))

with Watcher("--size", per_row * SIDE) as watcher:
    game.wait_to_see({paths[0]: images[0]})
    places = [game.map["images"][path] for path in paths]

    move_folder("props", "hall")
    assert time_until_renamed("a renamed folder") == 1
    move_folder("hall", "attic/hall")
    assert time_until_renamed("a folder moved into a new one") == 1
    with ThreadPoolExecutor(ARTISTS) as pool:
        list(pool.map(renumber, range(ARTISTS)))
    time_until_renamed("artists renumbering at the same time")

    game.wait_to_see(dict(zip(paths, images)))
    assert game.map["sheet"] == "sheet-1.pam" and "not updating" not in open("log").read()
    print(f"memory: {watcher.peak_megabytes():.0f} MB")
