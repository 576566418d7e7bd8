#!/usr/bin/env python3
"""Fills most of a sheet with many images, and times each kind of work. Takes [SIZE IMAGES]."""
import os
import random
import sys
import time

sys.dont_write_bytecode = True
from harness import CheckingGame, Watcher, pam, wait_for, write

size, count = map(int, sys.argv[1:] or (4096, 5000))
rng = random.Random(1)
images = {}
game = CheckingGame()


def save(name, width, height):
    images[name] = (width, height, rng.randbytes(4))
    write(f"art/{name}", pam(*images[name]))


def time_until_shown(what, name):
    began = time.monotonic()
    game.wait_to_see({name: images[name]})
    print(f"{what}: {time.monotonic() - began:.2f} s")


os.mkdir("art")
mean_side = int((0.8 * size * size / count) ** 0.5)
for index in range(count):
    save(f"{index}.pam", rng.randint(1, 2 * mean_side - 1), rng.randint(1, 2 * mean_side - 1))

with Watcher("--size", size) as watcher:
    time_until_shown("the first map", "0.pam")
    first = game.map
    assert len(first["images"]) == count

    save("0.pam", mean_side, mean_side)
    time_until_shown("one change", "0.pam")
    assert {**game.map["images"], "0.pam": None} == {**first["images"], "0.pam": None}

    # Removing every other image leaves plenty of room, but no large gap.
    for index in range(1, count, 2):
        os.remove(f"art/{index}.pam")
        del images[f"{index}.pam"]
    wait_for("the removals", lambda: game.move_to_latest_map() or len(game.map["images"]) == len(images))
    assert game.map["sheet"] == first["sheet"]
    save("large.pam", size // 2, size // 2)
    time_until_shown("a fresh sheet", "large.pam")
    assert game.map["sheet"] != first["sheet"]
    wait_for("the old sheet to go", lambda: not os.path.exists(f"out/{first['sheet']}"))

    print(f"memory: {watcher.peak_megabytes():.0f} MB")
    watcher.kill()
    save("0.pam", 1, 1)
    watcher.start()
    time_until_shown("a restart", "0.pam")
    game.wait_to_see(images)
