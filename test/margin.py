#!/usr/bin/env python3
"""Thousands of tiny images with the widest margin cost no more than their sheet. Takes [SIZE IMAGES]."""
import os
import random
import sys
import time

sys.dont_write_bytecode = True
from harness import CheckingGame, Watcher, pam, wait_for, write

size, count = map(int, sys.argv[1:] or (4096, 5000))
room = min(count, (size // 192) ** 2)
rng = random.Random(1)
images = {}
game = CheckingGame()


def save(name):
    images[name] = (rng.randint(1, 8), rng.randint(1, 8), rng.randbytes(4))
    write(f"art/{name}", pam(*images[name]))


def time_until(what, condition):
    began = time.monotonic()
    wait_for(what, lambda: game.move_to_latest_map() or condition())
    seconds = time.monotonic() - began
    print(f"{what}: {seconds:.2f} s")
    return seconds


def time_a_save(what):
    name = next(iter(game.map["images"]))
    save(name)
    assert time_until(what, lambda: game.look(name) == images[name]) < 5 * (size / 4096) ** 2


os.mkdir("art")
for index in range(count):
    save(f"{index}.tile.pam" if index % 2 else f"{index}.pam")

with Watcher("--size", size, "--margin", 64) as watcher:
    time_until("the first map", lambda: game.map["map"])
    assert len(game.map["images"]) == room
    time_a_save("one change")
    time_a_save("another")
    game.wait_to_see({name: images[name] for name in game.map["images"]})

    peak = watcher.peak_megabytes()
    print(f"memory: {peak:.0f} MB")
    assert peak < size * size * 4 / 1e6

    watcher.kill()
    watcher.start("--margin", 8)
    time_until("a margin that leaves room for all", lambda: game.map["margin"] == 8 and len(game.map["images"]) == count)
    game.wait_to_see(images)
