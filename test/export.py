#!/usr/bin/env python3
"""Keeps a backup of a folder, and exports its images again in half a second. Takes [IMAGES SIDE]."""
import os
import sys
import time
from concurrent.futures import ThreadPoolExecutor

sys.dont_write_bytecode = True
from harness import CheckingGame, Watcher, pam, wait_for, write

count, side = map(int, sys.argv[1:] or (45, 256))
names = [f"props/{index}.pam" for index in range(count)]
old, new = (side, side, b"old!"), (side, side, b"new!")
game = CheckingGame()


def export(image, seconds):
    began = time.monotonic()
    os.makedirs("art/props")
    for index, name in enumerate(names):
        time.sleep(max(began + seconds * index / count - time.monotonic(), 0))
        write(f"art/{name}", pam(*image))
    return time.monotonic() - began


def shows_the_export():
    game.move_to_latest_map()
    lost.update(set(names) - set(game.map["images"]))
    return lost or all(game.look(name) == new for name in names)


export(old, 0)
with Watcher("--size", 2048):
    game.wait_to_see(dict.fromkeys(names, old))
    lost, renamed_at = set(), time.monotonic()
    os.rename("art/props", "art/props.old")
    with ThreadPoolExecutor(1) as pool:
        exporting = pool.submit(export, new, 0.45)
        wait_for("the export", shows_the_export)

    print(f"exported in {exporting.result():.2f} s, and shown in {time.monotonic() - renamed_at:.2f} s")
    if exporting.result() >= 2:
        write(os.environ["SKIP_FILE"], b"this machine was too slow to export within 2 seconds")
    else:
        assert not lost, f"{len(lost)} names left the game"
