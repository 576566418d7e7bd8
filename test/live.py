#!/usr/bin/env python3
"""Four artists save slowly, in four ways, while a game lags and the watcher is killed at random."""
import os
import random
import sys
import time
from concurrent.futures import ThreadPoolExecutor

sys.dont_write_bytecode = True
from harness import CheckingGame, Watcher, pam, write

SECONDS = 8
latest = {}  # Each image's last version, as (width, height, color).
versions = set()


def save_slowly(path, mode, contents, rng):
    with open(path, mode, buffering=0) as file:
        file.write(contents[:len(contents) // 2])
        time.sleep(rng.choice([0, 0.01, 0.06]))
        file.write(contents[len(contents) // 2:])


def artist(number, style):
    rng = random.Random(number)
    end = time.monotonic() + SECONDS
    while time.monotonic() < end:
        name = f"{style}-{rng.randrange(3)}.pam"
        path = f"art/{name}"
        width, height = latest[name][:2] if style == "overwrite" else (rng.randint(8, 32), rng.randint(8, 32))
        latest[name] = (width, height, rng.randbytes(4))
        versions.add((name, latest[name]))
        contents = pam(*latest[name])
        if style == "remove":
            os.remove(path)
        if style == "rename":
            save_slowly(f"{path}.tmp", "wb", contents, rng)
            os.rename(f"{path}.tmp", path)
        else:
            save_slowly(path, "r+b" if style == "overwrite" else "wb", contents, rng)
        time.sleep(rng.random() * 0.1)


styles = ["truncate", "overwrite", "rename", "remove"]
os.mkdir("art")
for name in [f"{style}-{index}.pam" for style in styles for index in range(3)]:
    latest[name] = (32, 32, random.Random(name).randbytes(4))
    versions.add((name, latest[name]))
    write(f"art/{name}", pam(*latest[name]))

# Twelve images always fit in this size, but their old versions soon fill it.
with Watcher("--size", 128) as watcher:
    game = CheckingGame()
    game.wait_to_see(latest)
    rng = random.Random(0)
    with ThreadPoolExecutor(len(styles)) as pool:
        artists = [pool.submit(artist, number, style) for number, style in enumerate(styles)]
        while not all(each.done() for each in artists):
            game.move_to_latest_map()
            shown = {name: game.look(name) for name in latest}
            assert set(shown.items()) <= versions, "an image is missing, or was never saved"
            if rng.random() < 0.1:
                assert watcher.kill() == -9, "the watcher had ended by itself"
                watcher.start()
            time.sleep(rng.choice([0.01, 0.01, 0.05, 0.3]))
            assert {name: game.look(name) for name in latest} == shown, "space was reused too soon"
            assert os.path.exists(f"out/{game.map['sheet']}"), "the game's sheet was removed"
        for each in artists:
            each.result()

    game.wait_to_see(latest)
    print(f"{len(versions)} saves, {game.map['map']} maps, ending on {game.map['sheet']}")
