#!/usr/bin/env python3
"""Many images wait for room that they'll never get, and hold up no other. Takes [SHOWN WAITING]."""
import os
import random
import sys
import time

sys.dont_write_bytecode = True
from harness import CheckingGame, Watcher, pam, wait_for, write

SIZE = 4096
shown, waiting = map(int, sys.argv[1:] or (5000, 1000))
rng = random.Random(1)
game = CheckingGame()


def save(name, width, height):
    image = (width, height, rng.randbytes(4))
    write(f"art/{name}", pam(*image))
    return {name: image}


def refused():
    game.move_to_latest_map()
    with open("log") as lines:
        return {line.split()[2] for line in lines if "no room" in line}


os.mkdir("art")
with Watcher() as watcher:
    # The bar's second version is away from the edge, so a.pam needs a fresh sheet.
    game.wait_to_see(save("bar.pam", 1500, SIZE))
    game.wait_to_see(save("bar.pam", 1500, SIZE))
    assert game.map["images"]["bar.pam"]["x"] == 1500
    watcher.kill()
    for index in range(shown):
        save(f"{index}.pam", rng.randint(1, 12), rng.randint(1, 12))
    wanted = save("a.pam", 2500, 100)
    for index in range(waiting):
        save(f"z{index}.pam", 2600 + index % 1400, 1 + index // 1400)

    began = time.monotonic()
    watcher.start()
    wait_for("the first map", lambda: game.move_to_latest_map() or game.look("0.pam"))
    delays = []
    while game.look("a.pam") is None:
        assert time.monotonic() < began + 300, "a.pam never showed"
        saved_at = time.monotonic()
        game.wait_to_see(save("0.pam", rng.randint(1, 12), rng.randint(1, 12)))
        delays.append(time.monotonic() - saved_at)

    game.wait_to_see(wanted)
    print(f"a.pam: {time.monotonic() - began:.2f} s, and other saves: up to {max(delays, default=0):.2f} s")
    assert max(delays, default=0) < 2

    wait_for("every refusal", lambda: len(refused()) == waiting, 300)
    assert "a.pam:" not in refused()

    def is_idle():
        ticks = watcher.cpu_ticks()
        time.sleep(1)
        return watcher.cpu_ticks() - ticks < 5

    wait_for("the watcher to rest", is_idle, 300)
