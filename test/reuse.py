#!/usr/bin/env python3
"""A real disk's birth times tell a moved file from a new one that has its inode, size and time."""
import os
import shutil
import subprocess
import sys

sys.dont_write_bytecode = True
from harness import CheckingGame, Watcher, pam, wait_for, write

game = CheckingGame()


def image(number):
    return 4, 4, bytes([number] * 4)


def unpack(number):
    """Makes a folder with one image, whose time is the same as all the others', as from an archive."""
    os.mkdir(f"art/{number}")
    write(f"art/{number}/albedo.pam", pam(*image(number)))
    os.utime(f"art/{number}/albedo.pam", (1e9, 1e9))


def first_sight_of(name):
    wait_for(name, lambda: game.move_to_latest_map() or game.look(name))
    return game.look(name)


os.mkdir("art")
if subprocess.check_output(["stat", "--format=%W", "art"]).strip() == b"0":
    write(os.environ["SKIP_FILE"], b"this disk keeps no birth times")
    sys.exit()

unpack(0)
with Watcher("--size", 4):
    assert first_sight_of("0/albedo.pam") == image(0)

    # Another program may get the freed inode first, so this has several tries.
    for number in 1, 2, 3:
        os.rename(f"art/{number - 1}", "trash")
        shutil.rmtree("trash")
        unpack(number)
        assert first_sight_of(f"{number}/albedo.pam") == image(number), "it has a deleted image's pixels"

    # Linux doesn't report a move into a new folder, and the save changes the file's time.
    os.renames("art/3", "art/attic/box")
    write("art/attic/box/albedo.pam", b"P7\n")
    assert first_sight_of("attic/box/albedo.pam") == image(3)
