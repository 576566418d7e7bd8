"""A game for the scripts to play. It knows only what README.md says about the files."""
import json
import mmap
import os
import time


def pam(width, height, color):
    header = f"P7\nWIDTH {width}\nHEIGHT {height}\nDEPTH 4\nMAXVAL 255\nENDHDR\n"
    return header.encode() + color * (width * height)


def write(path, contents):
    with open(path, "wb") as file:
        file.write(contents)


def wait_for(what, condition, seconds=60):
    deadline = time.monotonic() + seconds
    while not condition():
        assert time.monotonic() < deadline, f"still waiting for {what}"
        time.sleep(0.002)


def cell(place, margin):
    def with_margin(length):
        return length + -length % max(margin, 1) + 2 * margin

    return place["x"] - margin, place["y"] - margin, with_margin(place["width"]), with_margin(place["height"])


class Game:
    def __init__(self):
        self.map = {"map": 0, "sheet": None, "images": {}}

    def move_to_latest_map(self):
        if not os.path.exists("out/map.json"):
            return
        with open("out/map.json") as file:
            latest = json.load(file)
        assert latest["map"] >= self.map["map"], "the map's number went down"
        if latest["map"] == self.map["map"]:
            return
        if latest["sheet"] != self.map["sheet"]:
            with open(f"out/{latest['sheet']}", "rb") as file:
                self.pixels = mmap.mmap(file.fileno(), 0, access=mmap.ACCESS_READ)
        self.map = latest
        write("out/ack", b"%d\n" % latest["map"])

    def look(self, name):
        """Returns an image's width, height and color. Every test image has just one color, all over its cell."""
        place = self.map["images"].get(name)
        if place is None:
            return None
        x, y, width, height = cell(place, self.map.get("margin", 0))
        starts = [self.map["offset"] + (row * self.map["size"] + x) * 4 for row in range(y, y + height)]
        color = self.pixels[starts[0]:starts[0] + 4]
        for start in starts:
            assert self.pixels[start:start + width * 4] == color * width, f"{name} is torn"
        return place["width"], place["height"], color

    def wait_to_see(self, images):
        def sees_all():
            self.move_to_latest_map()
            return all(self.look(name) == image for name, image in images.items())

        wait_for("the saved images", sees_all)
