"""A small game's side of the files in OUT. It knows only what README.md says about them."""
import json
import mmap
from pathlib import Path


def cell(place, margin):
    """Returns the x, y, width and height of the cell around an image's rectangle."""
    def with_margin(length):
        return length + -length % max(margin, 1) + 2 * margin

    return place["x"] - margin, place["y"] - margin, with_margin(place["width"]), with_margin(place["height"])


class Game:
    def __init__(self, out="out"):
        self.out = Path(out)
        self.map = {"map": 0, "sheet": None, "images": {}}

    def move_to_latest_map(self):
        """Call this between frames, when nothing is reading from the previous map."""
        if not (self.out / "map.json").exists():
            return
        latest = json.loads((self.out / "map.json").read_bytes())
        assert latest["map"] >= self.map["map"], "the map's number went down"
        if latest["map"] == self.map["map"]:
            return
        if latest["sheet"] != self.map["sheet"]:
            with open(self.out / latest["sheet"], "rb") as file:
                self.pixels = mmap.mmap(file.fileno(), 0, access=mmap.ACCESS_READ)
        self.map = latest
        (self.out / "ack").write_text(f"{latest['map']}\n")

    def cell_rows(self, name):
        """Returns the rows of the image's whole cell, with four bytes to a pixel."""
        x, y, width, height = cell(self.map["images"][name], self.map.get("margin", 0))
        starts = [self.map["offset"] + (row * self.map["size"] + x) * 4 for row in range(y, y + height)]
        return [self.pixels[start:start + width * 4] for start in starts]
