import system { FakeDisk }
import ./studio { with_margin }

with Fs, Disk, FileInfo, FileControl = FakeDisk.new()

test "a sheet is a PAM image, and painting changes only the rectangle" {
  folder = io.Folder.open_or_create("out")
  rect = Rect { x: 1, y: 1, width: 1, height: 2 }
  Sheet.create(folder, 7, 3, 0).paint(Slot.around(rect, 0), [1, 2, 3, 4, 5, 6, 7, 8], :nearest)

  var expected = List.filled(36, u8(0))
  for index in 0..4 {
    (expected[16 + index], expected[28 + index]) = (u8(1 + index), u8(5 + index))
  }

  file = io.read("out/sheet-7.pam")
  expect netpbm.decode(file).pixels == expected and file[4096..] == expected
  expect Sheet.open(folder, 7, 3).pixels(rect) == [1, 2, 3, 4, 5, 6, 7, 8]
}

type Small = Int where 1 <= it <= 7

test "painting fills the whole cell from the image, and nothing else" (
  width: Small,
  height: Small,
  fill: Fill,
) {
  margin = each<Margin>(0, 1, 2, 8)
  folder = io.Folder.open_or_create("out")
  pixels = List.filled_by(width * height * 4, at => u8(1 + at))
  slot = Slot.around(Rect { x: 16, y: 8, width, height }, margin)
  Sheet.create(folder, 1, 33, margin).paint(slot, pixels, fill)

  var expected = List.filled(33 * 33 * 4, u8(0))
  for down in -margin..with_margin(height, margin) - margin {
    for across in -margin..with_margin(width, margin) - margin {
      (x, y) = match fill {
        :nearest => (min(max(across, 0), width - 1), min(max(down, 0), height - 1))
        :repeat => ((across + 8 * width) % width, (down + 8 * height) % height)
      }

      for channel in 0..4 {
        expected[((8 + down) * 33 + 16 + across) * 4 + channel] =
          pixels[(y * width + x) * 4 + channel]
      }
    }
  }

  expect io.read("out/sheet-1.pam")[4096..] == expected
}

test "the header fills one page for a side of any length" {
  expect header(each(1, 1 << 56), each(1, 10, 100, 4096, 65_536), each(0, 64)).size == 4096
}

test "a stamp and the margin read back, and leave the sheet a valid image" {
  folder = io.Folder.open_or_create("out")
  margin = each<Margin>(0, 1, 64)
  sheet = Sheet.create(folder, 7, each(1, 10, 100), margin)
  blank = netpbm.decode(io.read("out/sheet-7.pam"))
  expect stamp_of(folder, 7) is none and stamp_of(folder, 8) is none
  for map in [72_057_594_037_927_936, 9] {
    sheet.stamp(map)
    sheet.record_name()
    sheet.confirm(map - 1)
    expect confirmation_of(folder, 7) == map - 1 and margin_of(folder, 7) == margin
    expect stamp_of(folder, 7) == map and netpbm.decode(io.read("out/sheet-7.pam")) == blank
  }
}

test "a stamp falls inside one comment for a side of any length" {
  text = header(each(1, 1 << 56), each(1, 10, 100, 4096, 65_536), each(0, 64))
  offset = each(stamp_offset, confirmation_offset)
  expect text[offset - 2..offset + comment_size] == "\n#" + " ".repeat(comment_size)
}

test "an existing sheet is never made again" {
  folder = io.Folder.open_or_create("out")
  _ = Sheet.create(folder, 1, 2, 0)
  expect Sheet.create(folder, 1, 2, 0) fails io.Error { reason: :exists, .. }
}
