import system { FakeDisk }

with Fs, Disk, FileInfo, FileControl = FakeDisk.new()

test "a sheet is a PAM image, and painting changes only the rectangle" {
  folder = io.Folder.open_or_create("out")
  rect = Rect { x: 1, y: 1, width: 1, height: 2 }
  Sheet.create(folder, 7, 3).paint(rect, [1, 2, 3, 4, 5, 6, 7, 8])

  var expected = List.filled(36, u8(0))
  for index in 0..4 {
    (expected[16 + index], expected[28 + index]) = (u8(1 + index), u8(5 + index))
  }

  file = io.read("out/sheet-7.pam")
  expect netpbm.decode(file).pixels == expected and file[4096..] == expected
  expect Sheet.open(folder, 7, 3).pixels(rect) == [1, 2, 3, 4, 5, 6, 7, 8]
}

test "the header fills one page for a side of any length" {
  expect header(each(1, 10, 100, 4096, 65_536)).size == 4096
}

test "a stamp reads back, and leaves the sheet a valid image" {
  folder = io.Folder.open_or_create("out")
  sheet = Sheet.create(folder, 7, each(1, 10, 100))
  blank = netpbm.decode(io.read("out/sheet-7.pam"))
  expect stamp_of(folder, 7) is none and stamp_of(folder, 8) is none
  for map in [72_057_594_037_927_936, 9] {
    sheet.stamp(map)
    sheet.confirm(map - 1)
    expect confirmation_of(folder, 7) == map - 1
    expect stamp_of(folder, 7) == map and netpbm.decode(io.read("out/sheet-7.pam")) == blank
  }
}

test "a stamp falls inside one comment for a side of any length" {
  text = header(each(1, 10, 100, 4096, 65_536))
  offset = each(stamp_offset, confirmation_offset)
  expect text[offset - 2..offset + stamp_size] == "\n#" + " ".repeat(stamp_size)
}

test "an existing sheet is never made again" {
  folder = io.Folder.open_or_create("out")
  _ = Sheet.create(folder, 1, 2)
  expect Sheet.create(folder, 1, 2) fails io.Error { reason: :exists, .. }
}
