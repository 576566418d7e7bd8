fn pam(depth: Int, samples: [u8]) -> List<u8> {
  concat(["P7\nWIDTH 2\nHEIGHT 1\nDEPTH {depth}\nMAXVAL 255\nTUPLTYPE ANY\nENDHDR\n", samples])
}

test "each format becomes red, green, blue and alpha" {
  expect decode("P2 2 1 255 7 9\n").pixels == [7, 7, 7, 255, 9, 9, 9, 255]
  expect decode("P3 1 2 255 1 2 3 4 5 6\n")
    == Image { extent: Extent { width: 1, height: 2 }, pixels: [1, 2, 3, 255, 4, 5, 6, 255] }
  expect decode("P5 1 1 255\nA").pixels == [65, 65, 65, 255]
  expect decode("P6 1 1 255\nABC").pixels == [65, 66, 67, 255]
  expect decode(pam(2, [1, 2, 3, 4])).pixels == [1, 1, 1, 2, 3, 3, 3, 4]
  expect decode(pam(4, [1, 2, 3, 4, 5, 6, 7, 8])).pixels == [1, 2, 3, 4, 5, 6, 7, 8]
}

test "samples are scaled to a byte" {
  expect decode("P3 1 1 2 0 1 2\n").pixels == [0, 128, 255, 255]
  expect decode(concat(["P6 1 1 15\n", [0, 1, 15]])).pixels == [0, 17, 255, 255]
  expect decode(concat(["P6 1 1 65535\n", [0, 255, 128, 0, 255, 255]])).pixels == [1, 128, 255, 255]
}

test "comments are skipped, but pixels that look like comments or spaces aren't" {
  expect decode("P6\n# by hand\n1 1# size\n255# depth\n\n# ").pixels == [10, 35, 32, 255]
  expect decode("P2\r\n1 1\r\n255\r\n# gray\r\n8\r\n# end").pixels == [8, 8, 8, 255]
}

test "a file that isn't one whole image is refused" {
  expect decode("GIF89a") fails :unknown_format
  expect decode("P4 1 1\nA") fails :unknown_format
  expect decode("P5 one 1 255\nA") fails :bad_header
  expect decode("P5 1 1 0\nA") fails :bad_header
  expect decode("P7\nWIDTH 1\nHEIGHT 1\nMAXVAL 255\nENDHDR\nA") fails :bad_header
  expect decode(pam(5, [])) fails :bad_header
  expect decode("P5 0 1 255\n") fails :bad_size
  expect decode("P5 1 65537 255\n") fails :bad_size
  expect decode("P2 1 1 9 10\n") fails :bad_sample
  expect decode("P2 1 1 9 -1\n") fails :bad_sample
  expect decode("P5 1 1 9\nA") fails :bad_sample
  expect decode("P5 1 1 255\nAB") fails :leftover_bytes
  expect decode("P2 1 1 255 1 2\n") fails :leftover_bytes
}

test "a huge size in a small file allocates nothing" {
  expect decode("P6 65536 65536 65535\nA") fails :cut_short
  expect decode("P3 65536 65536 65535\n1\n") fails :cut_short
}

fn samples() -> List<List<u8>> {
  [
    concat(["P2\n# gray\n2 1\n255\n7 255\n"]),
    concat(["P3 1 1 65535 1 2 65535\n"]),
    concat(["P5 2 1 65535\nABCD"]),
    concat(["P6 2 1 255\nABCDEF"]),
    pam(4, "ABCDEFGH"),
  ]
}

test "a save that stopped at any byte is refused" {
  for file in samples() {
    _ = decode(file)
    for size in 0..file.size { expect decode(file[..size]) fails :cut_short }
  }
}

test "a damaged file never causes a panic" (which: u8, damage: List<(u8, u8)>) {
  var file = copy samples()[Int(which) % samples().size]
  for (position, byte) in damage { file[Int(position) % file.size] = byte }
  _ = decode(file) catch _ { return }
}
