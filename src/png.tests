import ./viewer { inflate, view }

expect adler32("Wikipedia") == 0x11e60398

test "any bytes can be inflated again" (bytes: List<u8>) { expect inflate(zlib(bytes)) == bytes }

test "so can a run of any length" {
  for length in 0..800 {
    bytes = concat([[7], List.filled(length, u8(255)), [0]])
    expect inflate(zlib(bytes)) == bytes
  }
}

test "any picture reads back" (cells: [[Bool; 7]; 5]) {
  grid = cells.map(row => row.map(is_ink => is_ink))
  expect view(encode(grid)) == grid
}

test "a page that's nearly empty makes a small file" {
  var grid = List.filled(256, List.filled(256, false))
  grid[1][254] = true
  file = encode(grid)
  expect view(file) == grid and file.size < 2000
}
