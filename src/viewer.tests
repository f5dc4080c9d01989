// Reads a PNG file strictly, by the standards' own tables, and calls none of the program's code.
// It knows only the parts of the format that a page uses.
import crc
import cursor/low_bits

// The rows from the top down, with true for opaque white. Any other pixel has to be all zeros.
pub fn view(file: [u8]) -> List<List<Bool>> {
  expect file[..8] == [137, 80, 78, 71, 13, 10, 26, 10]
  var chunks = Map<Text, List<u8>>(), at = 8
  while at < file.size {
    end = at + 8 + number(file[at..at + 4])
    expect file.be32(end) == crc.crc32(0, file[at + 4..end])
    chunks[file[at + 4..at + 8].utf8_lossy()] = file[at + 8..end]
    at = end + 4
  }

  expect chunks.keys() == ["IHDR", "IDAT", "IEND"] and chunks["IEND"].is_empty()
  header = chunks["IHDR"]
  expect header[8..] == [8, 6, 0, 0, 0]
  (width, height) = (number(header[..4]), number(header[4..8]))
  scanlines = inflate(chunks["IDAT"])
  expect scanlines.size == height * (1 + 4 * width)
  scanlines.chunks(1 + 4 * width).map(line => {
    expect line[0] == 0
    line[1..].chunks(4).map(pixel => {
      expect pixel == [255, 255, 255, 255] or pixel == [0, 0, 0, 0]
      pixel[3] == 255
    })
  })
}

fn number(bytes: [u8]) -> Int { bytes.be32(0) else panic("the file is cut short") }

// The shortest length for each symbol from 257 up, and its number of extra bits.
const lengths: List<Int> = [
  3, 4, 5, 6, 7, 8, 9, 10, 11, 13, 15, 17, 19, 23, 27, 31, 35, 43, 51, 59, 67, 83, 99, 115, 131,
  163, 195, 227, 258,
]

const extra_bits: List<Int> = [
  0, 0, 0, 0, 0, 0, 0, 0, 1, 1, 1, 1, 2, 2, 2, 2, 3, 3, 3, 3, 4, 4, 4, 4, 5, 5, 5, 5, 0,
]

pub fn inflate(stream: [u8]) -> List<u8> {
  expect stream[0] == 0x78 and (256 * Int(stream[0]) + stream[1]) % 31 == 0
  var bits = low_bits.reader(stream[2..stream.size - 4]), bytes = List<u8>()
  expect bits.unsigned(1) == 1 and bits.unsigned(2) == 1
  loop {
    symbol = read_symbol(edit bits)
    if symbol == 256 { break }
    if symbol < 256 {
      bytes.push(u8(symbol))
      continue
    }

    length = lengths[symbol - 257] + bits.unsigned(extra_bits[symbol - 257])
    expect bits.unsigned(5) == 0
    bytes.grow_by(length, bytes[bytes.size - 1])
  }

  expect bits.remaining() < 8
  var low = 1, high = bytes.size
  for at, byte in bytes {
    low += byte
    high += (bytes.size - at) * byte
  }

  expect number(stream[stream.size - 4..]) == high % 65521 * 65536 + low % 65521
  bytes
}

fn read_symbol(edit bits: low_bits.Reader) -> Int {
  var code = 0
  for _ in 0..7 { code = 2 * code + bits.unsigned(1) }
  if code <= 0b0010111 { return 256 + code }
  code = 2 * code + bits.unsigned(1)
  if code <= 0b10111111 { return code - 0b00110000 }
  if code <= 0b11000111 { return 280 + code - 0b11000000 }
  144 + 2 * code + bits.unsigned(1) - 0b110010000
}
