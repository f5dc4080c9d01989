// Writes a picture of white ink on a clear ground as a PNG file.
import crc
import cursor/low_bits

const signature: [u8; 8] = [0x89, 'P', 'N', 'G', '\r', '\n', 0x1a, '\n']
const bit_depth: u8 = 8
const rgba: u8 = 6
const no_filter: u8 = 0

// `grid` has the rows from the top down, with true for ink.
pub fn encode(grid: [List<Bool>]) -> List<u8> {
  require grid.size > 0 and grid[0].size > 0
  require every row in grid { row.size == grid[0].size }

  var header = List<u8>()
  header.put_be32(u32(grid[0].size))
  header.put_be32(u32(grid.size))
  header.extend([bit_depth, rgba, 0, 0, 0])  // The zeros mean DEFLATE, filters, and no interlacing.

  var scanlines = List<u8>()
  for row in grid {
    scanlines.push(no_filter)
    for is_ink in row {
      scanlines.grow_by(4, if is_ink { 0xff } else { 0 })
    }
  }

  concat([signature, chunk("IHDR", header), chunk("IDAT", zlib(scanlines)), chunk("IEND", [])])
}

fn chunk(kind: Str, contents: [u8]) -> List<u8> {
  checksum = crc.crc32(crc.crc32(0, kind), contents)
  concat([u32(contents.size).be_bytes(), kind, contents, checksum.be_bytes()])
}

const min_repeat = 3
const max_repeat = 258
const end_of_block = 256

// A zlib stream (RFC 1950) of one DEFLATE block with the fixed codes (RFC 1951). It only shortens
// runs of one byte, since a page is nothing else.
fn zlib(bytes: [u8]) -> List<u8> {
  var bits = low_bits.Writer.append_to([0x78, 0x01])
  bits.put(1, 1)  // This is the last block,
  bits.put(1, 2)  // and it has the fixed codes.

  var at = 0
  while at < bytes.size {
    repeats = repeats_at(bytes, at)
    if repeats >= min_repeat {
      put_repeat(edit bits, repeats)
      at += repeats
    } else {
      put_symbol(edit bits, bytes[at])
      at += 1
    }
  }

  put_symbol(edit bits, end_of_block)
  concat([bits.finish(), adler32(bytes).be_bytes()])
}

// How many bytes from `at` on are the same as the one before it.
fn repeats_at(bytes: [u8], at: Size) -> Size {
  if at == 0 { return 0 }
  ahead = bytes[at..].first_items(max_repeat)
  ahead.find_where(byte => byte != bytes[at - 1]) else ahead.size
}

// Lengths come in groups of four symbols, and each group has one more extra bit than the last.
fn put_repeat(edit bits: low_bits.Writer, length: Size) {
  if length == max_repeat {
    put_symbol(edit bits, 285)
  } else {
    beyond = length - min_repeat
    extra_bits = max(beyond.bit_width() - 3, 0)
    put_symbol(edit bits, 257 + 4 * extra_bits + (beyond >> extra_bits))
    bits.put(beyond, extra_bits)
  }

  bits.put(0, 5)  // The distance is 1.
}

// These are the codes in section 3.2.6 of RFC 1951. Unlike other fields, they go highest bit first.
fn put_symbol(edit bits: low_bits.Writer, symbol: Int) {
  (code, length) = match symbol {
    0..=143 => (0x30 + symbol, 8)
    144..=255 => (0x190 + symbol - 144, 9)
    256..=279 => (symbol - 256, 7)
    else => (0xc0 + symbol - 280, 8)
  }

  bits.put(u16(code).reverse_bits() >> (16 - length), length)
}

fn adler32(bytes: [u8]) -> u32 {
  var low = 1, high = 0
  for byte in bytes {
    low = (low + byte) % 65521
    high = (high + low) % 65521
  }

  u32((high << 16) | low)
}
