// Reads the PNG files that a canvas writes, so that a test can look at a saved picture. It follows
// RFC 2083 and RFC 1951, and checks no checksum.
import codec
import ./rules/color { Color }

// Four bytes for each pixel, which are red, green, blue and opacity.
pub type Picture { pub readonly width: Int, pub readonly height: Int, bytes: List<u8> }

pub fn Picture.color_at(self, x: Int, y: Int) -> Color {
  at = (y * @width + x) * 4
  Color { red: @bytes[at], green: @bytes[at + 1], blue: @bytes[at + 2] }
}

pub fn Picture.is_opaque(self) -> Bool {
  for at in 3..@bytes.size by 4 {
    if @bytes[at] != 255 { return false }
  }

  true
}

pub fn decode(file: [u8]) -> Picture {
  if file[1..4] != "PNG".bytes or file[24..29] != [8, 6, 0, 0, 0] {
    panic("it isn't a plain PNG of 8-bit colors with opacity")
  }

  var packed = List<u8>(), at = 8
  while at < file.size {
    size = number_at(file, at)
    if file[at + 4..at + 8] == "IDAT".bytes { packed.extend(file[at + 8..at + 8 + size]) }
    at += size + 12
  }

  (width, height) = (number_at(file, 16), number_at(file, 20))
  Picture { width, height, bytes: unfiltered(inflated(packed[2..]), width * 4, height) }
}

fn number_at(file: [u8], at: Int) -> Int { file.be32(at) else panic("the file is cut short") }

// Each row starts with a byte that says how the rest were predicted from their neighbors.
fn unfiltered(rows: [u8], row_size: Int, height: Int) -> List<u8> {
  var bytes = List.filled(row_size * height, u8(0))
  for y in 0..height {
    start = y * (row_size + 1)
    for x in 0..row_size {
      at = y * row_size + x
      left = if x < 4 { 0 } else { Int(bytes[at - 4]) }
      up = if y == 0 { 0 } else { Int(bytes[at - row_size]) }
      predicted = match rows[start] {
        0 => 0
        1 => left
        2 => up
        3 => (left + up) / 2
        4 => paeth(left, up, if x < 4 or y == 0 { 0 } else { Int(bytes[at - row_size - 4]) })
        else => panic("there's no such filter")
      }

      bytes[at] = u8.wrap(predicted + rows[start + 1 + x])
    }
  }

  bytes
}

fn paeth(left: Int, up: Int, corner: Int) -> Int {
  [left, up, corner].min_by(it => (left + up - corner - it).abs()) else panic("there are three")
}

type Bits { bytes: [u8], at: Int = 0 }

fn Bits.next(edit self, count: Int) -> Int {
  var number = 0
  for place in 0..count {
    number |= ((Int(@bytes[@at >> 3]) >> (@at & 7)) & 1) << place
    @at += 1
  }

  number
}

// A Huffman code: how many symbols have each length, and the symbols from the shortest up.
data Code { counts: List<Int>, symbols: List<Int> }

fn Code.new(lengths: [Int]) -> Code {
  used = List.filled_by(lengths.size, symbol => symbol).filter(symbol => lengths[symbol] > 0)
  Code {
    counts: List.filled_by(15, i => lengths.count(length => length == i + 1)),
    symbols: used.sorted_by(symbol => lengths[symbol]),
  }
}

fn Bits.symbol(edit self, code: Code) -> Int {
  var rank = 0, shorter = 0
  for count in code.counts {
    rank = rank * 2 + @next(1)
    if rank < count { return code.symbols[shorter + rank] }
    rank -= count
    shorter += count
  }

  panic("there's no such code")
}

fn inflated(packed: [u8]) -> List<u8> {
  var bits = Bits { bytes: packed }, bytes = List<u8>()
  loop {
    is_last = bits.next(1) == 1
    match bits.next(2) {
      0 => bits.read_stored(edit bytes)
      1 => bits.read_coded(edit bytes, Code(fixed_lengths), Code([5; 30]))
      2 => {
        (literals, distances) = bits.read_codes()
        bits.read_coded(edit bytes, literals, distances)
      }
      else => panic("there's no such block")
    }

    if is_last { return bytes }
  }
}

const fixed_lengths = List.filled(144, 8) + [9; 112] + [7; 24] + [8; 8]
const order_of_lengths = [16, 17, 18, 0, 8, 7, 9, 6, 10, 5, 11, 4, 12, 3, 13, 2, 14, 1, 15]

fn Bits.read_stored(edit self, edit bytes: List<u8>) {
  @at = @at.round_up(8)
  size = @next(32) & 0xffff
  for _ in 0..size { bytes.push(u8(@next(8))) }
}

fn Bits.read_codes(edit self) -> (Code, Code) {
  (literal_count, distance_count, length_count) = (257 + @next(5), 1 + @next(5), 4 + @next(4))
  var lengths_of_lengths = [0; 19]
  for symbol in order_of_lengths[..length_count] { lengths_of_lengths[symbol] = @next(3) }

  code = Code(lengths_of_lengths)
  var lengths = List<Int>()
  while lengths.size < literal_count + distance_count {
    (count, length) = match @symbol(code) {
      16 => (3 + @next(2), lengths[lengths.size - 1])
      17 => (3 + @next(3), 0)
      18 => (11 + @next(7), 0)
      other => (1, other)
    }

    lengths.grow_by(count, length)
  }

  (Code(lengths[..literal_count]), Code(lengths[literal_count..]))
}

fn Bits.read_coded(edit self, edit bytes: List<u8>, literals: Code, distances: Code) {
  loop {
    symbol = @symbol(literals)
    if symbol == 256 { return }
    if symbol < 256 {
      bytes.push(u8(symbol))
      continue
    }

    length = if symbol == 285 { 258 } else { 3 + @widened(symbol - 257, 4) }
    distance = 1 + @widened(@symbol(distances), 2)
    for _ in 0..length { bytes.push(bytes[bytes.size - distance]) }
  }
}

// Lengths and distances come in groups of symbols. After the first two groups, each is followed by
// one more bit than the last.
fn Bits.widened(edit self, symbol: Int, group: Int) -> Int {
  if symbol < 2 * group { return symbol }
  extra = symbol / group - 1
  ((group + symbol % group) << extra) + @next(extra)
}

// Python's zlib packed these, one as it is and one by the fixed code. Each row has another filter.
const samples = [
  "iVBORw0KGgoAAAANSUhEUgAAAAMAAAAFCAYAAACAcVaiAAAATElEQVR4AQFBAL7/AADICf9Gmwn/jG4J/wEf1Qn/RtM5"
    + "AEbTOQACHycAAB8nOQAfJ3IAAz6/BYAzinIAM4qPAAQfWwAAH9M5AB9bHQCwgxIc6cbSZgAAAABJRU5ErkJggg==",
  "iVBORw0KGgoAAAANSUhEUgAAAAMAAAAFCAYAAACAcVaiAAAAQklEQVR42mNgOMH532025/+ePM7/jPJXgZzLlgwgzCSv"
    + "zsAgr24JxEUMzHb7WRuMu4oYjLv6GVjko4EyQCXy0bIMALCDEhwHunTgAAAAAElFTkSuQmCC",
]

test "a PNG that another program wrote reads back" {
  picture = decode(try codec.from_base64(samples[each(0, 1)]))
  expect (picture.width, picture.height) == (3, 5) and picture.is_opaque()
  for y in 0..5 {
    for x in 0..3 {
      (red, green, blue) = (x * 70 + y * 31, 200 - x * 45 + y * y * 13, x * y * 57 + 9)
      expect picture.color_at(x, y)
        == Color { red: u8.wrap(red), green: u8.wrap(green), blue: u8.wrap(blue) }
    }
  }
}
