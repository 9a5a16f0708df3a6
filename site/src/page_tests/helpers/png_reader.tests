// Reads a saved PNG back, so that page tests can look at its pixels. It knows only the kind that a
// canvas writes: a byte each of red, green, blue and alpha, and no interlacing.

pub data Pixels { width: Int, height: Int, rows: List<u8> }

pub fn decode_png(file: [u8]) -> Pixels {
  if file[24..29] != [8, 6, 0, 0, 0] { panic("not the kind of PNG that a canvas writes") }
  var packed = List<u8>()
  for body in chunks_named(file, "IDAT") { packed.extend(body) }

  width = number_at(file, 16)
  var rows = inflate(packed[2..])
  unfilter(edit rows, 4 * width + 1)
  Pixels { width, height: number_at(file, 20), rows }
}

// What each of the file's chunks of one kind holds.
pub fn chunks_named(file: [u8], name: Str) -> List<List<u8>> {
  var bodies = List<List<u8>>(), at = 8
  while at < file.size {
    size = number_at(file, at)
    if file[at + 4..].starts_with(name) { bodies.push(file[at + 8..at + 8 + size]) }
    at += size + 12
  }

  bodies
}

fn number_at(file: [u8], at: Int) -> Int { Int(file.be32(at) else panic("the file is cut short")) }

// Such as "#0a1a2bff".
pub fn Pixels.color_at(self, x: Int, y: Int) -> Text {
  at = y * (4 * @width + 1) + 1 + 4 * x
  "#{number_at(@rows, at).hex(8)}"
}

// A row's first byte says which earlier bytes the rest are measured from.
fn unfilter(edit rows: List<u8>, stride: Int) {
  for start in 0..rows.size by stride {
    filter = rows[start]
    for at in start + 1..start + stride {
      left = if at > start + 4 { Int(rows[at - 4]) } else { 0 }
      up = if start > 0 { Int(rows[at - stride]) } else { 0 }
      guess = match filter {
        0 => 0
        1 => left
        2 => up
        3 => (left + up) / 2
        else =>
          paeth(left, up, if start > 0 and at > start + 4 { rows[at - stride - 4] } else { 0 })
      }

      rows[at] = u8.wrap(guess + rows[at])
    }
  }
}

fn paeth(left: Int, up: Int, corner: Int) -> Int {
  [left, up, corner].min_by(it => (left + up - corner - it).abs()) else panic("there are three")
}

// The rest is DEFLATE, as RFC 1951 gives it.

type Bits { bytes: [u8], at: Int = 0 }

fn Bits.number(edit self, width: Int) -> Int {
  var number = 0
  for place in 0..width {
    number |= ((Int(@bytes[@at / 8]) >> (@at % 8)) & 1) << place
    @at += 1
  }

  number
}

// A Huffman code is the symbols that have each length, from one bit up.
type Code = List<List<Int>>

fn code_of(lengths: [Int]) -> Code {
  var code = List.filled(15, List<Int>())
  for symbol, length in lengths {
    if length > 0 { code[length - 1].push(symbol) }
  }

  code
}

fn Bits.symbol(edit self, code: Code) -> Int {
  var rank = 0
  for symbols in code {
    rank = 2 * rank + @number(1)
    if rank < symbols.size { return symbols[rank] }
    rank -= symbols.size
  }

  panic("not a symbol")
}

// A block's two codes. One is for bytes and lengths, and the other for distances.
fn Bits.codes(edit self, are_fixed: Bool) -> (Code, Code) {
  if are_fixed {
    lengths = List.filled(144, 8) + List.filled(112, 9) + List.filled(24, 7) + List.filled(8, 8)
    return (code_of(lengths), code_of(List.filled(30, 5)))
  }

  literals = @number(5) + 257
  distances = @number(5) + 1
  order = [16, 17, 18, 0, 8, 7, 9, 6, 10, 5, 11, 4, 12, 3, 13, 2, 14, 1, 15]
  var header = [0; 19]
  for i in 0..@number(4) + 4 { header[order[i]] = @number(3) }

  code = code_of(header)
  var lengths = List<Int>()
  while lengths.size < literals + distances {
    symbol = @symbol(code)
    run = match symbol {
      16 => List.filled(3 + @number(2), lengths[lengths.size - 1])
      17 => List.filled(3 + @number(3), 0)
      18 => List.filled(11 + @number(7), 0)
      else => List.filled(1, symbol)
    }

    lengths.append(run)
  }

  (code_of(lengths[..literals]), code_of(lengths[literals..]))
}

// After the first two groups of symbols, each group takes one more extra bit than the last.
fn Bits.amount(edit self, symbol: Int, group: Int) -> Int {
  if symbol < 2 * group { return symbol }
  extra = symbol / group - 1
  ((group + symbol % group) << extra) + @number(extra)
}

fn Bits.unpack_block(edit self, edit output: List<u8>, has_fixed_codes: Bool) {
  (literals, distances) = @codes(has_fixed_codes)
  loop {
    symbol = @symbol(literals)
    if symbol == 256 { return }
    if symbol < 256 {
      output.push(u8(symbol))
      continue
    }

    length = if symbol == 285 { 258 } else { 3 + @amount(symbol - 257, 4) }
    distance_symbol = @symbol(distances)
    distance = 1 + @amount(distance_symbol, 2)
    for _ in 0..length { output.push(output[output.size - distance]) }
  }
}

fn Bits.copy_block(edit self, edit output: List<u8>) {
  @at = @at.ceil_div(8) * 8
  size = @number(16)
  @at += 16
  for _ in 0..size { output.push(u8(@number(8))) }
}

fn inflate(bytes: [u8]) -> List<u8> {
  var bits = Bits { bytes }, output = List<u8>()
  loop {
    is_last = bits.number(1) == 1
    kind = bits.number(2)
    if kind == 0 { bits.copy_block(edit output) } else { bits.unpack_block(edit output, kind == 1) }
    if is_last { return output }
  }
}
