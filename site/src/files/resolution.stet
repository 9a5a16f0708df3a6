// How many pixels the PNG has, and how it records their size.
import crc
import ../paper/paper { Extent, tenths_per_inch, tenths_per_mm }

const finest_dpi = 300
const most_pixels = 8000

// This many pixels span this many tenths of a millimeter.
pub type Resolution { pixels: Int, length: Int }

pub fn Resolution.new(file: Extent) -> Resolution {
  if max(file.width, file.height) * finest_dpi > most_pixels * tenths_per_inch {
    return Resolution.spanning(file, most_pixels)
  }

  Resolution { pixels: finest_dpi, length: tenths_per_inch }
}

// The one at which the file's long side has this many pixels.
pub fn Resolution.spanning(file: Extent, pixels: Int) -> Resolution {
  Resolution { pixels, length: max(file.width, file.height) }
}

// To the nearest pixel.
fn Resolution.pixels_in(self, length: Int) -> Int {
  (2 * length * @pixels + @length) / (2 * @length)
}

pub fn Resolution.size_of(self, file: Extent) -> (Int, Int) {
  (@pixels_in(file.width), @pixels_in(file.height))
}

pub fn Resolution.dpi(self) -> Int { @pixels_in(tenths_per_inch) }

// A PNG is a signature and then chunks, each of which has a size, a name, a body and a checksum.
const signature_size = 8
const chunk_overhead = 12

// The chunk pHYs goes right after the header, and takes the place of any that the browser wrote.
pub fn Resolution.recorded_in(self, png: [u8]) -> List<u8> {
  var file: List<u8> = png[..signature_size], at = signature_size
  while png.be32(at) is some(size) {
    chunk = png[at..at + chunk_overhead + Int(size)]
    if not chunk[4..].starts_with("pHYs") { file.extend(chunk) }
    if chunk[4..].starts_with("IHDR") { file.append(@chunk()) }
    at += chunk.size
  }

  file
}

fn Resolution.chunk(self) -> List<u8> {
  var chunk = List<u8>()
  chunk.put_be32(9)
  chunk.extend("pHYs")
  for _ in 0..2 { chunk.put_be32(u32(@pixels_in(1000 * tenths_per_mm))) }
  chunk.push(1)  // The unit is the meter.
  chunk.put_be32(crc.crc32(0, chunk[4..]))
  chunk
}
