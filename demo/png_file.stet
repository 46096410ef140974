// Writes a PNG file, with no compression.
import crc

// `pixels` has red, green and blue for each pixel, row by row.
pub fn encode(width: Size, height: Size, pixels: [u8]) -> List<u8> {
  require pixels.size == 3 * width * height

  var header = List<u8>()
  header.put_be32(u32(width))
  header.put_be32(u32(height))
  header.extend([8, 2, 0, 0, 0])  // 8 bits for each of three colors, and not interlaced.

  var rows = List<u8>()
  for row in pixels.chunks(3 * width) {
    rows.push(0)  // The row has no filter.
    rows.extend(row)
  }

  var file: List<u8> = [0x89, 'P', 'N', 'G', '\r', '\n', 0x1a, '\n']
  add_chunk(edit file, "IHDR", header)
  add_chunk(edit file, "IDAT", stored_zlib(rows))
  add_chunk(edit file, "IEND", [])
  file
}

fn add_chunk(edit file: List<u8>, kind: [u8], body: [u8]) {
  file.put_be32(u32(body.size))
  file.extend(kind)
  file.extend(body)
  file.put_be32(crc.crc32(crc.crc32(0, kind), body))
}

fn stored_zlib(bytes: [u8]) -> List<u8> {
  var out: List<u8> = [0x78, 0x01], left = bytes.size
  for block in bytes.chunks(0xffff) {
    left -= block.size
    out.push(if left == 0 { 1 } else { 0 })
    out.put_le16(u16(block.size))
    out.put_le16(~u16(block.size))
    out.extend(block)
  }

  out.put_be32(adler32(bytes))
  out
}

fn adler32(bytes: [u8]) -> u32 {
  var low: u32 = 1, high: u32 = 0
  for byte in bytes {
    low = (low + byte) % 65521
    high = (high + low) % 65521
  }

  (high << 16) | low
}
