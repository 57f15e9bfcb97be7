// What the tests of several modules share. Those that run main have scenes/helpers.tests.

import codec
import crc
import ./directory { Hasher }
import ./encoder
import ./layout { Layout }
import ./line

// The encoder's lines for a frame, each with its line feed.
pub fn lines_of(bytes: [u8], id: u16 = 0, length: line.Length = 80) -> List<List<u8>> {
  var lines = List<List<u8>>()
  encoder.encode(bytes, id, Layout(length), text => lines.push(copy text))
  lines
}

// The text of a record that has these fields, written in hex, and then the right CRC.
pub fn with_crc(fields: Str) -> Text {
  var record = codec.from_hex(fields.replace(" ", "")) else panic("the fields aren't hex")
  record.put_be32(~crc.crc32c(0, record))
  codec.base64(record).trim_end_chars("=")
}

// This goes by the low bits of a name's checksum, so a test can choose which names share a bucket.
pub const crowding = Hasher {
  id_multiplier: 0,
  checksum_multiplier: u64.max_value() / u64(directory.bucket_count) + 1,
}
