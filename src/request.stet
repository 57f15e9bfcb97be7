// A request is the base64 of one record, whose numbers are big-endian:
//
//   1 byte    172
//   2 bytes   the frame's id
//   2 bytes   its count of pieces, or 0 for the whole frame
//   8 bytes   its checksum
//   4 bytes   for each run of wanted pieces: its first and last index, from 0
//   4 bytes   the CRC-32C of all the above, with every bit inverted
//
// A piece's record starts with its frame's size, which is too small to start with 172. So a line of
// either kind never passes for one of the other.

import codec
import ./base64
import ./frame { Name }
import ./line

const mark = 172
const header_size = 13
const run_size = 4

// The bytes of a record that aren't its runs'.
const overhead = header_size + line.crc_size

pub data Run { first: u16, last: u16 }

pub data Request { name: Name, count: u16, runs: List<Run> } where are_valid(runs, count)

// A count of 0 has no runs. Any other has one or more, ascending, apart and below the count.
pub fn are_valid(runs: [Run], count: u16) -> Bool {
  runs.is_empty() == (count == 0)
    and (runs.all(run => run.first <= run.last < count))
    and every at in 1..runs.size { runs[at - 1].last < runs[at].first }
}

pub spec fn covers(runs: [Run], index: Int) -> Bool {
  any run in runs { run.first <= index <= run.last }
}

pub fn Request.whole(name: Name) -> Request { Request { name, count: 0, runs: [] } }

pub fn Request.is_whole(self) -> Bool { @count == 0 }

// The most runs that fit in a line of this length.
pub fn max_runs(length: line.Length) -> Size {
  claim result >= 1
  claim length_for(result) <= length < length_for(result + 1)

  (line.max_record_size(length) - overhead) / run_size
}

// The length of a request's line, which counts its line feed.
pub spec fn length_for(run_count: Int) -> Int {
  ((overhead + run_size * run_count) * 4).ceil_div(3) + 1
}

// The layout that's described at the top of this file.
spec fn is_record_of(record: [u8], request: Request) -> Bool {
  record.size == overhead + run_size * request.runs.size
    and record[0] == mark
    and big_endian(record[1..3]) == request.name.id
    and big_endian(record[3..5]) == request.count
    and big_endian(record[5..13]) == request.name.checksum
    and (every at, run in request.runs { has_run(record, at, run) })
    and line.has_right_crc(record)
}

spec fn has_run(record: [u8], at: Int, run: Run) -> Bool {
  start = header_size + run_size * at
  0 <= start <= record.size - run_size
    and big_endian(record[start..start + 2]) == run.first
    and big_endian(record[start + 2..start + 4]) == run.last
}

// Whether a line, without its ending, carries this request.
pub spec fn is_text_of(text: [u8], request: Request) -> Bool {
  codec.base64_decoded_strict(text, base64.unpadded) is some(record)
    and is_record_of(record, request)
}

// The request's line, with its line feed.
pub fn Request.line(self) -> List<u8> {
  claim result.size == length_for(@runs.size) and result.last() == '\n'
  claim is_text_of(result[..result.size - 1], self)

  record = pack(self)
  size = base64.text_size(record.size)
  var text = List.filled(size + 1, u8('\n'))
  base64.encode(record, edit text[..size])
  proof codec.base64_round_trip(record, base64.unpadded)
  text
}

fn pack(request: Request) -> List<u8> {
  claim is_record_of(result, request)

  var record = List.filled(overhead + run_size * request.runs.size, u8(0))
  for at, run in request.runs {
    record.store_be16(header_size + run_size * at, run.first)
    record.store_be16(header_size + run_size * at + 2, run.last)
  }

  record[0] = mark
  record.store_be16(1, request.name.id)
  record.store_be16(3, request.count)
  record.store_be64(5, request.name.checksum)
  line.seal(edit record)
  record
}

// Reads a line without its ending. Returns none if it's damaged, or isn't a request.
pub fn read(text: [u8]) -> Request? {
  claim every request: Request { (result == request) == is_text_of(text, request) }

  unpack(try codec.from_base64_exact(text, base64.unpadded))
}

fn unpack(record: [u8]) -> Request? {
  claim every request: Request { (result == request) == is_record_of(record, request) }

  if record.size < overhead or (record.size - overhead) % run_size != 0 { return none }
  if record[0] != mark or not line.passes_crc(record) { return none }
  count = record.load_be16(3)
  runs = List.filled_by((record.size - overhead) / run_size, at => {
    start = header_size + run_size * at
    Run { first: record.load_be16(start), last: record.load_be16(start + 2) }
  })

  if not are_valid(runs, count) { return none }
  Request { name: Name { id: record.load_be16(1), checksum: record.load_be64(5) }, count, runs }
}

// A decoder that hears a request counts it as damaged, so it changes no slot.
pub proof fn is_no_piece(text: [u8], request: Request) {
  require is_text_of(text, request)
  claim line.piece_in(text) is none
}
