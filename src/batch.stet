// The wire format. A batch is a run of records, whose numbers are big-endian:
//
//     marker   0x01, version (2 bytes)
//     frame    0x02, Unix time in seconds (4 bytes), payload size in bytes (2 bytes), payload

must only panic explicitly

import ./schema { Version }

const marker_tag: u8 = 1
const marker_size = 3
const frame_tag: u8 = 2
const frame_header_size = 7

pub data Frame { unix_seconds: u32, payload: List<u8> } where payload.size <= 65_535
pub type Record = marker(Version) | frame(Frame)

// Each case has the position of the record's first byte.
pub type Malformed = unknown_tag(Size) | cut_short(Size)

// One bad record fails the whole batch, since it may mean that an earlier size was wrong.
pub fn parse(bytes: [u8]) -> List<Record> {
  // Every byte is accounted for, in order.
  claim if succeeds { encoding(result) == bytes }

  // Any batch that a sensor can write is accepted, and reads as the records that it wrote.
  claim every sent: List<Record> {
    if encoding(sent) == bytes { succeeds and result == sent }
  }

  var records = List<Record>(), at: Size = 0
  while at < bytes.size {
    // The records so far spell the bytes so far.
    invariant encoding(records) == bytes[..at]
    invariant every sent: List<Record> {
      if encoding(sent) == bytes {
        records.size <= sent.size and records == sent[..records.size]
      }
    }

    // If a sensor wrote these bytes, its next record starts here.
    prove every sent: List<Record> {
      if encoding(sent) == bytes {
        records.size < sent.size and appears_at(bytes, record_encoding(sent[records.size]), at)
      }
    }

    (record, end) = parse_record(bytes, at)
    records.push(record)
    at = end
  }

  prove every sent: List<Record> {
    if encoding(sent) == bytes { records == sent }
  } by {
    each_record_follows_those_before(sent, records.size)
  }

  records
}

// Returns the record that starts at `at`, and where it ends.
fn parse_record(bytes: [u8], at: Size) -> (Record, Size) {
  proved require at < bytes.size
  claim if succeeds {
    at < result.1 <= bytes.size and record_encoding(result.0) == bytes[at..result.1]
  }

  claim every sent: Record {
    if appears_at(bytes, record_encoding(sent), at) { succeeds and result.0 == sent }
  }

  if bytes[at] == marker_tag {
    version = bytes.be16(at + 1) else fail Malformed.cut_short(at)
    return (:marker(version), at + marker_size)
  }

  if bytes[at] != frame_tag { fail Malformed.unknown_tag(at) }
  unix_seconds = bytes.be32(at + 1) else fail Malformed.cut_short(at)
  size = bytes.be16(at + 5) else fail Malformed.cut_short(at)
  start = at + frame_header_size
  payload = bytes.slice(start, start + size) else fail Malformed.cut_short(at)
  (:frame(Frame { unix_seconds, payload }), start + size)
}

pub fn versions_named(records: [Record]) -> List<Version> {
  claim every record in records {
    if record is :marker(version) { result.has(version) }
  }

  records.filter_map(record => if record is :marker(version) { some(version) } else { none })
}

pub spec fn encoding(records: [Record]) -> [u8] {
  last = records.last() else return []
  encoding(records[..records.size - 1]) + record_encoding(last)
}

spec fn record_encoding(record: Record) -> [u8] {
  match record {
    :marker(version) => [1] + two_bytes(version)
    :frame(frame) =>
      [2] + four_bytes(frame.unix_seconds) + two_bytes(frame.payload.size) + frame.payload
  }
}

spec fn two_bytes(n: Int) -> [u8] { [u8.wrap(n / 256), u8.wrap(n)] }
spec fn four_bytes(n: Int) -> [u8] { two_bytes(n / 65_536) + two_bytes(n) }

proof fn each_record_follows_those_before(records: [Record], index: Int) {
  claim if 0 <= index < records.size {
    appears_at(encoding(records), record_encoding(records[index]), encoding(records[..index]).size)
  }

  if 0 <= index < records.size - 1 {
    each_record_follows_those_before(records[..records.size - 1], index)
  }
}
