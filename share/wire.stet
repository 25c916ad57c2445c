// The datagrams that the server and its callers exchange. Each has a kind (1 byte), the id that the
// caller chose for its download (8), the fields of its message, and a CRC-32C of all that (4).
// Numbers are big-endian. Every size in this project is that of a UDP payload.
import crc
import cursor
import random

// Every IPv4 host has to accept this much, so each message but a piece or a probe fits in it.
pub const smallest_size = 512
pub const largest_size = 65_507  // This is the most that UDP carries over IPv4.
pub const token_size = 32

const header_size = 9
const checksum_size = 4
const gist_size = 8

// How much of such a packet isn't the file, or the report's text.
pub const piece_overhead = header_size + 16 + checksum_size
pub const report_overhead = header_size + 32 + gist_size + checksum_size

// The size of a probe with no padding.
pub const small_size = header_size + 8 + checksum_size

// A link that compresses would carry a probe of zeros that's too big for real data.
const padding: List<u8> = noise(largest_size - small_size)

fn noise(size: Size) -> List<u8> {
  var rng = random.new(1), bytes = List<u8>()
  for _ in 0..size { bytes.push(u8(rng.below(256))) }
  bytes
}

pub const max_name_size = smallest_size - (header_size + token_size + 6 + checksum_size)

pub type PacketSize = Int where smallest_size <= it <= largest_size
pub type ProbeSize = Int where small_size <= it <= largest_size
pub type Token = List<u8> where it.size == token_size

// File data may always travel in `minimum` bytes, and no probe is larger than `maximum`. The search
// begins at `start`, which has to be confirmed like any other size.
pub data Sizes { minimum: PacketSize, maximum: PacketSize, start: PacketSize? = none }
  where minimum <= (start else minimum) <= maximum

// A first request has a token of zeros, which makes it at least as long as the challenge to it.
pub data Request { token: Token, sizes: Sizes, name: Text }

pub table Refusal | code: u8 | message: Literal {
  not_found       | 1        | "there's no such file"
  unreadable      | 2        | "the server couldn't read the file"
  changed         | 3        | "the file changed during the download"
  busy            | 4        | "the server has too many downloads"
  needs_ipv6      | 5        | "this server only measures IPv6 paths"
  stopping        | 6        | "the server is shutting down"
}

// What a report says about the path, so that a caller can judge it without reading its text.
pub data Gist {
  is_complete: Bool,
  is_minimum_dropped: Bool,
  has_fall: Bool,
  has_warning: Bool,
  limit: PacketSize?,         // the last that was found, or none if the search didn't finish
  lowest_limit: PacketSize?,  // of all that the report names
}

// Some of the report's text, which follows the file.
pub data ReportPart { file_size: Size, gist: Gist, text_size: Size, offset: Size, bytes: List<u8> }

pub type Message =
  | request(Request)
  | challenge(token: Token)  // The caller has to repeat its request with this token.
  | refusal(Refusal)
  | piece(number: Size, offset: Size, bytes: List<u8>)  // some of the file
  | probe(number: Size, size: ProbeSize)
  | report(number: Size, part: ReportPart)
  | ack(numbers: List<Size>)  // the latest packets to arrive
  | close                     // The caller wants no more.

pub data Datagram { id: u64, message: Message }

table Kind  | code: u8 {
  request   | 1
  challenge | 2
  refusal   | 3
  piece     | 4
  report    | 5
  ack       | 6
  close     | 7
  probe     | 8
}

fn Message.kind(self) -> Kind {
  match self {
    :request(_) => :request
    :challenge(_) => :challenge
    :refusal(_) => :refusal
    :piece(_, _, _) => :piece
    :probe(_, _) => :probe
    :report(_, _) => :report
    :ack(_) => :ack
    :close => :close
  }
}

// The rules rest on these messages, so their format is proved. The others' is only tested.
spec fn has_layout(message: Message) -> Bool {
  message is :piece(_, _, _) | :probe(_, _) | :report(_, _) | :ack(_)
}

spec fn word(number: Int) -> List<u8> { big_endian_bytes(number, 8) }

spec fn words(numbers: [Size]) -> List<u8> { numbers.flat_map(number => word(number)) }

spec fn gist_layout(gist: Gist) -> List<u8> {
  [
    flag(gist.is_complete),
    flag(gist.is_minimum_dropped),
    flag(gist.has_fall),
    flag(gist.has_warning),
  ]
    + big_endian_bytes(gist.limit else 0, 2)
    + big_endian_bytes(gist.lowest_limit else 0, 2)
}

spec fn part_layout(part: ReportPart) -> List<u8> {
  word(part.file_size)
    + gist_layout(part.gist)
    + word(part.text_size)
    + word(part.offset)
    + part.bytes
}

// The bytes of such a message, up to its checksum.
spec fn layout(id: u64, message: Message) -> List<u8> {
  [message.kind().code] + word(Int(id)) + match message {
    :piece(number, offset, contents) => word(number) + word(offset) + contents
    :probe(number, size) => word(number) + padding[..size - small_size]
    :report(number, part) => word(number) + part_layout(part)
    :ack(numbers) => words(numbers)
    else => []
  }
}

spec fn is_sealed(bytes: [u8], body: [u8]) -> Bool {
  bytes == body + big_endian_bytes(Int(crc.crc32c_of(0, body)), checksum_size)
}

pub fn encode(id: u64, message: Message) -> List<u8> {
  claim if message is :piece(_, _, contents) { result.size == contents.size + piece_overhead }
  claim if message is :probe(_, size) { result.size == size }
  claim if message is :report(_, part) { result.size == part.bytes.size + report_overhead }
  claim if has_layout(message) { is_sealed(result, layout(id, message)) }

  var bytes: List<u8> = [message.kind().code]
  bytes.put_be64(id)
  match message {
    :request(request) => {
      bytes.extend(request.token)
      bytes.put_be16(u16(request.sizes.minimum))
      bytes.put_be16(u16(request.sizes.maximum))
      put_optional_size(edit bytes, request.sizes.start)
      bytes.extend(request.name)
    }
    :challenge(token) => bytes.extend(token)
    :refusal(refusal) => bytes.push(refusal.code)
    :piece(number, offset, contents) => {
      bytes.put_be64(u64(number))
      bytes.put_be64(u64(offset))
      bytes.extend(contents)
    }
    :probe(number, size) => {
      bytes.put_be64(u64(number))
      bytes.extend(padding[..size - small_size])
    }
    :report(number, part) => {
      bytes.put_be64(u64(number))
      bytes.put_be64(u64(part.file_size))
      put_gist(edit bytes, part.gist)
      bytes.put_be64(u64(part.text_size))
      bytes.put_be64(u64(part.offset))
      bytes.extend(part.bytes)
    }
    :ack(numbers) => put_sizes(edit bytes, numbers)
    :close => {}
  }

  bytes.put_be32(crc.crc32c(0, bytes))
  bytes
}

fn flag(is_set: Bool) -> u8 {
  if is_set { 1 } else { 0 }
}

fn put_gist(edit bytes: List<u8>, gist: Gist) {
  claim bytes == old bytes + gist_layout(gist)

  bytes.push(flag(gist.is_complete))
  bytes.push(flag(gist.is_minimum_dropped))
  bytes.push(flag(gist.has_fall))
  bytes.push(flag(gist.has_warning))
  put_optional_size(edit bytes, gist.limit)
  put_optional_size(edit bytes, gist.lowest_limit)
}

fn put_optional_size(edit bytes: List<u8>, optional: PacketSize?) {
  bytes.put_be16(if optional is some(size) { u16(size) } else { 0 })
}

fn put_sizes(edit bytes: List<u8>, numbers: [Size]) {
  claim bytes == old bytes + words(numbers)

  for number in numbers { bytes.put_be64(u64(number)) }
}

// Returns none for a datagram that was damaged or cut short, or isn't of this protocol.
pub fn decode(bytes: [u8]) -> Datagram? {
  claim every sent: Datagram {
    if has_layout(sent.message) and is_sealed(bytes, layout(sent.id, sent.message)) {
      result == sent
    }
  }

  body = try bytes.slice(0, bytes.size - checksum_size)
  if bytes.be32(body.size) != crc.crc32c(0, body) { return none }
  var fields = cursor.new(body)
  datagram = read_datagram(edit fields) catch _ { return none }
  if fields.is_at_end() { datagram } else { none }
}

// Pieces, probes, reports and acknowledgments are read just as they were written.
pub proof fn reads_back(id: u64, message: Message) {
  require has_layout(message)
  claim decode(encode(id, message)) == Datagram { id, message }
}

type Malformed {}

fn read_datagram(edit fields: cursor.Cursor) -> Datagram {
  claim every sent: Datagram {
    if has_layout(sent.message) and old fields.rest == layout(sent.id, sent.message) {
      succeeds and result == sent and fields.rest == []
    }
  }

  code = fields.u8()
  id = fields.be64()
  kind = Kind.all.first_where(each => each.code == code) else fail Malformed {}
  message: Message = match kind {
    :request => :request(read_request(edit fields))
    :challenge => :challenge(fields.bytes(token_size))
    :refusal => {
      reason = fields.u8()
      :refusal(Refusal.all.first_where(each => each.code == reason) else fail Malformed {})
    }
    :piece => {
      number = read_size(edit fields)
      offset = read_size(edit fields)
      :piece(number, offset, fields.bytes(fields.remaining()))
    }
    :probe => {
      number = read_size(edit fields)
      size = small_size + fields.bytes(fields.remaining()).size
      :probe(number, ProbeSize.of(size) else fail Malformed {})
    }
    :report => {
      number = read_size(edit fields)
      :report(number, read_report_part(edit fields))
    }
    :ack => :ack(read_sizes(edit fields))
    :close => :close
  }

  Datagram { id, message }
}

fn read_request(edit fields: cursor.Cursor) -> Request {
  token = fields.bytes(token_size)
  minimum = PacketSize.of(fields.be16()) else fail Malformed {}
  maximum = PacketSize.of(fields.be16()) else fail Malformed {}
  start = read_optional_size(edit fields)
  if not (minimum <= (start else minimum) <= maximum) { fail Malformed {} }
  name = fields.bytes(fields.remaining()).utf8() else fail Malformed {}
  Request { token, sizes: Sizes { minimum, maximum, start }, name }
}

fn read_report_part(edit fields: cursor.Cursor) -> ReportPart {
  claim every sent: ReportPart {
    if old fields.rest == part_layout(sent) { succeeds and result == sent and fields.rest == [] }
  }

  file_size = read_size(edit fields)
  gist = read_gist(edit fields)
  text_size = read_size(edit fields)
  offset = read_size(edit fields)
  ReportPart { file_size, gist, text_size, offset, bytes: fields.bytes(fields.remaining()) }
}

fn read_gist(edit fields: cursor.Cursor) -> Gist {
  claim every sent: Gist {
    if (old fields.rest).starts_with(gist_layout(sent)) {
      succeeds and result == sent and old fields.rest == gist_layout(sent) + fields.rest
    }
  }

  is_complete = read_flag(edit fields)
  is_minimum_dropped = read_flag(edit fields)
  has_fall = read_flag(edit fields)
  has_warning = read_flag(edit fields)
  limit = read_optional_size(edit fields)
  lowest_limit = read_optional_size(edit fields)
  Gist { is_complete, is_minimum_dropped, has_fall, has_warning, limit, lowest_limit }
}

fn read_optional_size(edit fields: cursor.Cursor) -> PacketSize? {
  size = fields.be16()
  if size == 0 { return none }
  PacketSize.of(size) else fail Malformed {}
}

fn read_flag(edit fields: cursor.Cursor) -> Bool {
  match fields.u8() {
    0 => false
    1 => true
    else => fail Malformed {}
  }
}

fn read_sizes(edit fields: cursor.Cursor) -> List<Size> {
  claim every sent: List<Size> {
    if old fields.rest == words(sent) { succeeds and result == sent and fields.rest == [] }
  }

  var numbers = List<Size>()
  while not fields.is_at_end() {
    invariant every sent: List<Size> {
      if old fields.rest == words(sent) {
        numbers.size <= sent.size
          and numbers == sent[..numbers.size]
          and fields.rest == words(sent[numbers.size..])
      }
    }

    numbers.push(read_size(edit fields))
  }

  numbers
}

fn read_size(edit fields: cursor.Cursor) -> Size {
  claim every sent: Size {
    if (old fields.rest).starts_with(word(sent)) {
      succeeds and result == sent and old fields.rest == word(sent) + fields.rest
    }
  }

  Size.of(fields.be64()) else fail Malformed {}
}
