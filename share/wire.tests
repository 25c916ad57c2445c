import codec
import sim

fn with_checksum(body: [u8]) -> List<u8> {
  var bytes = copy body
  bytes.put_be32(crc.crc32c(0, body))
  bytes
}

test "a message reads back as it was written" (id: u64, message: Message) {
  expect decode(encode(id, message)) == Datagram { id, message }
}

test "messages have the bytes that were worked out by hand" {
  gist = Gist {
    is_complete: true,
    is_minimum_dropped: false,
    has_fall: true,
    has_warning: false,
    limit: 1472,
    lowest_limit: 1400,
  }

  (message, hex) = each<(Message, Text)>(
    (
      :piece(2, 1 << 32, "hi"),
      "04 0000000000000001 0000000000000002 0000000100000000 6869 6579b54a",
    ),
    (:probe(2, 21), "08 0000000000000001 0000000000000002 3b160a4c"),
    (
      :report(2, ReportPart { file_size: 3, gist, text_size: 4, offset: 2, bytes: "hi" }),
      "05 0000000000000001 0000000000000002 0000000000000003 01000100 05c0 0578"
        + "0000000000000004 0000000000000002 6869 6969d53c",
    ),
    (:ack([2, 258]), "06 0000000000000001 0000000000000002 0000000000000102 b9e7e870"),
  )
  expect codec.hex(encode(1, message)) == hex.replace(" ", "")
}

test "a datagram that's cut short or damaged is ignored" (id: u64, message: Message) {
  var bytes = encode(id, message)
  at = Sim.below(bytes.size)
  expect decode(bytes[..at]) is none
  bytes[at] ^= 1
  expect decode(bytes) is none
}

test "no fields make the reader panic" (kind: u8, fields: List<u8>) {
  _ = decode(with_checksum(concat([[kind % 10], [u8(0); 8], fields])))
}

test "a request's sizes have to be in range and in order" {
  (minimum, maximum, start, is_valid) = each(
    (512, 65_507, 0, true),
    (1200, 1200, 0, true),
    (511, 1200, 0, false),
    (1200, 65_508, 0, false),
    (1201, 1200, 0, false),
    (1200, 1472, 1200, true),
    (1200, 1472, 1472, true),
    (1200, 1472, 1, false),
    (1200, 1472, 1199, false),
    (1200, 1472, 1473, false),
  )
  var body = concat([[u8(1)], [u8(0); 8 + token_size]])
  body.put_be16(u16(minimum))
  body.put_be16(u16(maximum))
  body.put_be16(u16(start))
  expect (decode(with_checksum(body)) is not none) == is_valid
}

test "a request with the longest name fits in the smallest packet" (token: Token, sizes: Sizes) {
  request = Request { token, sizes, name: "n".repeat(max_name_size) }
  expect max_name_size == 461 and encode(1, :request(request)).size == smallest_size
}

// A compressor works by finding runs that repeat, and bytes that are commoner than others.
test "a probe's padding can't be compressed" {
  probe = encode(1, :probe(2, each(1472, largest_size)))
  filler = probe[small_size - checksum_size..probe.size - checksum_size]
  var runs = Set<u64>(), counts = [0; 256]
  for at, byte in filler {
    counts[byte] += 1
    if filler.be64(at) is some(run) { expect runs.add(run) }
  }

  expect counts.all(count => count <= filler.size / 64)
}
