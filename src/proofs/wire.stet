// Why packets read back as they were written.

part of wire

proof fn checksum_comes_off(body: [u8]) {
  require body.size + checksum_size <= 1 << 48

  claim without_checksum(with_checksum(body)) == some(body)

  prove with_checksum(body)[..body.size] == body
}

spec fn starts_with_varint(bytes: [u8], n: u64) -> Bool {
  leb128.encoding(Int(n)).is_prefix_of(bytes)
}

spec fn after_varint(bytes: [u8], n: u64) -> [u8] {
  bytes[min(leb128.encoding(Int(n)).size, bytes.size)..]
}

spec fn starts_with_header(bytes: [u8], header: Header) -> Bool {
  from_first = bytes[min(1, bytes.size)..]
  from_count = after_varint(from_first, u64(header.first))
  from_lowest = after_varint(from_count, u64(header.count))
  from_spread = after_varint(from_lowest, leb128.zigzag(header.lowest))
  bytes.first() == header.instrument
    and starts_with_varint(from_first, u64(header.first))
    and starts_with_varint(from_count, u64(header.count))
    and starts_with_varint(from_lowest, leb128.zigzag(header.lowest))
    and starts_with_varint(from_spread, header.spread)
}
