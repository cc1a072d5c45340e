test "the parts' shares make the checksum of the whole" (a: List<u8>, b: List<u8>, c: List<u8>) {
  shares = share(a, b.size + c.size) ^ share(b, c.size) ^ share(c, 0)
  expect shares == crc.crc32c(0, a + b + c)
}

test "a share allows for many bytes after it" {
  rest = List.filled(300_001, u8(7))
  expect share("head", rest.size) ^ share(rest, 0) == crc.crc32c(0, concat(["head", rest]))
}
