fn check_store(n: u64) {
  var out = List.filled(13, u8(0xaa)), expected: List<u8> = [0xaa; 3]
  leb128.put(edit expected, n)
  end = store(edit out, 3, n)
  expect out[..end] == expected and end == 3 + size_of(n)
}

test "a varint is written as the library writes it" (n: u64) {
  for shift in 0..64 {
    for number in [n >> shift, u64(1) << shift, (u64(1) << shift) - 1] { check_store(number) }
  }
}

fn plain_read_pair(edit fields: Cursor) -> (u64, u64)? {
  first = fields.varint() catch _ { return none }
  (first, fields.varint() catch _ { return none })
}

fn check_read(bytes: [u8]) {
  var fast = cursor.new(bytes), plain = cursor.new(bytes)
  pair = read_pair(edit fast)
  expect pair == plain_read_pair(edit plain)
  if pair is not none { expect fast.rest == plain.rest }
}

test "any bytes are read as the library reads them" (bytes: List<u8>) { check_read(bytes) }

test "varints of each length are read as the library reads them" (digits: [u8; 24]) {
  for first in 0..11 {
    for second in first + 1..first + 12 {
      check_read(List.filled_by(24, i => {
        if i == first or i == second { digits[i] & 0x7f } else { digits[i] | 0x80 }
      }))
    }
  }
}
