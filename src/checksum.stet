// Works out a CRC-32C in parts that don't have to wait for one another.
//
// A checksum is a polynomial over bits, with the coefficient of 1 in its top bit. Each byte that
// follows a part multiplies that part's checksum by x^8.

import crc

const modulus: u32 = 0x82f6_3b78
const x_to_the_8: u32 = 1 << (31 - 8)

// What each power of two of following bytes multiplies a checksum by.
const factors = powers_of(x_to_the_8)

// Returns a part's share of the checksum of some bytes, where `bytes_after` of them follow it. The
// checksum is the exclusive or of all of the shares.
pub fn share(part: [u8], bytes_after: Size) -> u32 {
  var sum = crc.crc32c(0, part)
  for bit in 0..bytes_after.bit_width() {
    if (bytes_after >> bit) & 1 == 1 { sum = multiply(sum, factors[bit]) }
  }

  sum
}

// Returns `base` to the powers 1, 2, 4 and so on.
fn powers_of(base: u32) -> [u32; 64] {
  var powers = [base; 64]
  for i in 1..64 { powers[i] = multiply(powers[i - 1], powers[i - 1]) }
  powers
}

fn multiply(a: u32, b: u32) -> u32 {
  var product: u32 = 0, term = b
  for bit in reverse 0..32 {
    product ^= ((a >> bit) & 1) * term
    term = (term >> 1) ^ ((term & 1) * modulus)
  }

  product
}
