// Writes what a map carries as text with a checksum, so that accidental damage is noticed.
import codec
import xxh

// Earlier builds wrote neither this nor a checksum. No part of it is like the start of what they
// wrote, so damage to it can't make the rest pass for theirs.
const signature = "sealed"

pub fn seal(saved: [u8]) -> Text {
  codec.base64(concat([signature, xxh.xxh64(saved).be_bytes(), saved]))
}

// Returns none if it's damaged. What an earlier build wrote is returned unchecked.
pub fn unseal(text: Str) -> List<u8>? {
  whole = try codec.from_base64(text)
  rest = whole.strip_prefix(signature) else return whole
  checksum = try rest.be64(0)
  if xxh.xxh64(rest[8..]) == checksum { copy rest[8..] } else { none }
}
