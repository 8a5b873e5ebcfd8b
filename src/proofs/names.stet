// Why a Table finds each name that it was given, and no other.
part of names

// Mixes in the bytes, 64 at a time.
spec fn Hasher.mixed(self, hash: u64, bytes: [u8]) -> u64 {
  decreases bytes.size

  if bytes.size <= 64 { return @with_words(hash, words_of(bytes)) }
  @mixed(@with_words(hash, words_of(bytes[..64])), bytes[64..])
}

// Up to 64 bytes as little-endian words, filled out with zeros.
spec fn words_of(bytes: [u8]) -> [u64; 8] {
  opaque

  claim every k in 0..8 { result[k] == word_of(bytes, k) }

  [
    word_of(bytes, 0),
    word_of(bytes, 1),
    word_of(bytes, 2),
    word_of(bytes, 3),
    word_of(bytes, 4),
    word_of(bytes, 5),
    word_of(bytes, 6),
    word_of(bytes, 7),
  ]
}

spec fn word_of(bytes: [u8], k: Int) -> u64 {
  opaque
  at = 8 * k
  u64(byte_of(bytes, at))
    | (u64(byte_of(bytes, at + 1)) << 8)
    | (u64(byte_of(bytes, at + 2)) << 16)
    | (u64(byte_of(bytes, at + 3)) << 24)
    | (u64(byte_of(bytes, at + 4)) << 32)
    | (u64(byte_of(bytes, at + 5)) << 40)
    | (u64(byte_of(bytes, at + 6)) << 48)
    | (u64(byte_of(bytes, at + 7)) << 56)
}

spec fn byte_of(bytes: [u8], at: Int) -> u8 { bytes.get(at) else 0 }

proof fn masked_word(block: [u8], kept: [u8], size: Size, k: Int) {
  require block.size == 64, kept.size == 64, size <= 64, 0 <= k < 8
  require every i in 0..64 {
    kept[i] == if i < size { 255 } else { 0 }
  }

  claim block.load_le64(8 * k) & kept.load_le64(8 * k) == word_of(block[..size], k)

  prove every i in 0..64 { byte_of(block[..size], i) == block[i] & kept[i] }

  unfold word_of(block[..size], k)
}
