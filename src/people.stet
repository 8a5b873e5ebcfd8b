// Two files may spell a customer differently, and it's better to miss a reminder than an opt-out.
// So spellings that differ only in case or in spaces at the ends are taken for one person.
import masks
import unicode
import ./names { Batches, Hasher, Row, margin }

// A batch of people to look up, each by the key that all of their spellings share.
pub type People<T> {
  pub readonly keys: List<u8> = [],
  pub readonly rows: Batches<T>,
  undealt: List<Row<T>> = [],
  end: Size = margin,  // Of the last key.
}

pub fn People.new<T: Plain>() -> People<T> { People { rows: Batches.new() } }

pub fn People.clear<T>(edit self) {
  @rows.clear()
  @undealt.clear()
  @end = margin
}

// Call it after the last `add`.
pub fn People.flush<T: Plain>(edit self) {
  @rows.deal(@undealt)
  @undealt.clear()
}

// The name is `text[start..start + size]`, which has been trimmed, and has a margin after it.
pub inline fn People.add<T: Plain>(
  edit self,
  text: [u8],
  start: Size,
  size: Size,
  hasher: Hasher,
  value: T,
) {
  if @end + 64 + margin > @keys.size { @keys.grow_to(@end + 4096, 0) }
  block = text[start..start + 64]
  var key_size = size
  if masks.bitmask_x64(k => block[k] >= 128).trailing_zeros() >= size {
    edit key = @keys[@end..@end + 64]
    for k in 0..64 { key[k] = block[k].lower_ascii() }
  } else {
    key_size = @write_any_key(text[start..start + size])
  }

  @undealt.push(Row {
    start: @end,
    size: key_size,
    hash: hasher.hash(@keys, @end, key_size),
    value,
  })

  @end += key_size
}

fn People.write_any_key<T>(edit self, name: [u8]) -> Size {
  key = unicode.name_key(name.utf8() else panic("the reader has checked that it's UTF-8"))
  @keys.grow_to(@end + key.size + margin, 0)
  @keys[@end..@end + key.size].copy_from(key)
  key.size
}
