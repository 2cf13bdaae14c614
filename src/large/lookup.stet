// A table from bytes to bytes, which is read for 64 of them at once.

pub type Vector = [u8; 64]

// Each page takes one shuffle to read, and most charts' threads fit in the first.
pub type Lookup { pages: [Vector; 4], is_short: Bool }

// Only keys below `limit` may be looked up.
pub inline fn Lookup.filled(limit: Int, value: u8) -> Lookup {
  Lookup { pages: [[value; 64]; 4], is_short: limit <= 64 }
}

pub fn Lookup.of(values: [u8]) -> Lookup {
  var lookup = Lookup.filled(values.size, 0)
  for key, value in values { lookup.set(u8(key), value) }
  lookup
}

const unchanged = Lookup.of(List.filled_by(256, key => u8(key)))

pub inline fn Lookup.identity(limit: Int) -> Lookup {
  claim every key: u8 { result.get(key) == key }
  claim every key: u8 {
    if key < limit { result.allows(key) }
  }

  Lookup { pages: unchanged.pages, is_short: limit <= 64 }
}

pub inline fn Lookup.get(self, key: u8) -> u8 { @pages[key / 64][key % 64] }
pub inline fn Lookup.set(edit self, key: u8, value: u8) { @pages[key / 64][key % 64] = value }

pub spec fn Lookup.allows(self, key: u8) -> Bool { key < 64 or not @is_short }

pub inline fn Lookup.get_all(self, keys: Vector) -> Vector {
  claim every k in 0..64 {
    if @allows(keys[k]) { result[k] == @get(keys[k]) }
  }

  var values = shuffle(@pages[0], keys)
  if @is_short { return values }

  for page in 1..4 {
    others = shuffle(@pages[page], keys)
    for k in 0..64 {
      values[k] = if keys[k] >= u8(64 * page) { others[k] } else { values[k] }
    }
  }

  values
}

// Picks a value by the low six bits of each key.
pub inline fn shuffle(values: Vector, keys: Vector) -> Vector {
  claim every k in 0..64 { result[k] == values[keys[k] % 64] }

  var picked = [u8(0); 64]
  for k in 0..64 { picked[k] = values[keys[k] & 63] }
  picked
}

// Gives each lane the value from that many lanes further on, going around at the end.
pub inline fn ahead(vector: Vector, distance: Int) -> Vector {
  var moved = [u8(0); 64]
  for k in 0..64 { moved[k] = vector[(k + distance) % 64] }
  moved
}

pub inline fn load(bytes: [u8], at: Int) -> Vector {
  require 0 <= at <= bytes.size - 64

  var vector = [u8(0); 64]
  for k in 0..64 { vector[k] = bytes[at + k] }
  vector
}

pub inline fn store(edit bytes: [u8], at: Int, vector: Vector) {
  require 0 <= at <= bytes.size - 64

  for k in 0..64 { bytes[at + k] = vector[k] }
}

pub simd fn Lookup.replace_all(self, edit bytes: [u8]) {
  whole = bytes.size / 64
  for k in 0..whole { store(edit bytes, 64 * k, @get_all(load(bytes, 64 * k))) }
  for edit byte in bytes[64 * whole..] { byte = @get(byte) }
}
