// A place in a tray, which is all that identifies a part.

const separators = ascii_set(" -_./:")

// `key` has the name's runs of letters and of digits, without case, leading zeros or separators.
// So A1 and a-01 are one part. Each run comes after its length, which sorts A9 before A10.
pub type Position { pub readonly name: Text, pub readonly key: Key }
pub type Key = List<u8>

pub fn Position.read(name: Str) -> Position? {
  var key = List<u8>()
  key.reserve(2 * name.size)
  var at: Size = 0
  while at < name.size {
    if separators.has(name[at]) {
      at += 1
      continue
    }

    start = at
    if name[at].is_digit() {
      while at < name.size and name[at].is_digit() { at += 1 }
    } else if name[at].is_letter() {
      while at < name.size and name[at].is_letter() { at += 1 }
    } else {
      return none
    }

    var run = name.bytes[start..at]
    while run.starts_with("0") { run = run[1..] }
    key.push(u8(min(run.size, 255)))
    if run.size >= 255 { key.put_be64(u64(run.size)) }
    for byte in run { key.push(byte.upper_ascii()) }
  }

  if key.is_empty() { none } else { Position { name, key } }
}

pub fn key_of(name: Str) -> Key { (Position.read(name) else panic("the name is valid")).key }

test "spellings of one position have one key" {
  expect key_of(each("t2c7", "T2-C07", "T 02/c.7")) == key_of("T2C7")
}

test "different positions have different keys, in tray order" {
  keys =
    ["1-12", "11-2", "112", "A", "A0", "A9", "A10", "B1", "Z1", "AA1"].map(name => key_of(name))
  for i in 1..keys.size { expect keys[i - 1] != keys[i] }
  for i in 4..keys.size { expect keys[i - 1] < keys[i] }
}

test "a longer run comes later, however long it is" {
  size = each(254, 255, 256, 511)
  expect key_of("9".repeat(size)) < key_of("1".repeat(size + 1))
}

test "a position needs a letter or a digit, and has nothing odd in it" {
  expect Position.read(each("", "--", "A1?", "Å1", "A\n1")) is none
}
