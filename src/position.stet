// A place in a tray, which is all that identifies a part.

const separators = ascii_set(" -_./:")
const letters = ascii_set_where(byte => byte.is_letter())

// `key` has the name's runs of letters and of digits, without case, leading zeros or separators.
// So A1 and a-01 are one part. Each run comes after its length, which sorts A9 before A10.
pub type Position { pub readonly name: Text, pub readonly key: Key }
pub type Key = List<u8>

pub fn Position.read(name: Str) -> Position? {
  var key = List<u8>()
  key.reserve(2 * name.size)
  var at: Size = 0
  while at < name.size {
    if separators.has(name[at]) {
      at += 1
      continue
    }

    start = at
    if name[at].is_digit() {
      while at < name.size and name[at].is_digit() { at += 1 }
    } else if name[at].is_letter() {
      while at < name.size and name[at].is_letter() { at += 1 }
    } else {
      return none
    }

    var run = name.bytes[start..at]
    while run.starts_with("0") { run = run[1..] }
    key.push(u8(min(run.size, 255)))
    if run.size >= 255 { key.put_be64(u64(run.size)) }
    for byte in run { key.push(byte.upper_ascii()) }
  }

  if key.is_empty() { none } else { Position { name, key } }
}

// The name's first run of letters. It's empty unless only separators come before it.
pub fn Position.first_word(self) -> [u8] {
  start = @name.bytes.skip(0, separators)
  @name.bytes[start..@name.bytes.skip(start, letters)]
}

// This ignores all that the key does, and separators between letters too. It marks where each
// number starts, so B-C07 and bc7 both give BC#7.
pub fn Position.joined_name(self) -> Text {
  var joined = "", is_in_number = false
  joined.reserve(2 * @name.size)
  for byte in @name.bytes {
    if byte.is_digit() and not is_in_number { joined.push('#') }
    is_in_number = byte.is_digit()

    is_leading_zero = byte == '0' and joined.ends_with("#")
    if not separators.has(byte) and not is_leading_zero { joined.push(byte.upper_ascii()) }
  }

  joined
}

pub fn key_of(name: Str) -> Key { (Position.read(name) else panic("the name is valid")).key }

// In any case, with only separators before the word, and no letter straight after it.
pub spec fn starts_with_word(name: [u8], word: [u8]) -> Bool {
  start = name.skip(0, separators)
  end = start + word.size
  end <= name.size
    and name[start..end].equals_no_case_ascii(word)
    and (end == name.size or not name[end].is_letter())
}
