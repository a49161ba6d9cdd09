import sim

test "spellings of one position have one key" {
  expect key_of(each("t2c7", "T2-C07", "T 02/c.7")) == key_of("T2C7")
}

test "different positions have different keys, in tray order" {
  keys =
    ["1-12", "11-2", "112", "A", "A0", "A9", "A10", "B1", "Z1", "AA1"].map(name => key_of(name))
  for i in 1..keys.size { expect keys[i - 1] != keys[i] }
  for i in 4..keys.size { expect keys[i - 1] < keys[i] }
}

test "a longer run comes later, however long it is" {
  size = each(254, 255, 256, 511)
  expect key_of("9".repeat(size)) < key_of("1".repeat(size + 1))
}

test "a position needs a letter or a digit, and has nothing odd in it" {
  expect Position.read(each("", "--", "A1?", "Å1", "A\n1")) is none
}

// Joined without care, some of these would run together.
table Run | text: Str {
  a       | "A"
  b       | "B"
  ab      | "AB"
  zero    | "0"
  one     | "1"
  ten     | "10"
  eleven  | "11"
}

fn any_spelling(runs: [Run]) -> Text {
  var name = ""
  for at, run in runs {
    is_number = run.text[0].is_digit()
    if Sim.below(2) == 0 or (at > 0 and runs[at - 1].text[0].is_digit() == is_number) {
      name.add(sim.one_of([" ", "-", "_", ".", "/", ":", " - "]))
    }

    if is_number { name.add("0".repeat(Sim.below(3))) }
    for char in run.text.chars { name.push_char(sim.one_of([char, char.lower_ascii()])) }
  }

  name
}

type Runs = List<Run> where 1 <= it.size <= 3

test "names have one key just if they have the same runs, however they're spelled" (
  a: Runs,
  b: Runs,
) {
  expect key_of(any_spelling(a)) == key_of(any_spelling(a))
  expect (key_of(any_spelling(a)) == key_of(any_spelling(b))) == (a == b)
}
