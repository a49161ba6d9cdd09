// Refuses a part's position if it may be the reference, or an earlier part under another name.
import ./input { Mistake }
import ./position { Position, key_of, starts_with_word }

pub const reference_key = key_of("REF")

// Each part's first spelling, by its joined name.
pub type PartNames { firsts: Map<Text, Text> }

pub fn PartNames.new(likely_parts: Size) -> PartNames {
  var firsts = Map<Text, Text>()
  firsts.reserve(likely_parts)
  PartNames { firsts }
}

pub fn PartNames.add(edit self, position: Position, line: Int) {
  claim if succeeds { not suggests_reference(position) }

  // A mistyped row of the reference would make a good part, and be soldered in.
  joined = position.joined_name()
  if starts_as_reference(position) or joined == "REF" {
    fail Mistake {
      line,
      message: "\"{position.name}\" can't be a part's position (the reference is written REF)",
    }
  }

  // Nothing says whether B-C07 and BC07 are two parts, and if not, they'd be the best pair of all.
  first = @firsts.get_or_insert(joined, position.name)
  if first != position.name and key_of(first) != position.key {
    fail Mistake {
      line,
      message: "\"{position.name}\" and \"{first}\" may be one part, as only "
        + "separators between letters tell them apart (spell them alike, or rename one)",
    }
  }
}

fn starts_as_reference(position: Position) -> Bool {
  claim result == suggests_reference(position)

  word = position.first_word()
  word.equals_no_case_ascii("REF") or word.equals_no_case_ascii("REFERENCE")
}

pub spec fn suggests_reference(position: Position) -> Bool {
  starts_with_word(position.name, "REF") or starts_with_word(position.name, "REFERENCE")
}
