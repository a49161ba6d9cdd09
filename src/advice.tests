import ./drift { Offset, max_offset }
import ./helpers { on_a_line }
import ./matching

fn suggestions_for(curves: [Curve], pairs: Size, tolerance: Tolerance) -> Text {
  circuits = [Circuit { name: "VCO", kind: :pair, sets: pairs, tolerance }]
  lineup = Lineup(curves, curves.first()?.size else 1)
  suggestions = suggest(matching.divide(curves, circuits, lineup), circuits, curves, lineup)

  suggestions
    .sorted_by(suggestion => suggestion.part)
    .map(suggestion => match suggestion.reason {
      :near_miss(_, group) => "{suggestion.part} misses at {group.spread}"
      :odd_shape(error) => "{suggestion.part} is odd by {error}"
    })
    .join(", ")
}

test "near misses are suggested, closest first, for as many sets as are missing" {
  curves = on_a_line([0, 50, 1000, 1060, 2000, 2051, 3000, 3061])
  expect suggestions_for(curves, 1, 50) == ""
  expect suggestions_for(curves, 2, 50) == "4 misses at 51, 5 misses at 51"
  expect suggestions_for(curves, 9, 50)
    == "2 misses at 60, 3 misses at 60, 4 misses at 51, 5 misses at 51"
}

test "a kink is suggested, but a usual shape isn't, however far off it is" {
  curves: List<Curve> = [[0, 0, 0], [1, 3, 1], [9000, 9001, 9003], [500, 499, 500], [200, 700, 200]]
  expect suggestions_for(curves, 1, 50) == "4 is odd by 500"
}

test "a kink within the tolerance isn't suggested" {
  curves: List<Curve> = [[0, 0], [1, 1], [900, 900], [500, 550]]
  expect suggestions_for(curves, 1, 50) == ""
  expect suggestions_for(curves, 1, 49) == "3 is odd by 50"
}

test "an empty batch has no suggestions" { expect suggestions_for([], 1, 50) == "" }

test "the median is the middle of the sorted values" (values: List<i32>) {
  expect values.is_empty() or median(values) == values.sorted()[values.size / 2]
}

test "the widest kink fits" {
  (low, high) = (Offset(-max_offset), Offset(max_offset))
  expect shape_errors([[low, high], [low, high], [high, low]]) == [0, 0, 4 * max_offset]
}
