import ./build_list { BuildList }
import ./drift { Offset, widest_offset }
import ./helpers { on_a_line, order_of }

fn suggestions_for(curves: [Curve], pairs: Size, tolerance: Tolerance) -> Text {
  describe(curves, :by_circuit([Circuit { name: "VCO", kind: :pair, sets: pairs, tolerance }]))
}

fn suggestions_for_kits(curves: [Curve], rows: Str) -> Text {
  describe(curves, :by_instrument(order_of(rows)))
}

fn describe(curves: [Curve], wanted: BuildList) -> Text {
  lineup = Lineup(curves, curves.first()?.size else 1)
  suggest(division.divide(curves, wanted, lineup), curves, lineup)
    .sorted_by(suggestion => suggestion.part)
    .map(suggestion => match suggestion.reason {
      :near_miss(_, group) => "{suggestion.part} misses at {group.spread}"
      :odd_shape(error) => "{suggestion.part} is odd by {error}"
    })
    .join(", ")
}

test "near misses are suggested, closest first, for as many sets as are missing" {
  curves = on_a_line([0, 50, 1000, 1060, 2000, 2051, 3000, 3061])
  expect suggestions_for(curves, 1, 50) == ""
  expect suggestions_for(curves, 2, 50) == "4 misses at 51, 5 misses at 51"
  expect suggestions_for(curves, 9, 50)
    == "2 misses at 60, 3 misses at 60, 4 misses at 51, 5 misses at 51"
}

test "a kink is suggested, but a usual shape isn't, however far off it is" {
  curves: List<Curve> = [[0, 0, 0], [1, 3, 1], [9000, 9001, 9003], [500, 499, 500], [200, 700, 200]]
  expect suggestions_for(curves, 1, 50) == "4 is odd by 500"
}

test "a kink within the tolerance isn't suggested" {
  curves: List<Curve> = [[0, 0], [1, 1], [900, 900], [500, 550]]
  expect suggestions_for(curves, 1, 50) == ""
  expect suggestions_for(curves, 1, 49) == "3 is odd by 50"
}

test "only the first short instrument's next unit has near misses" {
  curves = on_a_line([0, 50, 1000, 1060, 2000, 2051, 3000, 3061])
  expect suggestions_for_kits(curves, "Lead,1,VCO,pair,1,50") == ""
  expect suggestions_for_kits(curves, "Lead,9,VCO,pair,1,50\nBass,9,VCO,pair,1,50")
    == "4 misses at 51, 5 misses at 51"
  expect suggestions_for_kits(curves, "Lead,9,VCO,pair,1,5\nBass,9,VCO,pair,1,50") == ""
}

test "a part in a trial's set is no near miss, but may have a kink" {
  curves: List<Curve> = [[0, 0], [55, 55], [900, 900], [5000, 5500], [5001, 5501]]
  expect suggestions_for_kits(curves, "Lead,1,VCO,pair,2,50")
    == "0 misses at 55, 1 misses at 55, 3 is odd by 500, 4 is odd by 500"
}

test "a kink is judged by the tightest tolerance that's ordered, made or not" {
  curves: List<Curve> = [[0, 0], [1, 1], [900, 900], [500, 550]]
  (units, expected) = each((0, ""), (1, "3 is odd by 50"))
  expect suggestions_for_kits(curves, "Lead,1,VCO,pair,1,50\nDrone,{units},Ring,quartet,1,49")
    == expected
}

test "an empty batch has no suggestions" { expect suggestions_for([], 1, 50) == "" }

test "the median is the middle of the sorted values" (values: List<i32>) {
  expect values.is_empty() or median(values) == values.sorted()[values.size / 2]
}

test "the widest kink fits" {
  (low, high) = (Offset(-widest_offset), Offset(widest_offset))
  expect shape_errors([[low, high], [low, high], [high, low]]) == [0, 0, 4 * widest_offset]
}
