// Lists the parts that are near each part.
import ./differences { Differences }

// `distance` is the worst difference from the part whose list this is in.
pub data Neighbor { part: u32, distance: u32 }

// Each part's list has the other parts that are within reach, nearest first.
pub type Neighbors { lists: List<List<Neighbor>> }

pub fn Neighbors.new(differences: Differences, reach: Int) -> Neighbors {
  lists = List.filled_by(differences.parts, part => {
    var list = List<Neighbor>()
    for other, distance in differences.row(part) {
      if distance <= reach and other != part { list.push(Neighbor { part: u32(other), distance }) }
    }

    list.sort_by_int(neighbor => neighbor.distance)
    list
  })

  Neighbors { lists }
}

// Returns the other parts that differ from `part` by no more than `limit`, nearest first.
pub fn Neighbors.within(self, part: Size, limit: Int) -> [Neighbor] {
  @lists[part][..@lists[part].partition_point(neighbor => neighbor.distance <= limit)]
}
