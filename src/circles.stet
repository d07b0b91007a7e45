// Finds circular judgments, which no order of the criteria could satisfy.
import graph { Graph }
import ./comparisons { Comparisons }
import ./decision { Pair }

// Each of these criteria was said to matter at least as much as the next, and the last at least as
// much as the first. The first was said to matter more than the second.
pub data Circle { members: List<Size> }

pub fn Circle.links(self) -> List<Pair> {
  List.filled_by(@members.size, at => {
    Pair { first: @members[at], second: @members[(at + 1) % @members.size] }
  })
}

fn matters_more(comparisons: Comparisons, first: Size, second: Size) -> Bool {
  comparisons.get(first, second) is some(ratio) and ratio.log > 0.0
}

fn matters_at_least_as_much(comparisons: Comparisons, first: Size, second: Size) -> Bool {
  comparisons.get(first, second) is some(ratio) and ratio.log >= 0.0
}

// There can be exponentially many circles. So this lists just enough short ones to include every
// preference that's on a circle, with the shortest first.
pub fn find(comparisons: Comparisons) -> List<Circle> {
  everyone = List<Int>.filled_by(comparisons.criterion_count(), at => at)
  preferences = Graph.of_lists(everyone.map(first => {
    everyone.filter(second => matters_at_least_as_much(comparisons, first, second))
  }))

  components = preferences.strongly_connected_components()

  var circles = List<Circle>(), covered = Set<Pair>()
  for first in everyone {
    for second in everyone {
      if not matters_more(comparisons, first, second) or covered.has(Pair { first, second }) {
        continue
      }

      if components.root_of(first) != components.root_of(second) { continue }

      way_back = preferences.shortest_path(second, at => at == first)
        else panic("there's a path between any two members of a component")
      var circle = Circle { members: [first] }
      for at in way_back[..way_back.size - 1] { circle.members.push(at) }
      covered.extend(circle.links())
      circles.push(circle)
    }
  }

  circles.sorted_by(circle => circle.members.size)
}
