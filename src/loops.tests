const far = 99

// The fewest links from each node to each, by Floyd and Warshall's method. A node is only near
// itself if it's on a loop.
fn distances(nodes: [Node]) -> [[Int; 4]; 4] {
  var found = [[far; 4]; 4]
  for from, node in nodes {
    for to in node.links { found[from][to] = 1 }
  }

  for via in 0..4 {
    for from in 0..4 {
      for to in 0..4 {
        found[from][to] = min(found[from][to], found[from][via] + found[via][to])
      }
    }
  }

  found
}

fn expect_nearest_loops(nodes: [Node]) {
  loops = Loops(nodes)
  var prepared = copy loops
  prepared.prepare_for([3, 2, 1, 0])
  between = distances(nodes)
  on_loops = [0, 1, 2, 3].filter(at => between[at][at] < far)
  for start in 0..4 {
    nearest = on_loops.map(at => if at == start { 0 } else { between[start][at] }).min() else far
    expect prepared.way_from(start) == loops.way_from(start)
    way = loops.way_from(start) else {
      expect nearest == far
      continue
    }

    entrance = way[nearest]
    expect way[0] == start and way.last() == entrance
    expect way.size == nearest + between[entrance][entrance] + 1
    for step in 1..way.size { expect nodes[way[step - 1]].links.has(way[step]) }
  }
}

test "every graph of four nodes gives the nearest loop, and the shortest way around it" {
  targets: List<Size> = [0, 1, 2, 3]
  for bits in 0..1 << 16 {
    expect_nearest_loops([0, 4, 8, 12].map(shift => Node {
      is_goal: false,
      links: targets.filter(to => (bits >> (shift + to)) & 1 == 1),
    }))
  }
}
