// Finds a route from each node of a graph to a goal. The nodes are numbered by their positions, and
// their links may form loops.

pub data Node { is_goal: Bool, links: List<Size> }

pub type Routes {
  pub readonly nodes: List<Node>,
  // The number of links from each node to the nearest goal, or none if it can't reach one.
  distances: List<Size?>,
}

// Searches backward from the goals, breadth first, so that a loop can never vouch for itself.
pub fn Routes.new(take nodes: List<Node>) -> Routes {
  require nodes.all(node => node.links.all(link => link < nodes.size))

  incoming = incoming_links(nodes)
  var distances: List<Size?> = nodes.map(node => if node.is_goal { 0 } else { none })
  var queue = Deque<Size>()
  for at, node in nodes {
    if node.is_goal { queue.push_back(at) }
  }

  while queue.pop_front() is some(reached) {
    distance = distances[reached] else panic("a node gets its distance before it's queued")
    for from in incoming[reached] {
      if distances[from] is none {
        distances[from] = distance + 1
        queue.push_back(from)
      }
    }
  }

  Routes { nodes, distances }
}

// For each node, the nodes that link to it.
fn incoming_links(nodes: [Node]) -> List<List<Size>> {
  var incoming = List.filled(nodes.size, List<Size>())
  for from, node in nodes {
    for link in node.links { incoming[link].push(from) }
  }

  incoming
}

pub fn Routes.reaches_goal(self, start: Size) -> Bool { @distances[start] is not none }

// A shortest route from `start` to a goal, including both. A tie goes to the earlier link.
pub fn Routes.route(self, start: Size) -> List<Size>? {
  var distance = try @distances[start]
  var route: List<Size> = [start], at = start
  while distance > 0 {
    distance -= 1
    at = @nodes[at].links.first_where(link => @distances[link] == distance)
      else panic("a node got its distance from one of its links")
    route.push(at)
  }

  route
}
