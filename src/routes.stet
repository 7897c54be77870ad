// Finds a route from each node of a graph to a goal. The nodes are numbered by their positions, and
// their links may form loops.

pub data Node { is_goal: Bool, links: List<Size> }

pub type Routes {
  pub readonly nodes: List<Node>,
  // The number of links from each node to the nearest goal, or none if it can't reach one.
  distances: List<Size?>,
  // Each node's first link that's one step nearer. Many routes may pass a node that has many links.
  next_steps: List<Size?>,
}
  claim @distances.size == @nodes.size and @next_steps.size == @nodes.size
  claim every at in 0..@nodes.size {
    if @next_steps[at] is some(next) {
      @nodes[at].links.has(next)
        and @distances[at] is some(distance)
        and @distances.get(next) is some(some(nearer))
        and nearer == distance - 1
    }
  }
  claim every node in @nodes {
    every link in node.links { link < @nodes.size }
  }
  claim every at in 0..@nodes.size {
    if @distances[at] is some(distance) {
      is_earned(@nodes[at], distance, @distances)
    } else {
      not @nodes[at].is_goal
        and every link in @nodes[at].links { link < @nodes.size and @distances[link] is none }
    }
  }

// A node only has a distance if it's a goal, or links to a node that's one step nearer.
spec fn is_earned(node: Node, distance: Int, distances: [Size?]) -> Bool {
  if distance == 0 { return node.is_goal }
  any link in node.links {
    distances.get(link) is some(some(nearer)) and nearer == distance - 1
  }
}

// Whether `walk` begins at `start`, and follows only the nodes' links.
pub spec fn is_walk(nodes: [Node], start: Int, walk: [Size]) -> Bool {
  walk.size > 0
    and walk[0] == start
    and (every at in walk { at < nodes.size })
    and every step in 1..walk.size { nodes[walk[step - 1]].links.has(walk[step]) }
}

pub spec fn is_route(nodes: [Node], start: Int, route: [Size]) -> Bool {
  is_walk(nodes, start, route) and nodes[route[route.size - 1]].is_goal
}

// Searches backward from the goals, breadth first, so that a loop can never vouch for itself.
pub fn Routes.new(take nodes: List<Node>) -> Routes {
  require nodes.all(node => node.links.all(link => link < nodes.size))
  claim result.nodes == old nodes

  incoming = incoming_links(nodes)
  var distances: List<Size?> = nodes.map(node => if node.is_goal { 0 } else { none })
  var queue = List<Size>()
  for at, node in nodes {
    invariant every done in 0..at {
      if nodes[done].is_goal { queue.has(done) }
    }

    if node.is_goal { queue.push(at) }
  }

  var head = 0
  while head < queue.size {
    reached = queue[head]
    distance = distances[reached] else panic("a node gets its distance before it's queued")
    for position, from in incoming[reached] {
      invariant distances[reached] == distance

      // Every distance is earned, and every node that has one gets its turn in the queue.
      invariant every at in 0..nodes.size {
        if distances[at] is some(known) {
          is_earned(nodes[at], known, distances) and queue.has(at)
        } else {
          not nodes[at].is_goal
        }
      }

      invariant every done in 0..head {
        queue[done] < nodes.size
          and every other in incoming[queue[done]] { distances[other] is not none }
      }

      invariant every other in incoming[reached][..position] { distances[other] is not none }

      if distances[from] is none {
        distances[from] = distance + 1
        queue.push(from)
      }
    }

    head += 1
  }

  next_steps = List.filled_by(nodes.size, at => next_step(nodes[at], distances[at], distances))
  Routes { nodes, distances, next_steps }
}

fn next_step(node: Node, distance: Size?, distances: [Size?]) -> Size? {
  known = try distance
  node.links.first_where(link => distances[link] is some(nearer) and nearer == known - 1)
}

// For each node, the nodes that link to it.
fn incoming_links(nodes: [Node]) -> List<List<Size>> {
  claim result.size == nodes.size
  claim every to in 0..nodes.size {
    every from in result[to] { from < nodes.size and nodes[from].links.has(to) }
  }

  claim every from in 0..nodes.size {
    every to in nodes[from].links { to < nodes.size and result[to].has(from) }
  }

  var incoming = List.filled(nodes.size, List<Size>())
  for from, node in nodes {
    for link in node.links { incoming[link].push(from) }
  }

  incoming
}

pub fn Routes.reaches_goal(self, start: Size) -> Bool { @distances[start] is not none }

// A shortest route from `start` to a goal, including both. A tie goes to the earlier link.
pub fn Routes.route(self, start: Size) -> List<Size>? {
  claim if result is some(found) { is_route(@nodes, start, found) }
  claim (result is not none) == @reaches_goal(start)

  var distance = try @distances[start]
  var route: List<Size> = [start], at = start
  while distance > 0 {
    invariant is_walk(@nodes, start, route) and route.last() == at and @distances[at] == distance

    distance -= 1
    at = @next_steps[at] else panic("a node got its distance from one of its links")
    route.push(at)
  }

  route
}

// No route is missed, however long it is and whatever loops it passes.
pub proof fn no_route_is_missed(routes: Routes, start: Size, route: [Size]) {
  require is_route(routes.nodes, start, route)
  decreases route.size
  claim routes.reaches_goal(start)

  if route.size > 1 { no_route_is_missed(routes, route[1], route[1..]) }
}
