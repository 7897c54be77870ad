// Finds the way from each node of a graph into its nearest loop.
import graph
import ./routes { Node, Routes, is_walk }

pub type Loops {
  links: graph.Graph,           // Only those that are a part of some loop.
  pub readonly routes: Routes,  // Their goals are the nodes that are on loops.
  ranks: ProofOnly<List<u32>>,
  rounds: Map<Size, List<Size>> = Map(),  // What `round_from` gave for some entrances.
}
  claim every entrance, round in @rounds { is_round(@routes.nodes, entrance, round) }
  // A walk that meets no goal only goes down in rank, so it can never come back.
  claim @ranks.size == @routes.nodes.size
  claim every at in 0..@ranks.size {
    @routes.nodes[at].is_goal
      or every link in @routes.nodes[at].links { link < @ranks.size and @ranks[link] < @ranks[at] }
  }

// Whether `way` is a walk from `start` that ends at a node which it has already passed.
spec fn is_way_into_loop(nodes: [Node], start: Int, way: [Size]) -> Bool {
  is_walk(nodes, start, way) and any at in 0..way.size - 1 { way[at] == way[way.size - 1] }
}

spec fn is_round(nodes: [Node], entrance: Size, round: [Size]) -> Bool {
  round.last() == entrance and is_walk(nodes, entrance, [entrance] + round)
}

pub fn Loops.new(nodes: [Node]) -> Loops {
  claim result.routes.nodes.size == nodes.size
  claim every at in 0..nodes.size { result.routes.nodes[at].links == nodes[at].links }

  links = graph.Graph.of(nodes, (edges, node) => edges.add_all(node.links.map(link => Int(link))))

  // A link leads to a lower rank unless it's a part of a loop.
  ranks = links.strongly_connected_components().labels
  routes = Routes(List.filled_by(nodes.size, at => Node {
    is_goal: nodes[at].links.any(link => ranks[link] >= ranks[at]),
    links: nodes[at].links,
  }))

  // A search for a loop then never strays into premises that can't lead back.
  looping = links.filter_edges((from, edge) => ranks[edge.target] == ranks[from])
  Loops { links: looping, routes, ranks: proof_only(ranks) }
}

// Many starts may lead to one loop, which is then searched for just once. Loops can overlap, so
// this stops when those that it keeps take as much room as the nodes.
pub fn Loops.prepare_for(edit self, starts: [Size]) {
  claim identical(@routes, old @routes)

  var kept = 0
  for start in starts {
    if kept >= @routes.nodes.size { return }
    entrance = @routes.route(start)?.last() else continue
    if @rounds.has(entrance) { continue }
    round = @round_from(entrance)
    kept += round.size
    @rounds[entrance] = round
  }
}

// The way to the nearest node that's on a loop, and then around its shortest loop.
pub fn Loops.way_from(self, start: Size) -> List<Size>? {
  claim if result is some(way) { is_way_into_loop(@routes.nodes, start, way) }
  claim every other: List<Size> {
    if is_way_into_loop(@routes.nodes, start, other) { result is not none }
  } by {
    if is_way_into_loop(@routes.nodes, start, other) and not @routes.reaches_goal(start) {
      only_descends(self, start, other)
    }
  }

  way_in = try @routes.route(start)
  entrance = way_in[way_in.size - 1]
  if @rounds.get(entrance) is some(round) { way_in + round } else { way_in + @round_from(entrance) }
}

// The nodes that follow `entrance` on its shortest loop. The library's search isn't proved, so each
// link is checked.
fn Loops.round_from(self, entrance: Size) -> List<Size> {
  require entrance < @routes.nodes.size
  claim is_round(@routes.nodes, entrance, result)

  path = @links.shortest_path(entrance, at => at == entrance) else panic("it's on a loop")
  var round = List<Size>(), at = entrance
  for next in path[1..] {
    invariant is_walk(@routes.nodes, entrance, [entrance] + round)
      and at == (round.last() else entrance)

    at = @routes.nodes[at].links.first_where(link => link == next)
      else panic("a path follows links")
    round.push(at)
  }

  if round.last() != entrance { panic("a path ends at its goal") }
  round
}

proof fn only_descends(loops: Loops, start: Size, walk: [Size]) {
  require is_walk(loops.routes.nodes, start, walk) and not loops.routes.reaches_goal(start)
  decreases walk.size
  claim every at in 0..walk.size - 1 { loops.ranks[walk[walk.size - 1]] < loops.ranks[walk[at]] }

  if walk.size > 1 { only_descends(loops, walk[1], walk[1..]) }
}
