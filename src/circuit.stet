// A network in which whatever flows into a node also flows out of it. So the flow on one edge can
// only be changed by changing it all the way round a cycle.

pub type Circuit { nodes: List<Node> = [], edges: List<Edge> = [] }

// No cycle with room crosses from one zone to another, so a search stays in its own.
type Node { edges: List<Int> = [], zone: Int = -1, seen_by: Int = -1, next_edge: Int = -1 }

// Edges come in pairs, and flow along one makes room on the other, which undoes it.
type Edge { to: Int, room: Int }

fn opposite(edge: Int) -> Int { edge ^ 1 }

pub fn Circuit.new() -> Circuit { Circuit {} }

pub fn Circuit.add_node(edit self) -> Int {
  @nodes.push(Node {})
  @nodes.size - 1
}

// It starts with no flow, and has room for so much forward and so much back.
pub fn Circuit.add_edge(edit self, from: Int, to: Int, forward: Int, back: Int) -> Int {
  edge = @edges.size
  @edges += [Edge { to, room: forward }, Edge { to: from, room: back }]
  @nodes[from].edges.push(edge)
  @nodes[to].edges.push(opposite(edge))
  edge
}

// Decides for good whether an edge with room for one is used, and returns that. It's as wanted
// unless the earlier decisions rule that out. The flow on undecided edges may change.
pub fn Circuit.decide(edit self, edge: Int, is_wanted: Bool) -> Bool {
  way = if is_wanted { edge } else { opposite(edge) }
  is_already_so = @edges[way].room == 0
  @edges[way].room = 0
  @edges[opposite(way)].room = 0
  if is_already_so or @close_cycle(way) { is_wanted } else { not is_wanted }
}

// Sends one unit from this edge's end round to its start, if it can. It searches back from the
// start.
fn Circuit.close_cycle(edit self, edge: Int) -> Bool {
  (start, end) = (@edges[opposite(edge)].to, @edges[edge].to)
  zone = @nodes[start].zone
  if @nodes[end].zone != zone { return false }

  var reached: List<Int> = [start], searched = 0
  @nodes[start].seen_by = edge
  while @nodes[end].seen_by != edge {
    node = reached.get(searched) else {
      for each in reached { @nodes[each].zone = edge }
      return false
    }

    searched += 1
    for i in 0..@nodes[node].edges.size {
      out = @nodes[node].edges[i]
      edit other = @nodes[@edges[out].to]
      if @edges[opposite(out)].room > 0 and other.zone == zone and other.seen_by != edge {
        other.seen_by = edge
        other.next_edge = opposite(out)
        reached.push(@edges[out].to)
      }
    }
  }

  var at = end
  while at != start {
    next = @nodes[at].next_edge
    @edges[next].room -= 1
    @edges[opposite(next)].room += 1
    at = @edges[next].to
  }

  true
}
