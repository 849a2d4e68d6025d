// Finds the cuts that save far more in a tangle with too many ways to join its groups to try them.
//
// A cut saves half as much again if twice the shared groundwork that it frees covers what its cards
// save alone. So pour twice each piece's cost into the features that need it, each of which can
// drain as much as it saves alone. The pieces that end up with no way to drain are those to free.
// This is a maximum flow, but the one in `graph` has capacities that are too small for money.
import ./board { Board }
import ./costing { Id }

// A piece of groundwork, and the features that need it.
pub data Shared { cost: Int, users: List<Id> }

type Node = source | piece(Int) | feature(Id) | drain

// How much more can flow from each node to each of its neighbors.
type Pipes { room: Map<Node, Map<Node, Int>> = Map() }

// The cuts have no feature in common. One may free only groundwork that costs nothing.
pub fn tangled_cuts(board: Board, pieces: [Shared]) -> List<List<Id>> {
  var pipes = Pipes {}
  for at, piece in pieces {
    pipes.widen(:source, :piece(at), 2 * piece.cost)

    // Only the features themselves may hold back the flow, so these pipes can never fill.
    for id in piece.users { pipes.widen(:piece(at), :feature(id), 2 * piece.cost + 1) }
  }

  for id in Set.of(pieces.flat_map(piece => piece.users)) {
    pipes.widen(:feature(id), :drain, board.saving([id]))
  }

  var ways = pipes.ways_to_drain()
  while ways.has(:source) {
    pipes.fill(ways)
    ways = pipes.ways_to_drain()
  }

  var cuts = List<List<Id>>()
  for at, piece in pieces {
    if not ways.has(:piece(at)) { cuts = with_cut(cuts, piece.users) }
  }

  cuts
}

fn Pipes.widen(edit self, from: Node, to: Node, amount: Int) {
  @room.get_or_insert(from, Map()).get_or_insert(to, 0) += amount
  @room.get_or_insert(to, Map()).get_or_insert(from, 0) += 0
}

// For each node that can still drain, the next node on its shortest way there.
fn Pipes.ways_to_drain(self) -> Map<Node, Node> {
  var ways = Map<Node, Node>(), reached: List<Node> = [:drain], next = 0
  while next < reached.size {
    node = copy reached[next]
    for neighbor, _ in @room.get(node) else Map() {
      if neighbor != :drain and not ways.has(neighbor) and @room[neighbor][node] > 0 {
        ways[neighbor] = node
        reached.push(neighbor)
      }
    }

    next += 1
  }

  ways
}

// Sends all that the way from the source can carry. A later way may send some of it back.
fn Pipes.fill(edit self, ways: Map<Node, Node>) {
  var steps = List<(Node, Node)>(), node = Node.source
  while ways.get(node) is some(next) {
    steps.push((node, next))
    node = next
  }

  amount = steps.map(((from, to)) => @room[from][to]).min() else panic("the source has a way")
  for (from, to) in steps {
    @widen(from, to, -amount)
    @widen(to, from, amount)
  }
}

// Adds a cut, joined with any that it overlaps.
fn with_cut(cuts: [List<Id>], ids: List<Id>) -> List<List<Id>> {
  overlapping = cuts.filter(cut => cut.any(id => ids.has(id)))
  joined = Set.of(ids + overlapping.flat_map(cut => cut)).keys()
  cuts.filter(cut => not overlapping.has(cut)) + [joined]
}
