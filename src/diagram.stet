// A graph that holds all of a puzzle's layouts at once.
//
// It has a layer for each stop of the route, and in that a node for each frontier that can occur
// before the stop. A link leads to the next layer for each legal choice of square. The legal
// layouts are the paths through all the layers that stay within the limits on clue squares and
// singles. Those two totals aren't part of a node, since that would multiply the number of nodes.
import ./frontier { Frontier }
import ./grid { Position, Square }
import ./proofs/paths { Course }
import ./puzzle { Limits, Puzzle }
import ./route { Stop }
import ./spans { Span }

part proofs/diagram

// `singles` is how many singles the link's square reveals.
pub data Link { target: u32, singles: u8 }

// What the paths to a node have used so far.
pub data Reach { clues: Span, fewest_singles: u32 }

// A node's links are adjacent, with one for each of the stop's choices.
pub type Layer { pub readonly stop: Stop, pub readonly nodes: List<Reach>, links: List<Link?> = [] }

pub fn Layer.link(self, node: Int, choice: Int) -> Link? {
  @links[node * @stop.choices.size + choice]
}

// The route's last row is all picture, so every path that gets through it ends at one node.
pub type Diagram {
  pub readonly limits: Limits,
  pub readonly layers: List<Layer>,
  pub readonly end: Reach?,
  pub readonly course: ProofOnly<Course>,
  frontiers: ProofOnly<List<Map<Frontier, Reach>>>,  // These are each layer's nodes, and the end's.
}
  claim @course.is_valid()
    and @limits == @course.puzzle.limits
    and @layers.size == @course.stops.size
  claim are_linked(@layers, @frontiers, @course) and is_only_node(@end, @frontiers[@layers.size])

pub fn Diagram.new(puzzle: Puzzle) -> Diagram {
  claim identical(result.course.puzzle, puzzle)

  stops = route.plan(puzzle)
  start = Frontier(stops, puzzle.limits)
  spec course = Course { puzzle, stops, start }
  var nodes = Map.of_pairs([(start, Reach { clues: Span.of(0, 1), fewest_singles: 0 })])
  var layers = List<Layer>()
  spec var frontiers: List<Map<Frontier, Reach>> = [nodes]
  for step, stop in stops {
    invariant layers.size == step and are_linked(layers, frontiers, course)
    invariant identical(frontiers[step], nodes)

    var layer = Layer { stop, nodes: nodes.values() }
    nodes = layer.add_links(nodes, puzzle.limits)
    layers.push(layer)
    spec frontiers = frontiers + [nodes]
  }

  if nodes.size > 1 { panic("the sweep ended at more than one frontier") }
  Diagram {
    limits: puzzle.limits,
    layers,
    end: nodes.values().first(),
    course: proof_only(course),
    frontiers: proof_only(frontiers),
  }
}

// Returns the position of the stop that no path gets past, if there is one.
pub fn Diagram.stuck_at(self) -> Position? {
  if @end is not none { return none }
  @layers.last_where(layer => not layer.nodes.is_empty())?.stop.position
}

pub fn clues_in(square: Square) -> Int { Int(square is :clue) }

// Links each of the layer's nodes to the frontiers that can follow it, and returns those.
fn Layer.add_links(edit self, nodes: Map<Frontier, Reach>, limits: Limits) -> Map<Frontier, Reach> {
  proved require @links.is_empty()
  claim @stop == old @stop and @nodes == old @nodes
  claim @is_linked_before(nodes.size, 0, nodes, result, limits)

  var next_nodes = Map<Frontier, Reach>()
  for node in 0..nodes.size {
    invariant @is_linked_before(node, 0, nodes, next_nodes, limits)

    for choice, square in @stop.choices {
      invariant @is_linked_before(node, choice, nodes, next_nodes, limits)

      @links.push(
        link_into(edit next_nodes, nodes.key_at(node), nodes.value_at(node), square, @stop, limits)
      )
    }
  }

  next_nodes
}

// Adds the frontier that follows this square, unless that breaks a rule or passes a limit.
fn link_into(
  edit next: Map<Frontier, Reach>,
  before: Frontier,
  reach: Reach,
  square: Square,
  stop: Stop,
  limits: Limits,
) -> Link? {
  claim is_right_link(result, before, reach, square, stop, limits, next)
  claim has_only_grown(old next, next)

  (after, singles) = try before.after(square, stop, limits)
  onward = reach.after(square, singles)
  if not limits.allows_singles(onward.fewest_singles) { return none }
  if limits.clues.is_exceeded_by(onward.clues.start) { return none }

  target = next.position_or_insert(after, onward)
  next.value_at(target).include(onward)
  Link { target: u32(target), singles }
}

fn Reach.after(self, square: Square, singles: u8) -> Reach {
  Reach { clues: @clues.shifted(clues_in(square)), fewest_singles: @fewest_singles + singles }
}

fn Reach.include(edit self, other: Reach) {
  @clues = @clues.joined(other.clues)
  @fewest_singles = min(@fewest_singles, other.fewest_singles)
}
