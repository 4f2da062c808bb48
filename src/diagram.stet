// A graph that holds all of a puzzle's layouts at once.
//
// It has a layer for each leg of the route, and in that a node for each frontier that can occur
// before the leg. A link leads to the next layer for each legal choice of square. The legal
// layouts are the paths through all the layers that stay within the limits on clue squares and
// singles. Those two totals aren't part of a node, since that would multiply the number of nodes.
import ./frontier { Frontier }
import ./grid { Grid, Position, Square }
import ./proofs/paths { Course }
import ./puzzle { Limits, Mark, Puzzle }
import ./route { Stop }
import ./spans { Span }

part proofs/diagram

// `singles` is how many singles the link's leg reveals.
pub data Link { target: u32, singles: u8 }

// What the paths to a node have used so far.
pub data Reach { clues: Span, fewest_singles: u32 }

// `stop` is the leg's first, and `fixed_clues` counts the clue squares at its others. A node's
// links are adjacent, with one for each of the stop's choices.
pub type Layer {
  pub readonly stop: Stop,
  pub readonly fixed_clues: u32,
  pub readonly nodes: List<Reach>,
  links: List<Link?> = [],
}

fn Layer.new(leg: [Stop], nodes: Map<Frontier, Reach>) -> Layer {
  fixed_clues = u32(leg[1..].count(stop => stop.choices is [:clue]))
  Layer { stop: leg[0], fixed_clues, nodes: nodes.values() }
}

// Returns how many clue squares the leg has, if it begins with this square.
pub fn Layer.clues_with(self, square: Square) -> Int { Int(square is :clue) + @fixed_clues }

pub fn Layer.link(self, node: Int, choice: Int) -> Link? {
  @links[node * @stop.choices.size + choice]
}

// The route's last row is all picture, so every path that gets through it ends at one node.
pub type Diagram {
  pub readonly marks: Grid<Mark>,
  pub readonly limits: Limits,
  pub readonly layers: List<Layer>,
  pub readonly end: Reach?,
  pub readonly stuck_at: Position?,  // This is the stop that no path gets past, if there is one.
  pub readonly course: ProofOnly<Course>,
  frontiers: ProofOnly<List<Map<Frontier, Reach>>>,  // These are each layer's nodes, and the end's.
}
  claim @course.is_valid()
    and @limits == @course.puzzle.limits
    and @marks == @course.puzzle.marks
    and @layers.size == @course.leg_count()
  claim are_linked(@layers, @frontiers, @course) and is_only_node(@end, @frontiers[@layers.size])

pub fn Diagram.new(puzzle: Puzzle) -> Diagram {
  claim identical(result.course.puzzle, puzzle)

  stops = route.plan(puzzle)
  starts = route.leg_starts(stops)
  start = Frontier(stops, puzzle.limits)
  spec course = Course { puzzle, stops, leg_starts: starts, start }
  var nodes = Map.of_pairs([(start, Reach { clues: Span.of(0, 1), fewest_singles: 0 })])
  var layers = List<Layer>(), stuck_at: Position? = none
  spec var frontiers: List<Map<Frontier, Reach>> = [nodes]
  for step in 0..starts.size - 1 {
    invariant layers.size == step and are_linked(layers, frontiers, course)
    invariant identical(frontiers[step], nodes)

    leg = stops[starts[step]..starts[step + 1]]
    var layer = Layer(leg, nodes)
    next = layer.add_links(leg, nodes, puzzle.limits)
    if next.is_empty() and not nodes.is_empty() {
      stuck_at = blocking_stop(leg, nodes, puzzle.limits)
    }

    nodes = next
    layers.push(layer)
    spec frontiers = frontiers + [nodes]
  }

  if nodes.size > 1 { panic("the sweep ended at more than one frontier") }
  Diagram {
    marks: puzzle.marks,
    limits: puzzle.limits,
    layers,
    end: nodes.values().first(),
    stuck_at,
    course: proof_only(course),
    frontiers: proof_only(frontiers),
  }
}

// Given a leg that no path gets through, returns its first stop that none gets past. A layer only
// knows whether a whole leg can be passed, so this tries beginnings of the leg. If one is blocked,
// so are all the longer ones, and a binary search will do. It runs once in a sweep at most.
fn blocking_stop(leg: [Stop], nodes: Map<Frontier, Reach>, limits: Limits) -> Position {
  shorter_sizes = List.filled_by(leg.size - 1, index => index + 1)
  passed = shorter_sizes.partition_point(size => can_be_passed(leg[..size], nodes, limits))
  leg[passed].position
}

// Links a layer just to find out, so that the rules and limits are exactly the sweep's.
fn can_be_passed(leg: [Stop], nodes: Map<Frontier, Reach>, limits: Limits) -> Bool {
  var trial = Layer(leg, nodes)
  not trial.add_links(leg, nodes, limits).is_empty()
}

// Links each of the layer's nodes to the frontiers that can follow it, and returns those.
fn Layer.add_links(
  edit self,
  leg: [Stop],
  nodes: Map<Frontier, Reach>,
  limits: Limits,
) -> Map<Frontier, Reach> {
  proved require @links.is_empty()
  claim @stop == old @stop and @fixed_clues == old @fixed_clues and @nodes == old @nodes
  claim @is_linked_before(nodes.size, 0, leg, nodes, result, limits)

  var next_nodes = Map<Frontier, Reach>()
  for node in 0..nodes.size {
    invariant @is_linked_before(node, 0, leg, nodes, next_nodes, limits)

    for choice, square in @stop.choices {
      invariant @is_linked_before(node, choice, leg, nodes, next_nodes, limits)

      before = nodes.key_at(node)
      reach = nodes.value_at(node)
      @links.push(
        link_into(edit next_nodes, before, reach, square, @clues_with(square), leg, limits)
      )
    }
  }

  next_nodes
}

// Adds the frontier that follows this square, unless that breaks a rule or passes a limit.
fn link_into(
  edit next: Map<Frontier, Reach>,
  before: Frontier,
  reach: Reach,
  square: Square,
  clues: Size,
  leg: [Stop],
  limits: Limits,
) -> Link? {
  claim is_right_link(result, before, reach, square, clues, leg, limits, next)
  claim has_only_grown(old next, next)

  (after, singles) = try before.after_leg(square, leg, limits)
  onward = reach.after(clues, singles)
  if not limits.allows_singles(onward.fewest_singles) { return none }
  if limits.clues.is_exceeded_by(onward.clues.start) { return none }

  target = next.position_or_insert(after, onward)
  next.value_at(target).include(onward)
  Link { target: u32(target), singles }
}

fn Reach.after(self, clues: Size, singles: u8) -> Reach {
  Reach { clues: @clues.shifted(clues), fewest_singles: @fewest_singles + singles }
}

fn Reach.include(edit self, other: Reach) {
  @clues = @clues.joined(other.clues)
  @fewest_singles = min(@fewest_singles, other.fewest_singles)
}
