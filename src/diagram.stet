// A graph that holds all of a puzzle's layouts at once.
//
// It has a layer for each stop of the route, and in that a node for each frontier that can occur
// before the stop. A link leads to the next layer for each legal choice of square. The legal
// layouts are the paths through all the layers that stay within the limits on clue squares and
// singles. Those two totals aren't part of a node, since that would multiply the number of nodes.
import ./frontier { Frontier }
import ./grid { Position, Square }
import ./puzzle { Limits, Puzzle }
import ./route { Stop }
import ./spans { Span }

// `singles` is how many singles the link's square reveals.
pub data Link { target: u32, singles: u8 }

// What the paths to a node have used so far.
pub data Reach { clues: Span, fewest_singles: u32 }

// A node's links are adjacent, with one for each of the stop's choices.
pub type Layer { pub readonly stop: Stop, pub readonly nodes: List<Reach>, links: List<Link?> = [] }

pub fn Layer.link(self, node: Int, choice: Int) -> Link? {
  @links[node * @stop.choices.size + choice]
}

// The route's last row is all picture, so every path that gets through it ends at one node.
pub type Diagram {
  pub readonly limits: Limits,
  pub readonly layers: List<Layer>,
  pub readonly end: Reach?,
}

pub fn Diagram.new(puzzle: Puzzle) -> Diagram {
  stops = route.plan(puzzle)
  var nodes = Map.of_pairs([(Frontier(stops), Reach { clues: Span.of(0, 1), fewest_singles: 0 })])
  var layers = List<Layer>()
  for stop in stops {
    var layer = Layer { stop, nodes: nodes.values() }
    nodes = layer.add_links(nodes, puzzle.limits)
    layers.push(layer)
  }

  Diagram { limits: puzzle.limits, layers, end: nodes.values().first() }
}

// Returns the position of the stop that no path gets past, if there is one.
pub fn Diagram.stuck_at(self) -> Position? {
  if @end is not none { return none }
  @layers.last_where(layer => not layer.nodes.is_empty())?.stop.position
}

pub fn clues_in(square: Square) -> Int { Int(square is :clue) }

// Links each of the layer's nodes to the frontiers that can follow it, and returns those.
fn Layer.add_links(edit self, nodes: Map<Frontier, Reach>, limits: Limits) -> Map<Frontier, Reach> {
  var next_nodes = Map<Frontier, Reach>()
  for before, reach in nodes {
    for square in @stop.choices {
      var link: Link? = none
      if before.after(square, @stop, limits) is some((after, singles)) {
        onward = reach.after(square, singles)
        if limits.allows_singles(onward.fewest_singles)
            and not limits.clues.is_exceeded_by(onward.clues.start) {
          target = next_nodes.position_or_insert(after, onward)
          next_nodes.value_at(target).include(onward)
          link = Link { target: u32(target), singles }
        }
      }

      @links.push(link)
    }
  }

  next_nodes
}

fn Reach.after(self, square: Square, singles: u8) -> Reach {
  Reach { clues: @clues.shifted(clues_in(square)), fewest_singles: @fewest_singles + singles }
}

fn Reach.include(edit self, other: Reach) {
  @clues = @clues.joined(other.clues)
  @fewest_singles = min(@fewest_singles, other.fewest_singles)
}
