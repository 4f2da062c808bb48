// A graph that holds all of a puzzle's layouts at once.
//
// It has a layer for each stop of the route, and in that a node for each frontier that can occur
// before the stop. A link leads to the next layer for each legal choice of square. The legal
// layouts are the paths through all the layers that stay within the limits on clue squares and
// singles.
//
// Those two totals aren't part of a node, since that would multiply the number of nodes. Each node
// has an outlook instead, which says which totals a path may have there.
import ./frontier { Frontier }
import ./grid { Square }
import ./puzzle { Limits, Puzzle }
import ./route { Stop }
import ./spans { Span, SpanIndex }

// `singles` is how many singles the link's square reveals.
type Link { target: u32, singles: u8 }

// What the paths to a node have used so far.
type Reach { clues: Span, fewest_singles: u32 }

// A node's links are adjacent, with one for each of the stop's choices.
type Layer { stop: Stop, links: List<Link?> = [] }

fn Layer.link(self, node: Int, choice: Int) -> Link? { @links[node * @stop.choices.size + choice] }

// For each node of a layer, and each number of clue squares so far, this has the fewest further
// singles with which a path can finish, or `dead_end`.
type Outlook { index: SpanIndex = SpanIndex(), singles_ahead: List<u32> = [] }

const dead_end = u32.max_value()

// There's an outlook before each layer, and one after the last.
pub type Diagram { pub readonly limits: Limits, layers: List<Layer>, outlooks: List<Outlook> }

// Where a path is after `step` stops, and how many clue squares it has. The default is the start.
pub data Point { step: Int = 0, node: Int = 0, clues: Int = 0 }

// One way to go on from a point. The square reveals `singles` singles, and at least `singles_ahead`
// more will follow.
pub data Move { square: Square, to: Point, singles: Int, singles_ahead: Int }

pub fn Diagram.new(puzzle: Puzzle) -> Diagram {
  limits = puzzle.limits
  stops = route.plan(puzzle)
  var nodes = Map.of_pairs([(Frontier(stops), Reach { clues: Span.of(0, 1), fewest_singles: 0 })])
  var layers = List<Layer>(), reaches = List<List<Reach>>()
  for stop in stops {
    var layer = Layer { stop }
    reaches.push(nodes.values())
    nodes = layer.add_links(nodes, limits)
    layers.push(layer)
  }

  var outlooks = List.filled(layers.size + 1, Outlook {})
  outlooks[layers.size] = last_outlook(nodes.values(), limits)
  while reaches.pop() is some(reached) {
    step = reaches.size
    outlooks[step] = layers[step].outlook(reached, outlooks[step + 1], limits)
  }

  Diagram { limits, layers, outlooks }
}

pub fn Diagram.step_count(self) -> Size { @layers.size }

pub fn Diagram.stop(self, step: Int) -> read Stop { @layers[step].stop }

// Numbers the points at this step, by their node and their clue squares. A move can only lead to
// one of these.
pub fn Diagram.points(self, step: Int) -> read SpanIndex { @outlooks[step].index }

// Returns the move that makes the stop's choice with this index, or none if no path can finish that
// way. The caller knows its singles so far, so it has to apply the limit on those.
pub fn Diagram.move(self, from: Point, choice: Int) -> Move? {
  layer = @layers[from.step]
  link = try layer.link(from.node, choice)
  square = layer.stop.choices[choice]
  to = Point { step: from.step + 1, node: link.target, clues: from.clues + clues_in(square) }
  singles_ahead = try @outlooks[to.step].get(to.node, to.clues)
  Move { square, to, singles: link.singles, singles_ahead }
}

fn clues_in(square: Square) -> Int { Int(square is :clue) }

// Links each of the layer's nodes to the frontiers that can follow it, and returns those.
fn Layer.add_links(edit self, nodes: Map<Frontier, Reach>, limits: Limits) -> Map<Frontier, Reach> {
  var next_nodes = Map<Frontier, Reach>()
  for before, reach in nodes {
    for square in @stop.choices {
      var after = copy before, link: Link? = none
      if after.place(square, @stop, limits) is some(singles) {
        onward = reach.after(square, singles)
        if limits.allows_singles(onward.fewest_singles)
            and not limits.clues.is_exceeded_by(onward.clues.start) {
          target = next_nodes.position_or_insert(after, onward)
          next_nodes.value_at(target).include(onward)
          link = Link { target: u32(target), singles }
        }
      }

      @links.push(link)
    }
  }

  next_nodes
}

fn Reach.after(self, square: Square, singles: u8) -> Reach {
  Reach { clues: @clues.shifted(clues_in(square)), fewest_singles: @fewest_singles + singles }
}

fn Reach.include(edit self, other: Reach) {
  @clues = @clues.joined(other.clues)
  @fewest_singles = min(@fewest_singles, other.fewest_singles)
}

fn last_outlook(reached: [Reach], limits: Limits) -> Outlook {
  var outlook = Outlook {}
  for reach in reached {
    outlook.push(reach.clues, clues => if limits.clues.allows(clues) { 0 } else { dead_end })
  }

  outlook
}

// Works out the outlook before this layer from the one after it.
fn Layer.outlook(self, reached: [Reach], next: Outlook, limits: Limits) -> Outlook {
  var outlook = Outlook {}
  for node, reach in reached {
    outlook.push(reach.clues, clues => {
      var fewest = dead_end
      for choice, square in @stop.choices {
        link = @link(node, choice) else continue
        singles = link.singles + (next.get(link.target, clues + clues_in(square)) else continue)
        if limits.allows_singles(reach.fewest_singles + singles) { fewest = min(fewest, singles) }
      }

      fewest
    })
  }

  outlook
}

// Adds a node. To save memory, it leaves out the dead ends at both ends of the span.
fn Outlook.push(edit self, clues: Span, singles_ahead: fn(Int) -> u32) {
  var kept = Span {}
  for count in clues.start..clues.end {
    singles = singles_ahead(count)
    if singles != dead_end { kept = kept.joined(Span.of(count, count + 1)) }
    if kept.size() > 0 { @singles_ahead.push(singles) }
  }

  @index.push(kept)
  @singles_ahead.truncate(@index.slot_count())
}

fn Outlook.get(self, node: Int, clues: Int) -> u32? {
  if not @index.span(node).has(clues) { return none }
  singles = @singles_ahead[@index.slot(node, clues)]
  if singles == dead_end { none } else { singles }
}
