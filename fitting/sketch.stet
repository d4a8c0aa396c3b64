// A rough, sparse factor of a Laplacian, which is about as good however much its weights differ.
//
// Taking a node out of the graph links each two of its neighbors, and that's what fills an exact
// factor. This draws a tree from those links, with weights that are right on average, so the graph
// never gains edges. See Gao, Kyng and Spielman, "Robust and Practical Solution of Laplacian
// Equations by Approximate Elimination".

import math
import random { Rng }

pub data Edge { one: Size, other: Size, weight: F64 }

type Neighbor { node: Size, weight: F64 }

// A node's neighbors when it was taken out, and the total of their weights.
type Column { node: Size, neighbors: List<Neighbor>, total: F64 }

// The last node of each connected part has no column, and is held at 0.
pub type Sketch { columns: List<Column> }

pub fn Sketch.new(node_count: Size, edges: [Edge]) -> Sketch {
  // The seed is fixed, so that the same input always gives the same fit.
  var rng = random.new(1), order = List.filled_by(node_count, node => node)
  rng.shuffle(edit order)

  var remainder = Remainder.new(order), columns = List<Column>()
  for edge in edges { remainder.link(edge.one, edge.other, edge.weight) }

  for node in order {
    neighbors = remainder.take_out(node)
    if neighbors.is_empty() { continue }
    remainder.link_by_tree(neighbors, edit rng)
    columns.push(Column { node, total: math.sum_of(neighbors, n => n.weight), neighbors })
  }

  Sketch { columns }
}

// Returns an x that the matrix takes roughly to `target`.
pub fn Sketch.solve(self, target: [F64]) -> List<F64> {
  var passed_on = copy target, x = List.filled(target.size, 0.0)
  for column in @columns {
    share = passed_on[column.node] / column.total
    for neighbor in column.neighbors { passed_on[neighbor.node] += neighbor.weight * share }
  }

  for column in reverse @columns {
    pull = math.sum_of(column.neighbors, neighbor => neighbor.weight * x[neighbor.node])
    x[column.node] = (passed_on[column.node] + pull) / column.total
  }

  x
}

// The graph that's left. Each edge is kept at the end whose turn to be taken out comes first.
type Remainder { turns: List<Int>, edges_at: List<List<Neighbor>> }

fn Remainder.new(order: [Int]) -> Remainder {
  var turns = List.filled(order.size, 0)
  for turn, node in order { turns[node] = turn }

  Remainder { turns, edges_at: List.filled(order.size, List<Neighbor>()) }
}

fn Remainder.link(edit self, one: Size, other: Size, weight: F64) {
  (earlier, later) = if @turns[one] < @turns[other] { (one, other) } else { (other, one) }
  @edges_at[earlier].push(Neighbor { node: later, weight })
}

// Returns each of the node's neighbors once, heaviest first.
fn Remainder.take_out(edit self, node: Size) -> List<Neighbor> {
  var weights = Map<Size, F64>()
  for edge in replace(edit @edges_at[node], []) {
    weights.get_or_insert(edge.node, 0.0) += edge.weight
  }

  weights.map((other, weight) => Neighbor { node: other, weight }).sorted_by(n => -n.weight)
}

// Links each neighbor to a heavier one, which is drawn in proportion to its weight.
fn Remainder.link_by_tree(edit self, neighbors: [Neighbor], edit rng: Rng) {
  var total = 0.0, sums = List<F64>()
  for neighbor in neighbors {
    total += neighbor.weight
    sums.push(total)
  }

  for at in 1..neighbors.size {
    (lighter, heavier_total) = (neighbors[at], sums[at - 1])
    drawn = rng.float() * heavier_total
    heavier = neighbors[sums.partition_point(sum => sum < drawn)]
    @link(lighter.node, heavier.node, lighter.weight * heavier_total / total)
  }
}
