// Sorts positions into boxes, so that a near one can be found without trying them all.

import ./axes { map_axes }
import ./lattice { Lattice, Reach }
import ./position { Coordinate, Position, steps_per_edge }

// A box is `widths` steps wide, so whatever is within `angstroms` of a position is in its box or in
// one beside it.
pub type Grid {
  lattice: Lattice,
  angstroms: F64,
  widths: [Reach; 3],
  boxes: Map<[Int; 3], List<Position>> = Map(),
}

pub fn Grid.new(lattice: Lattice, angstroms: F64) -> Grid {
  Grid { lattice, angstroms, widths: lattice.reach(angstroms) }
}

pub fn Grid.add(edit self, position: Position) {
  box = map_axes([0, 1, 2], axis => slot(position[axis], @widths[axis]))
  @boxes.get_or_insert(box, []).push(position)
}

// Returns true if a position that was added, or its copy in any cell, is within the grid's
// distance.
pub fn Grid.has_near(self, position: Position) -> Bool {
  [xs, ys, zs] = map_axes([0, 1, 2], axis => slots_around(position[axis], @widths[axis]))
  xs.any(x => ys.any(y => zs.any(z => @box_has_near([x, y, z], position))))
}

fn Grid.box_has_near(self, box: [Int; 3], position: Position) -> Bool {
  @boxes.get(box) is some(others)
    and others.any(other => @lattice.has_copy_within(@angstroms, other, position))
}

// Returns a box's place along one axis. What's left after the last whole box is part of the first.
fn slot(coordinate: Coordinate, width: Reach) -> Int {
  if coordinate / width < steps_per_edge / width { coordinate / width } else { 0 }
}

// Returns a coordinate's slot and those beside it, which may be across the cell's edge.
fn slots_around(coordinate: Coordinate, width: Reach) -> List<Int> {
  (own, last) = (slot(coordinate, width), steps_per_edge / width - 1)
  var slots: List<Int> = [own]
  slots.push_unique(if own == 0 { last } else { own - 1 })
  slots.push_unique(if own == last { 0 } else { own + 1 })
  slots
}
