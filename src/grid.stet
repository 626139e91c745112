// Sorts positions into boxes, so that a near one can be found without trying them all.

import ./axes { map_axes }
import ./lattice { Lattice, Reach }
import ./position { Coordinate, Position, gap, short_way, steps_per_edge }

// A box is `widths` steps wide, so whatever is within `angstroms` of a position is in its box or in
// one beside it.
pub type Grid {
  pub readonly lattice: Lattice,
  pub readonly angstroms: F64,
  widths: [Reach; 3],
  boxes: Map<[Int; 3], List<Position>> = Map(),
}
  claim @widths == @lattice.reach(@angstroms)
  claim every box, positions in @boxes {
    every position in positions { box_of(position, @widths) == box }
  }

fn box_of(position: Position, widths: [Reach; 3]) -> [Int; 3] {
  [slot(position[0], widths[0]), slot(position[1], widths[1]), slot(position[2], widths[2])]
}

pub spec fn Grid.holds(self, position: Position) -> Bool {
  opaque

  @boxes.get(box_of(position, @widths)) is some(others) and others.has(position)
}

// Says whether a copy of `other` is within `angstroms` of `one`. The first test follows from the
// second, but that's only tested.
pub spec fn are_near(lattice: Lattice, angstroms: F64, one: Position, other: Position) -> Bool {
  opaque

  (every axis in 0..3 {
    short_way(one[axis], other[axis]).abs() <= lattice.reach(angstroms)[axis]
  }) and lattice.has_copy_within(angstroms, one, other)
}

pub fn Grid.new(lattice: Lattice, angstroms: F64) -> Grid {
  claim every position: Position { not result.holds(position) }

  Grid { lattice, angstroms, widths: lattice.reach(angstroms) }
}

pub fn Grid.add(edit self, position: Position) {
  claim every other: Position {
    @holds(other) == (other == position or (old self).holds(other))
  }

  @boxes.get_or_insert(box_of(position, @widths), []).push(position)
}

pub fn Grid.add_all(edit self, positions: [Position]) {
  claim every other: Position {
    @holds(other) == (positions.has(other) or (old self).holds(other))
  }

  for position in positions { @add(position) }
}

// Returns true if a position that was added, or its copy in any cell, is within the grid's
// distance.
pub fn Grid.has_near(self, position: Position) -> Bool {
  claim result == any other: Position {
    @holds(other) and are_near(@lattice, @angstroms, other, position)
  }

  [xs, ys, zs] = map_axes([0, 1, 2], axis => slots_around(position[axis], @widths[axis]))
  xs.any(x => ys.any(y => zs.any(z => @box_has_near([x, y, z], position))))
}

fn Grid.box_has_near(self, box: [Int; 3], position: Position) -> Bool {
  claim result == any other: Position {
    @holds(other)
      and box_of(other, @widths) == box
      and are_near(@lattice, @angstroms, other, position)
  }

  @boxes.get(box) is some(others) and others.any(other => @is_near(other, position))
}

pub fn Grid.is_near(self, one: Position, other: Position) -> Bool {
  claim result == are_near(@lattice, @angstroms, one, other)

  // Most pairs end at the first test, which is much faster.
  [0, 1, 2].all(axis => gap(one[axis], other[axis]).abs() <= @widths[axis])
    and @lattice.has_copy_within(@angstroms, one, other)
}

// Returns a box's place along one axis. What's left after the last whole box is part of the first.
fn slot(coordinate: Coordinate, width: Reach) -> Int {
  if coordinate / width < steps_per_edge / width { coordinate / width } else { 0 }
}

// Returns a coordinate's slot and those beside it, which may be across the cell's edge.
fn slots_around(coordinate: Coordinate, width: Reach) -> List<Int> {
  claim every other: Coordinate {
    if short_way(other, coordinate).abs() <= width { result.has(slot(other, width)) }
  }

  (own, last) = (slot(coordinate, width), steps_per_edge / width - 1)
  var slots: List<Int> = [own]
  slots.push_unique(if own == 0 { last } else { own - 1 })
  slots.push_unique(if own == last { 0 } else { own + 1 })
  slots
}
