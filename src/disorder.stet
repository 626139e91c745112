// Chooses among the groups of atoms that a file lists as alternatives.

import ./atoms { Atom }
import ./fraction { Fraction, sum_of }
import ./number { read_number }
import ./problem { Problem }
import ./tokens { given_text }

pub data GroupName { assembly: Text, group: Text }

// Returns none if the atom is in no group.
pub fn group_of(atom: Atom) -> GroupName? {
  group = try given_text(atom.disorder_group)
  if group == "0" { return none }
  GroupName { assembly: given_text(atom.disorder_assembly) else ".", group }
}

// A group that the caller wants kept. A group with no assembly is in the one named `.`. The names
// are in UTF-8, and any other bytes match nothing.
pub data Choice { assembly: [u8], group: [u8] }

fn Choice.names(self, name: GroupName) -> Bool {
  @assembly == name.assembly.bytes and @group == name.group.bytes
}

// `atoms` are in the order that they're listed.
pub data Group { name: GroupName, atoms: List<Atom> } where not atoms.is_empty()

// Returns the groups to keep.
pub fn choose_groups(block_name: Str, atoms: [Atom], choices: [Choice]) -> List<Group>
    fails Problem {
  groups = groups_in(atoms)
  for choice in choices {
    if groups.any(group => choice.names(group.name)) { continue }
    (assembly, group) = (choice.assembly.utf8_lossy(), choice.group.utf8_lossy())
    fail Problem {
      kind: :no_such_group,
      location: none,
      message: "can't keep {assembly}={group}, since data_{block_name} has no such group",
    }
  }

  var kept = List<Group>()
  for _, assembly in groups.group_by(group => group.name.assembly) {
    kept.append(choose_in_assembly(assembly, choices))
  }

  kept
}

// Returns every group, in the order of their first atoms.
fn groups_in(atoms: [Atom]) -> List<Group> {
  var groups = List<Group>()
  for key, members in atoms.group_by(atom => group_of(atom)) {
    if key is some(name) { groups.push(Group { name, atoms: members }) }
  }

  groups
}

fn choose_in_assembly(groups: [Group], choices: [Choice]) -> List<Group> fails Problem {
  require not groups.is_empty()

  named = groups.filter(group => choices.any(choice => choice.names(group.name)))
  if not named.is_empty() { return named }

  shares = groups.map(group => group.share())
  if not are_alternatives(shares) {
    fail Problem.at(
      groups[0].atoms[0].location,
      :ambiguous_disorder,
      "the groups of assembly {groups[0].name.assembly} "
        + "({groups.map(group => group.name.group).join(", ")}) have shares that add up to "
        + "more than 1.05, so they aren't all alternatives: say which to keep",
    )
  }

  [groups[first_largest(shares)]]
}

// Returns the mean of the atoms' occupancies, with a missing one counting as 1.
fn Group.share(self) -> Fraction fails Problem {
  occupancies = @atoms.map(atom => {
    if atom.occupancy is some(value) and value.kind is :given {
      read_number(value).exact
    } else {
      Fraction.whole(1)
    }
  })

  sum_of(occupancies).over(Fraction.whole(@atoms.size)) else panic("a group has atoms")
}

// Alternatives add up to at most 1, and rounded occupancies may make that 1.05.
fn are_alternatives(shares: [Fraction]) -> Bool {
  not sum_of(shares).times(100).exceeds(Fraction.whole(105))
}

fn first_largest(shares: [Fraction]) -> Size {
  require not shares.is_empty()
  claim result < shares.size

  var best = 0
  for index, share in shares {
    if share.exceeds(shares[best]) { best = index }
  }

  best
}
