// Chooses among the groups of atoms that a file lists as alternatives.

import ./atoms { Atom }
import ./fraction { Fraction, Ratio, plain_sum, sum_of }
import ./number { read_number }
import ./problem { Problem }
import ./tokens { given_text }

pub data GroupName { assembly: Text, group: Text }

pub fn has_group(atom: Atom) -> Bool {
  atom.disorder_group is some(group) and group.kind is :given and group.text != "0"
}

// Returns none if the atom is in no group.
pub fn group_of(atom: Atom) -> GroupName? {
  if not has_group(atom) { return none }
  group = try atom.disorder_group
  GroupName { assembly: given_text(atom.disorder_assembly) else ".", group: group.text }
}

// A group that the caller wants kept. A group with no assembly is in the one named `.`. The names
// are in UTF-8, and any other bytes match nothing.
pub data Choice { assembly: [u8], group: [u8] }

fn Choice.names(self, name: GroupName) -> Bool {
  @assembly == name.assembly.bytes and @group == name.group.bytes
}

// `atoms` are in the order that they're listed.
pub data Group { name: GroupName, atoms: List<Atom> } where not atoms.is_empty()

fn Group.is_named(self, choices: [Choice]) -> Bool { choices.any(choice => choice.names(@name)) }

spec fn Group.is_from(self, atoms: [Atom]) -> Bool {
  opaque

  identical(@atoms, atoms.filter(atom => group_of(atom) == some(@name)))
}

spec fn are_rivals_named(groups: [Group], choices: [Choice]) -> Bool {
  every one in groups {
    every other in groups {
      one.name.assembly != other.name.assembly or one.name == other.name or one.is_named(choices)
    }
  }
}

// Returns the groups to keep.
pub fn choose_groups(block_name: Str, atoms: [Atom], choices: [Choice]) -> List<Group>
    fails Problem {
  // **One group of each assembly.** Every assembly keeps a group, and any two were both named.
  claim if succeeds {
    every atom in atoms {
      if group_of(atom) is some(name) {
        any kept in result { kept.name.assembly == name.assembly }
      }
    }
  }

  claim if succeeds { are_rivals_named(result, choices) }

  // Each choice is kept, and a kept group has all its atoms.
  claim if succeeds {
    every choice in choices {
      any kept in result { choice.names(kept.name) }
    }
  }

  claim if succeeds {
    every kept in result { kept.is_from(atoms) }
  }

  // **No molecule is guessed away.** Where a group that begins with `-` has no assembly, only the
  // caller can leave out a group that has none.
  spec is_unsettled = not choices.any(choice => choice.assembly == ".".bytes)
    and any atom in atoms {
      group_of(atom) is some(name) and name.assembly == "." and name.group.starts_with("-")
    }

  claim if succeeds and is_unsettled {
    every atom in atoms {
      if group_of(atom) is some(name) and name.assembly == "." {
        any kept in result { kept.name == name }
      }
    }
  }

  groups = groups_in(atoms)
  for choice in choices {
    if groups.any(group => choice.names(group.name)) { continue }
    (assembly, group) = (choice.assembly.utf8_lossy(), choice.group.utf8_lossy())
    fail Problem {
      kind: :no_such_group,
      location: none,
      message: "can't keep {assembly}={group}, since data_{block_name} has no such group",
    }
  }

  assemblies = groups.group_by(group => group.name.assembly)
  var kept = List<Group>()
  for assembly, members in assemblies {
    invariant every group in kept { group.is_from(atoms) and not _rest.has(group.name.assembly) }
    invariant are_rivals_named(kept, choices)
    invariant every group in groups {
      _rest.has(group.name.assembly)
        or any other in kept { other.name.assembly == group.name.assembly }
    }

    invariant every group in groups {
      _rest.has(group.name.assembly)
        or not (group.is_named(choices) or (is_unsettled and group.name.assembly == "."))
        or any other in kept { other.name == group.name }
    }

    prove identical(members, groups.filter(group => group.name.assembly == assembly))
    prove every group in members { group.is_from(atoms) }
    chosen = choose_in_assembly(members, choices)
    kept.append(chosen)
  }

  kept
}

// Returns every group, in the order of their first atoms.
fn groups_in(atoms: [Atom]) -> List<Group> {
  claim every atom in atoms {
    if group_of(atom) is some(name) {
      any group in result { group.name == name }
    }
  }

  claim every group in result { group.is_from(atoms) }

  var groups = List<Group>()
  for key, members in atoms.group_by(atom => group_of(atom)) {
    invariant every group in groups { group.is_from(atoms) }

    prove identical(members, atoms.filter(atom => group_of(atom) == key))
    if key is some(name) { groups.push(Group { name, atoms: members }) }
  }

  groups
}

fn choose_in_assembly(groups: [Group], choices: [Choice]) -> List<Group> fails Problem {
  require not groups.is_empty()
  claim if succeeds {
    every kept in result {
      any group in groups { identical(group, kept) }
    }
  }

  claim if groups.any(group => group.is_named(choices)) {
    succeeds and identical(result, groups.filter(group => group.is_named(choices)))
  } else if shares_of(groups) returns shares {
    succeeds == (are_alternatives(shares) and not may_be_unrelated(groups))
      and if succeeds {
        result.size == 1 and identical(result[0], groups[first_largest(shares)])
      }
  } else {
    fails
  }

  named = groups.filter(group => group.is_named(choices))
  if not named.is_empty() { return named }

  shares = shares_of(groups)
  if not are_alternatives(shares) {
    fail ambiguity(
      groups,
      "have shares that add up to more than 1.05, so they aren't all alternatives",
    )
  }

  if may_be_unrelated(groups) {
    fail ambiguity(
      groups,
      "may be unrelated, since they have no named assembly and one begins with -",
    )
  }

  [groups[first_largest(shares)]]
}

// A group that begins with `-` is an alternative to its own copies, so it needs no other group.
// With no assembly, nothing says whether it has one.
fn may_be_unrelated(groups: [Group]) -> Bool {
  groups.size > 1
    and groups.any(group => group.name.assembly == "." and group.name.group.starts_with("-"))
}

fn ambiguity(groups: [Group], reason: Str) -> Problem {
  require not groups.is_empty()

  names = groups.map(group => group.name.group).join(", ")
  Problem.at(
    groups[0].atoms[0].location,
    :ambiguous_disorder,
    "the groups of assembly {groups[0].name.assembly} ({names}) {reason}: say which to keep",
  )
}

fn shares_of(groups: [Group]) -> List<Fraction> fails Problem { groups.map(group => group.share()) }

// Returns the mean of the atoms' occupancies, with a missing one counting as 1.
fn Group.share(self) -> Fraction fails Problem {
  claim if succeeds {
    result.ratio().times(@atoms.size).equals(plain_sum(@atoms.map(atom => occupancy_of(atom))))
  }

  total = sum_of(@atoms.map(atom => occupancy_of(atom)))
  total.over(Fraction.whole(@atoms.size)) else panic("a group has atoms")
}

fn occupancy_of(atom: Atom) -> Fraction fails Problem {
  if atom.occupancy is some(value) and value.kind is :given {
    read_number(value).exact
  } else {
    Fraction.whole(1)
  }
}

// Alternatives add up to at most 1, and rounded occupancies may make that 1.05.
fn are_alternatives(shares: [Fraction]) -> Bool {
  claim result == (100 * plain_sum(shares).top <= 105 * plain_sum(shares).bottom)

  total = sum_of(shares)
  proof equals_have_one_limit(total.ratio(), plain_sum(shares))
  not total.times(100).exceeds(Fraction.whole(105))
}

proof fn equals_have_one_limit(one: Ratio, other: Ratio) {
  require one.equals(other), one.bottom > 0, other.bottom > 0
  claim (100 * one.top <= 105 * one.bottom) == (100 * other.top <= 105 * other.bottom)
}

fn first_largest(shares: [Fraction]) -> Size {
  require not shares.is_empty()
  claim result < shares.size
  claim every share in shares { not share.is_above(shares[result]) }
  claim every share in shares[..result] { shares[result].is_above(share) }

  var best = 0
  for index, share in shares {
    if share.exceeds(shares[best]) { best = index }
  }

  best
}
