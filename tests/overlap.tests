// In an ordered cell, no site from a group is less than 0.5 Å from another that's over half full.

import ./helpers { choice, complete, disorder_file, labels, ordered, refusal }

const shared_site = "Mg1 0.1 0.1 0.1 0.4 A 1\nFe1 0.1 0.1 0.1 0.3 A 1"

test "two atoms that share a site in one group aren't both made full" {
  keep = List.filled(each(0, 1), choice("A", "1"))
  expect refusal(:overlapping_sites, 7, () => ordered(disorder_file(shared_site), keep))
    == "ordering would leave a site of Fe1 only 0 Å from one of Mg1, "
      + "so check their groups and occupancies"

  expect complete(disorder_file(shared_site)).sites().size == 4
  expect labels(ordered(disorder_file(shared_site.replace("0.3 A 1", "0.3 A 2")))) == "Mg1_1 Mg1_2"
  expect ordered(disorder_file(shared_site.replace("A 1", ". ."))).sites().size == 4
}

// The second oxygen has the rest of its row from the caller. Either may be listed first.
fn oxygens(x: Str, ending: Str, is_swapped: Bool) -> Text {
  (one, other) = ("O1 0.99 0.2 0.2 0.9 A 1", "O2 {x} 0.2 0.2 {ending}")
  disorder_file(if is_swapped { "{other}\n{one}" } else { "{one}\n{other}" })
}

test "a site from a group can't be near another across an edge" {
  ending = each("0.1 B 2", "0.51 . .", "? . .", ". A 0", "0.50000000000000000001 . .")
  file = oxygens("0.02", ending, each(false, true))
  message = refusal(:overlapping_sites, 7, () => ordered(file))
  expect message.contains("O1") and message.contains("O2") and message.contains("only 0.3 Å")
}

test "the other site may be exactly 0.5 Å away, or half occupied and in no group" {
  is_swapped = each(false, true)
  expect ordered(oxygens("0.02", "0.5 . .", is_swapped)).sites().size == 4
  expect ordered(oxygens("0.04", "0.1 B 2", is_swapped)).sites().size == 4
  _ = refusal(:overlapping_sites, 7, () => ordered(oxygens("0.03999999999", "0.1 B 2", is_swapped)))
}

test "full sites in no group aren't compared with each other" {
  expect ordered(disorder_file("Mg 0 0 0 1 . .\nFe 0 0 0 1 . .\nO 0.5 0 0 1 A 1")).sites().size == 3
}

test "the other site may be of the same atom, unless that's crowded" {
  expect refusal(:overlapping_sites, 6, () => ordered(disorder_file("O1 0.02 0 0 0.5 A 1")))
    .contains("O1 only 0.4 Å from one of O1")
  expect labels(ordered(disorder_file("O1 0.02 0 0 0.5 A -1"))) == "O1_1"
  _ = refusal(:crowded_atom, 6, () => ordered(disorder_file("O1 0.002 0 0 0.5 A 1")))
  _ = refusal(:crowded_atom, 8, () => ordered(disorder_file("{shared_site}\nO1 0.002 0 0 0.5 A 1")))
}

test "a site from a group can't be near its own copy in another cell" {
  file = disorder_file("C 0.5 0.5 0 1 . .\nO 0 0 0 1 A 1")
  expect refusal(:overlapping_sites, 7, () => ordered(file.replace("_c 10", "_c 0.3")))
    == "O is only 0.3 Å from its copy in another cell, so check the cell's lengths and angles"
  expect ordered(file.replace("_c 10", "_c 0.5")).sites().size == 2
  expect ordered(file.replace("_c 10", "_c 0.3").replace("A 1", ". .")).sites().size == 2
}
