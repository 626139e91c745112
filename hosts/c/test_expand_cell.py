"""Tests the C caller's options, output and exit codes."""

import random
import unittest

from caller import rows, run, sample


class Caller(unittest.TestCase):
    def test_the_tolerance_can_be_given(self):
        text = sample("quartz").replace("Si1 Si", "_atom_site_occupancy Si1 Si")
        text = text.replace("0.6667", "0.6667 0.5") + "1"
        for arguments, count in [([], 9), (["0"], 12)]:
            status, output, errors = run("/dev/stdin", *arguments, text=text)
            self.assertEqual((status, len(rows(output)), errors), (0, count, ""))

    def test_every_structure_is_written(self):
        quartz, salt = run("samples/quartz.cif")[1], run("samples/salt.cif")[1]
        self.assertEqual(len(rows(salt)), 8)
        both = run("/dev/stdin", text=sample("quartz") + sample("salt"))
        self.assertEqual(both, (0, quartz + "\n" + salt, ""))

    def test_a_short_row_is_reported_at_its_place(self):
        message = "/dev/stdin:28:1: the last row of the table on line 21 has 4 of its 5 values\n"
        text = sample("quartz").replace(" 0.7858(2)", "")
        self.assertEqual(run("/dev/stdin", text=text), (1, "", message))

    def test_nothing_is_written_if_a_later_structure_is_bad(self):
        text = sample("quartz") + sample("salt").replace("Cl- 0.5", "Cl- half")
        message = "/dev/stdin:51:9: expected a number, but found half\n"
        self.assertEqual(run("/dev/stdin", text=text), (1, "", message))

    def test_a_structure_without_fractional_coordinates_is_reported(self):
        text = sample("quartz") + sample("salt").replace("_fract_", "_Cartn_")
        message = "/dev/stdin:37:1: data_salt has no _atom_site_fract_x\n"
        self.assertEqual(run("/dev/stdin", text=text), (1, "", message))

    def test_two_structures_with_one_name_are_refused(self):
        text = sample("quartz") + sample("quartz").replace("data_quartz", "data_QUARTZ")
        message = "/dev/stdin:30:1: data_QUARTZ has the same name as data_quartz, on line 2\n"
        self.assertEqual(run("/dev/stdin", text=text), (1, "", message))

    def test_blocks_without_atoms_may_share_a_name(self):
        salt = run("samples/salt.cif")[1]
        both = run("/dev/stdin", text=sample("salt") + sample("salt").replace("data_salt", "data_salt2"))
        self.assertEqual(both, (0, salt + "\n" + salt.replace("data_salt", "data_salt2"), ""))

    def test_a_file_is_written_just_when_its_structures_have_different_names(self):
        structure = sample("quartz").split("data_quartz")[1]
        for seed in range(60):
            rng = random.Random(seed)
            spellings = ["a", "A", "ab", "aB", "b", "α-Fe", "Α-FE"]
            blocks = [(rng.choice(spellings), rng.choice([structure, "\n_x 1\n"])) for _ in range(4)]
            blocks.insert(rng.randrange(5), (rng.choice(spellings), structure))
            names = [name for name, contents in blocks if contents == structure]
            repeats = [name for at, name in enumerate(names) if name.lower() in map(str.lower, names[:at])]

            status, output, errors = run("/dev/stdin", text="".join(f"data_{n}{c}" for n, c in blocks))
            written = [line[5:] for line in output.splitlines() if line.startswith("data_")]
            self.assertEqual((status, written), (1, []) if repeats else (0, names))
            if repeats:
                self.assertIn(f": data_{repeats[0]} has the same name", errors)

    def test_an_ordered_cell_can_be_asked_for(self):
        def labels(*options, text=sample("disordered")):
            status, output, errors = run(*options, "/dev/stdin", "0.01", text=text)
            self.assertEqual((status, errors), (0, ""))
            return " ".join(label for label, *_ in rows(output))

        kept = "Cl1_1 Cl1_2 Cl1_3 Cl1_4 O1B_1 O1B_2 O1B_3 O1B_4 C1_1 C1_2 N1_1 N1_2 O9_1 O9_2 O9_3 O9_4"
        self.assertEqual(len(labels().split()), 24)
        self.assertEqual(labels("--ordered"), kept)
        for more in [[], ["--keep", "A=1"], ["--ordered"]]:
            self.assertEqual(labels("--keep", "A=1", *more), kept.replace("O1B", "O1A"))

        unnamed = sample("disordered").replace(" A ", " . ").replace(" B ", " . ")
        self.assertEqual(labels("--keep", ".=2", "--keep", ".=-1", text=unnamed), kept)
        odd = sample("disordered").replace(" A 1", " A é=1")
        self.assertEqual(labels("--keep", "A=é=1", text=odd), kept.replace("O1B", "O1A"))

    def test_a_choice_has_to_be_in_every_structure(self):
        text = sample("disordered") + sample("quartz")
        message = "/dev/stdin: can't keep A=1, since data_quartz has no such group\n"
        self.assertEqual(run("--keep", "A=1", "/dev/stdin", text=text), (1, "", message))
        for choice in [b"A=3", b"a=1", b"A=", b"\xff=1"]:
            status, output, errors = run("--keep", choice, "samples/disordered.cif")
            self.assertEqual((status, output), (1, ""))
            self.assertIn(choice.decode(errors="replace"), errors)

    def test_a_malformed_option_exits_with_2(self):
        lines = ["--keep A FILE", "--keep FILE", "--keep", "--keep A=1", "--ordered", "--order FILE"]
        for line in lines + ["--keep=A=1 FILE", "FILE --ordered", "--ordered FILE 0.01 0.01"]:
            arguments = line.replace("FILE", "samples/disordered.cif").split()
            self.assertEqual(run(*arguments)[:2], (2, ""), line)

    def test_the_last_number_of_places_applies_to_every_structure(self):
        quartz, salt = (run("--places", "4", f"samples/{name}.cif")[1] for name in ["quartz", "salt"])
        self.assertIn("\nSi1_2 Si 0.0000 0.4697 0.3334 ", quartz)
        self.assertIn("\nNa1_2 Na+ 0.0000 0.5000 0.5000 1 Na1 1 x,y+1/2,z+1/2 49\n", salt)
        for line in ["--places 4", "--places 04", "--places 6 --places 4", "--places 3 --places 15 --places 4"]:
            both = run(*line.split(), "/dev/stdin", "0.01", text=sample("quartz") + sample("salt"))
            self.assertEqual(both, (0, quartz + "\n" + salt, ""), line)

    def test_places_go_with_the_other_options_in_any_order(self):
        for lines, count, row in [
            (["--places 4"], 24, "O1B_1 0.3800 0.1900 0.3000 0.62(1) A 2 O1B 3 x,y,z 1"),
            (["--places 4 --ordered", "--ordered --places 4"], 16, "O1B_1 0.3800 0.1900 0.3000 1 A 2 O1B 3 x,y,z 1"),
            (["--places 4 --keep A=1", "--keep A=1 --places 4"], 16, "O1A_1 0.4000 0.1500 0.3300 1 A 1 O1A 2 x,y,z 1"),
        ]:
            for line in lines:
                status, output, errors = run(*line.split(), "samples/disordered.cif")
                self.assertEqual((status, len(rows(output)), errors), (0, count, ""), line)
                self.assertIn(row.split(), rows(output), line)

    def test_a_malformed_number_of_places_exits_with_2(self):
        path = "samples/quartz.cif"
        numbers = ["2", "16", "-4", "4.0", "four", "", "0", "+4", " 4", "4 ", "0x4", str(2**32 + 4), str(2**64 + 4)]
        others = [["--places"], ["--places", path], ["--places", "4"], ["--places=4", path], [path, "--places", "4"]]
        others += [["--places", "2", "--places", "4", path], ["--places", "2", "absent.cif"]]
        for arguments in [["--places", number, path] for number in numbers] + others:
            status, output, errors = run(*arguments)
            self.assertEqual((status, output), (2, ""), arguments)
            self.assertRegex(errors, r"^usage: .* \[--places N\] FILE")

    def test_a_crowded_atom_is_still_refused_with_places(self):
        status, output, errors = run("--places", "3", "samples/quartz.cif", "0")
        self.assertEqual((status, output, errors), (1, "", run("samples/quartz.cif", "0")[2]))

    def test_nothing_is_written_if_a_later_structure_has_too_few_places(self):
        near_mirror = (
            "data_t _cell_length_a 30 _cell_length_b 10 _cell_length_c 10\n"
            "loop_ _space_group_symop_operation_xyz x,y,z -x,y,z\n"
            "loop_ _atom_site_label _atom_site_fract_x _atom_site_fract_y _atom_site_fract_z _atom_site_occupancy\n"
            "O1 0.0004 0.2 0.3 0.5\n"
        )
        text = sample("quartz") + near_mirror + sample("salt")
        message = "/dev/stdin:32:1: 3 places would write two sites of O1 only 0 Å apart, so try more places\n"
        self.assertEqual(run("--places", "3", "/dev/stdin", text=text), (1, "", message))
        self.assertEqual(run("--places", "4", "/dev/stdin", text=text)[0], 0)

    def test_other_failures(self):
        self.assertEqual(run("/dev/stdin"), (1, "", "/dev/stdin: no data block lists atoms\n"))
        self.assertEqual(run("absent.cif"), (1, "", "absent.cif: No such file or directory\n"))
        self.assertEqual(run("samples"), (1, "", "samples: Is a directory\n"))
        self.assertEqual(run()[0], 2)
        self.assertEqual(run("samples/salt.cif", "0.1x")[0], 2)

    def test_a_failed_write_is_reported(self):
        with open("/dev/full", "w") as full:
            status, _, errors = run("samples/salt.cif", stdout=full)
        self.assertEqual((status, errors), (1, "standard output: No space left on device\n"))
