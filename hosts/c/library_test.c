// Tests the library as a C program sees it. It frees all that it's given, so a leak is a failure.
#include <math.h>
#include <stdio.h>
#include <stdlib.h>
#include <string.h>

#include "cif.h"

#define EXPECT(condition) \
  do { \
    if (!(condition)) { \
      fprintf(stderr, "%s:%d: failed: %s\n", __FILE__, __LINE__, #condition); \
      exit(1); \
    } \
  } while (0)

#define TEXT_IS(text, expected) \
  ((text).size == strlen(expected) && memcmp((text).data, expected, (text).size) == 0)

static cif_DocumentOrProblem read_text(const char *text) {
  return cif_Document_read((cif_Bytes){(const uint8_t *)text, strlen(text)});
}

static cif_Str str(const char *text) { return (cif_Str){text, strlen(text)}; }

static void test_values_and_uncertainties(void) {
  cif_DocumentOrProblem read = read_text("data_a _author Andr\xe9 loop_ _x 0.251(3) ?");
  EXPECT(read.kind == cif_DocumentOrProblem_ok);
  EXPECT(cif_Document_block_count(&read.ok) == 1);

  cif_ValueSliceOrProblem author = cif_Document_values(&read.ok, 0, str("_author"));
  EXPECT(author.kind == cif_ValueSliceOrProblem_ok && TEXT_IS(author.ok.data[0].text, "André"));

  cif_ValueSliceOrProblem x = cif_Document_values(&read.ok, 0, str("_x"));
  EXPECT(x.kind == cif_ValueSliceOrProblem_ok && x.ok.size == 2);
  EXPECT(x.ok.data[1].kind == cif_ValueKind_unknown);

  cif_MeasurementOrNoneOrProblem number = cif_measurement(&x.ok.data[0]);
  EXPECT(number.kind == cif_MeasurementOrNoneOrProblem_ok && number.ok.is_some);
  EXPECT(number.ok.value.value == 0.251 && number.ok.value.uncertainty.value == 0.003);

  cif_StrOrProblem name = cif_Document_block_name(&read.ok, 1);
  EXPECT(name.kind == cif_StrOrProblem_failed && name.failed.kind == cif_ProblemKind_no_such_block);

  cif_drop_Problem(&name.failed);
  cif_drop_Document(&read.ok);
}

static void test_short_row(void) {
  cif_DocumentOrProblem read = read_text("data_a\nloop_ _x _y\n1 2\n  3\n");
  EXPECT(read.kind == cif_DocumentOrProblem_failed);
  EXPECT(read.failed.kind == cif_ProblemKind_short_row && read.failed.location.is_some);
  EXPECT(read.failed.location.value.line == 4 && read.failed.location.value.column == 3);
  cif_drop_Problem(&read.failed);
}

static void test_unit_cell(void) {
  cif_DocumentOrProblem read = read_text(
      "data_a _cell_length_a 4.0(2) _cell_length_b 5 _cell_length_c 6\n"
      "loop_ _symmetry_equiv_pos_as_xyz x,y,z '-x, y+1/2, z'\n"
      "loop_ _atom_site_label _atom_site_fract_x _atom_site_fract_y _atom_site_fract_z\n"
      "O1 0.251(3) 0.75 0\n");
  EXPECT(read.kind == cif_DocumentOrProblem_ok);

  cif_UnitCellOrProblem refused = cif_Document_expand(&read.ok, 0, NAN);
  EXPECT(refused.kind == cif_UnitCellOrProblem_failed);
  EXPECT(refused.failed.kind == cif_ProblemKind_bad_tolerance && !refused.failed.location.is_some);
  cif_drop_Problem(&refused.failed);

  cif_UnitCellOrProblem cell = cif_Document_expand(&read.ok, 0, 0.01);
  EXPECT(cell.kind == cif_UnitCellOrProblem_ok);
  cif_drop_Document(&read.ok);  // The cell outlives it.

  cif_CellParameters parameters = cif_UnitCell_parameters(&cell.ok);
  EXPECT(parameters.lengths.data[0].uncertainty.value == 0.2);
  EXPECT(parameters.lengths.data[2].value == 6 && parameters.angles.data[2].value == 90);

  cif_SiteSlice sites = cif_UnitCell_sites(&cell.ok);
  EXPECT(sites.size == 2);
  const cif_Site *site = &sites.data[1];
  const cif_Measurement *position = site->position.data;
  EXPECT(TEXT_IS(site->label, "O1_2") && !site->type_symbol.is_some && !site->occupancy.is_some);
  EXPECT(position[0].value == 0.749 && position[1].value == 0.25 && position[2].value == 0);
  EXPECT(position[0].uncertainty.value == 0.003 && !position[1].uncertainty.is_some);
  EXPECT(TEXT_IS(site->origin.label, "O1") && site->origin.row == 1);
  EXPECT(TEXT_IS(site->origin.formula, "-x, y+1/2, z") && site->origin.formula_row == 2);

  cif_drop_UnitCell(&cell.ok);
}

static cif_ProblemKind refusal_of(const char *formulas) {
  char text[512];
  snprintf(text, sizeof text,
           "data_a _cell_length_a 4 _cell_length_b 5 _cell_length_c 6\n"
           "loop_ _symmetry_equiv_pos_as_xyz %s\n"
           "loop_ _atom_site_label _atom_site_fract_x _atom_site_fract_y _atom_site_fract_z\n"
           "O1 0.01 0.2 0.3\n",
           formulas);
  cif_DocumentOrProblem read = read_text(text);
  EXPECT(read.kind == cif_DocumentOrProblem_ok);
  cif_UnitCellOrProblem cell = cif_Document_expand(&read.ok, 0, 0.01);
  EXPECT(cell.kind == cif_UnitCellOrProblem_failed && cell.failed.location.is_some);

  cif_ProblemKind kind = cell.failed.kind;
  cif_drop_Problem(&cell.failed);
  cif_drop_Document(&read.ok);
  return kind;
}

static void test_wrong_crystals(void) {
  EXPECT(refusal_of("x,-y,z x,y,-z") == cif_ProblemKind_incomplete_symmetry);
  EXPECT(refusal_of("y,x,z") == cif_ProblemKind_symmetry_misfits_cell);
  EXPECT(refusal_of("-x,y,z") == cif_ProblemKind_crowded_atom);
}

static void test_ordered_cell(void) {
  cif_DocumentOrProblem read = read_text(
      "data_a _cell_length_a 4 _cell_length_b 5 _cell_length_c 6 _space_group_name_H-M_alt P1\n"
      "loop_ _atom_site_label _atom_site_fract_x _atom_site_fract_y _atom_site_fract_z\n"
      "_atom_site_occupancy _atom_site_disorder_assembly _atom_site_disorder_group\n"
      "O1 0.1 0 0 0.7(1) A 1 O2 0.2 0 0 0.4(1) A 2\n");
  EXPECT(read.kind == cif_DocumentOrProblem_ok);

  cif_Choice keep[] = {
      {.assembly = {(const uint8_t *)"A", 1}, .group = {(const uint8_t *)"2", 1}},
      {.assembly = {(const uint8_t *)"A", 1}, .group = {(const uint8_t *)"\xff", 1}},
  };
  cif_UnitCellOrProblem cell = cif_Document_expand_ordered(&read.ok, 0, 0.01, (cif_ChoiceSlice){0});
  EXPECT(cell.kind == cif_UnitCellOrProblem_failed);
  EXPECT(cell.failed.kind == cif_ProblemKind_ambiguous_disorder);
  cif_drop_Problem(&cell.failed);

  cell = cif_Document_expand_ordered(&read.ok, 0, 0.01, (cif_ChoiceSlice){keep, 2});
  EXPECT(cell.kind == cif_UnitCellOrProblem_failed);
  EXPECT(cell.failed.kind == cif_ProblemKind_no_such_group);
  cif_drop_Problem(&cell.failed);

  cell = cif_Document_expand_ordered(&read.ok, 0, 0.01, (cif_ChoiceSlice){keep, 1});
  EXPECT(cell.kind == cif_UnitCellOrProblem_ok);
  cif_drop_Document(&read.ok);

  cif_SiteSlice sites = cif_UnitCell_sites(&cell.ok);
  EXPECT(sites.size == 1);
  const cif_Site *site = &sites.data[0];
  EXPECT(site->disorder_assembly.is_some && TEXT_IS(site->disorder_assembly.value, "A"));
  EXPECT(site->disorder_group.is_some && TEXT_IS(site->disorder_group.value, "2"));
  EXPECT(site->occupancy.value.value == 1 && !site->occupancy.value.uncertainty.is_some);
  cif_drop_UnitCell(&cell.ok);
}

static void test_chosen_places(void) {
  cif_DocumentOrProblem read = read_text(
      "data_a _cell_length_a 4 _cell_length_b 5 _cell_length_c 6 _space_group_name_H-M_alt P1\n"
      "loop_ _atom_site_label _atom_site_fract_x _atom_site_fract_y _atom_site_fract_z\n"
      "O1 0.5 0.12345 0.99996\n");
  EXPECT(read.kind == cif_DocumentOrProblem_ok);
  cif_UnitCellOrProblem cell = cif_Document_expand(&read.ok, 0, 0.01);
  EXPECT(cell.kind == cif_UnitCellOrProblem_ok);
  cif_drop_Document(&read.ok);

  const char *row = "\nO1_1 0.5000 0.1234 0.0000 O1 1 'x, y, z' 0\n";
  cif_TextOrProblem text = cif_UnitCell_write_rounded(&cell.ok, 4);
  EXPECT(text.kind == cif_TextOrProblem_ok && text.ok.size > strlen(row));
  EXPECT(memcmp(text.ok.data + text.ok.size - strlen(row), row, strlen(row)) == 0);
  cif_drop_Text(&text.ok);

  const int64_t refused[] = {2, 16};
  for (size_t i = 0; i < 2; i++) {
    text = cif_UnitCell_write_rounded(&cell.ok, refused[i]);
    EXPECT(text.kind == cif_TextOrProblem_failed && text.failed.kind == cif_ProblemKind_bad_places);
    cif_drop_Problem(&text.failed);
  }

  cif_drop_UnitCell(&cell.ok);
}

int main(void) {
  test_values_and_uncertainties();
  test_short_row();
  test_unit_cell();
  test_wrong_crystals();
  test_ordered_cell();
  test_chosen_places();
}
