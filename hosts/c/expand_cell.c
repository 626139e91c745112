// Reads a CIF file, and writes the complete cell of each structure in it to standard output.
#include <inttypes.h>
#include <stdio.h>
#include <stdlib.h>

#include "cif.h"

static void *need(void *memory) {
  if (!memory) {
    perror("expand_cell");
    exit(1);
  }
  return memory;
}

// Returns NULL if the file can't be read, having said why. The caller frees the result.
static uint8_t *read_file(const char *path, size_t *size) {
  FILE *file = fopen(path, "rb");
  if (!file) {
    perror(path);
    return NULL;
  }

  uint8_t *bytes = NULL;
  size_t capacity = 0;
  *size = 0;
  while (*size == capacity) {
    capacity = 2 * capacity + 4096;
    bytes = need(realloc(bytes, capacity));
    *size += fread(bytes + *size, 1, capacity - *size, file);
  }

  if (ferror(file)) {
    perror(path);
    free(bytes);
    bytes = NULL;
  }
  fclose(file);
  return bytes;
}

// Prints a problem as a compiler would, and frees it.
static void report(const char *path, cif_Problem *problem) {
  fputs(path, stderr);
  if (problem->location.is_some) {
    cif_Location at = problem->location.value;
    fprintf(stderr, ":%" PRId64 ":%" PRId64, at.line, at.column);
  }
  fputs(": ", stderr);
  fwrite(problem->message.data, 1, problem->message.size, stderr);
  fputs("\n", stderr);
  cif_drop_Problem(problem);
}

static bool write_cells(const cif_UnitCell *cells, size_t count) {
  for (size_t i = 0; i < count; i++) {
    cif_Text text = cif_UnitCell_write(&cells[i]);
    if (i > 0) putchar('\n');
    fwrite(text.data, 1, text.size, stdout);
    cif_drop_Text(&text);
  }

  if (fflush(stdout) == 0 && !ferror(stdout)) return true;
  perror("standard output");
  return false;
}

// Writes nothing unless every structure can be expanded, and has a name of its own.
static bool expand_all(const char *path, const cif_Document *document, double tolerance) {
  int64_t block_count = cif_Document_block_count(document);
  cif_UnitCell *cells = need(calloc((size_t)block_count + 1, sizeof *cells));
  size_t count = 0;

  cif_NothingOrProblem names = cif_Document_check_names(document);
  bool is_ok = names.kind == cif_NothingOrProblem_ok;
  if (!is_ok) report(path, &names.failed);

  for (int64_t block = 0; block < block_count; block++) {
    if (!cif_Document_lists_atoms(document, block).ok) continue;  // Only a bad index fails.

    cif_UnitCellOrProblem cell = cif_Document_expand(document, block, tolerance);
    if (cell.kind == cif_UnitCellOrProblem_ok) {
      cells[count++] = cell.ok;
    } else {
      report(path, &cell.failed);
      is_ok = false;
    }
  }

  if (is_ok && count == 0) {
    fprintf(stderr, "%s: no data block lists atoms\n", path);
    is_ok = false;
  }
  is_ok = is_ok && write_cells(cells, count);

  for (size_t i = 0; i < count; i++) cif_drop_UnitCell(&cells[i]);
  free(cells);
  return is_ok;
}

static bool parse_double(const char *text, double *number) {
  char *end;
  *number = strtod(text, &end);
  return end != text && *end == '\0';
}

int main(int argc, char **argv) {
  double tolerance = 0.01;
  if (argc != 2 && !(argc == 3 && parse_double(argv[2], &tolerance))) {
    fputs("usage: expand_cell FILE [TOLERANCE_IN_ANGSTROMS]\n", stderr);
    return 2;
  }

  const char *path = argv[1];
  size_t size;
  uint8_t *bytes = read_file(path, &size);
  if (!bytes) return 1;

  cif_DocumentOrProblem document = cif_Document_read((cif_Bytes){bytes, size});
  free(bytes);
  if (document.kind == cif_DocumentOrProblem_failed) {
    report(path, &document.failed);
    return 1;
  }

  bool is_ok = expand_all(path, &document.ok, tolerance);
  cif_drop_Document(&document.ok);
  return is_ok ? 0 : 1;
}
