// Reads a CIF file, and writes each structure's complete or ordered cell to standard output.
#include <inttypes.h>
#include <stdio.h>
#include <stdlib.h>
#include <string.h>

#include "cif.h"

typedef struct {
  const char *path;
  double tolerance;
  bool is_ordered;
  cif_ChoiceSlice keep;
  int64_t places;  // This is 0 unless it's given.
} Options;

static void *need(void *memory) {
  if (!memory) {
    perror("expand_cell");
    exit(1);
  }
  return memory;
}

// Returns NULL if the file can't be read, having said why. The caller frees the result.
static uint8_t *read_file(const char *path, size_t *size) {
  FILE *file = fopen(path, "rb");
  if (!file) {
    perror(path);
    return NULL;
  }

  uint8_t *bytes = NULL;
  size_t capacity = 0;
  *size = 0;
  while (*size == capacity) {
    capacity = 2 * capacity + 4096;
    bytes = need(realloc(bytes, capacity));
    *size += fread(bytes + *size, 1, capacity - *size, file);
  }

  if (ferror(file)) {
    perror(path);
    free(bytes);
    bytes = NULL;
  }
  fclose(file);
  return bytes;
}

// Prints a problem as a compiler would, and frees it.
static void report(const char *path, cif_Problem *problem) {
  fputs(path, stderr);
  if (problem->location.is_some) {
    cif_Location at = problem->location.value;
    fprintf(stderr, ":%" PRId64 ":%" PRId64, at.line, at.column);
  }
  fputs(": ", stderr);
  fwrite(problem->message.data, 1, problem->message.size, stderr);
  fputs("\n", stderr);
  cif_drop_Problem(problem);
}

// Returns the text of one structure's cell.
static cif_TextOrProblem cell_text(const cif_Document *document, int64_t block,
                                   const Options *options) {
  cif_UnitCellOrProblem cell =
      options->is_ordered
          ? cif_Document_expand_ordered(document, block, options->tolerance, options->keep)
          : cif_Document_expand(document, block, options->tolerance);
  if (cell.kind == cif_UnitCellOrProblem_failed) {
    return (cif_TextOrProblem){.kind = cif_TextOrProblem_failed, .failed = cell.failed};
  }

  cif_TextOrProblem text =
      options->places
          ? cif_UnitCell_write_rounded(&cell.ok, options->places)
          : (cif_TextOrProblem){.kind = cif_TextOrProblem_ok, .ok = cif_UnitCell_write(&cell.ok)};
  cif_drop_UnitCell(&cell.ok);
  return text;
}

static bool write_texts(const cif_Text *texts, size_t count) {
  for (size_t i = 0; i < count; i++) {
    if (i > 0) putchar('\n');
    fwrite(texts[i].data, 1, texts[i].size, stdout);
  }

  if (fflush(stdout) == 0 && !ferror(stdout)) return true;
  perror("standard output");
  return false;
}

// Writes nothing unless every structure can be expanded and rounded, and has a name of its own.
static bool expand_all(const cif_Document *document, const Options *options) {
  const char *path = options->path;
  int64_t block_count = cif_Document_block_count(document);
  cif_Text *texts = need(calloc((size_t)block_count + 1, sizeof *texts));
  size_t count = 0;

  cif_NothingOrProblem names = cif_Document_check_names(document);
  bool is_ok = names.kind == cif_NothingOrProblem_ok;
  if (!is_ok) report(path, &names.failed);

  for (int64_t block = 0; block < block_count; block++) {
    if (!cif_Document_lists_atoms(document, block).ok) continue;  // Only a bad index fails.

    cif_TextOrProblem text = cell_text(document, block, options);
    if (text.kind == cif_TextOrProblem_ok) {
      texts[count++] = text.ok;
    } else {
      report(path, &text.failed);
      is_ok = false;
    }
  }

  if (is_ok && count == 0) {
    fprintf(stderr, "%s: no data block lists atoms\n", path);
    is_ok = false;
  }
  is_ok = is_ok && write_texts(texts, count);

  for (size_t i = 0; i < count; i++) cif_drop_Text(&texts[i]);
  free(texts);
  return is_ok;
}

static bool parse_double(const char *text, double *number) {
  char *end;
  *number = strtod(text, &end);
  return end != text && *end == '\0';
}

static bool parse_choice(const char *text, cif_Choice *choice) {
  const char *equals = strchr(text, '=');
  if (!equals) return false;
  choice->assembly = (cif_Bytes){(const uint8_t *)text, (size_t)(equals - text)};
  choice->group = (cif_Bytes){(const uint8_t *)equals + 1, strlen(equals + 1)};
  return true;
}

static bool parse_places(const char *text, int64_t *places) {
  if (text[strspn(text, "0123456789")] != '\0') return false;
  *places = strtoll(text, NULL, 10);  // No digits give 0, and too many give the largest number.
  return cif_min_places <= *places && *places <= cif_max_places;
}

// Returns false if the arguments are malformed. `choices` has room for one for each argument.
static bool parse_options(int argc, char **argv, cif_Choice *choices, Options *options) {
  *options = (Options){.tolerance = 0.01, .keep = {choices, 0}};
  int at = 1;
  for (; at < argc && strncmp(argv[at], "--", 2) == 0; at++) {
    if (strcmp(argv[at], "--keep") == 0) {
      if (++at == argc || !parse_choice(argv[at], &choices[options->keep.size++])) return false;
      options->is_ordered = true;
    } else if (strcmp(argv[at], "--ordered") == 0) {
      options->is_ordered = true;
    } else if (strcmp(argv[at], "--places") == 0) {
      if (++at == argc || !parse_places(argv[at], &options->places)) return false;
    } else {
      return false;
    }
  }

  if (at >= argc) return false;
  options->path = argv[at++];
  return at == argc || (at + 1 == argc && parse_double(argv[at], &options->tolerance));
}

static bool expand_file(const Options *options) {
  size_t size;
  uint8_t *bytes = read_file(options->path, &size);
  if (!bytes) return false;

  cif_DocumentOrProblem document = cif_Document_read((cif_Bytes){bytes, size});
  free(bytes);
  if (document.kind == cif_DocumentOrProblem_failed) {
    report(options->path, &document.failed);
    return false;
  }

  bool is_ok = expand_all(&document.ok, options);
  cif_drop_Document(&document.ok);
  return is_ok;
}

int main(int argc, char **argv) {
  cif_Choice *choices = need(calloc((size_t)argc + 1, sizeof *choices));
  Options options;
  int status = 2;
  if (parse_options(argc, argv, choices, &options)) {
    status = expand_file(&options) ? 0 : 1;
  } else {
    fputs("usage: expand_cell [--ordered] [--keep ASSEMBLY=GROUP]... [--places N] "
          "FILE [TOLERANCE_IN_ANGSTROMS]\n",
          stderr);
  }

  free(choices);
  return status;
}
