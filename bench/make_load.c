// Writes a large made-up rainforest and its survey lines, for timing. The forest is like that of
// demo/make_forest.py, which would take an hour at this size, with a wedge of missing data.
//
// usage: make_load COLUMNS ROWS CELL_SIZE FORMAT MAP LINES
// FORMAT is printf's, such as %.2f or %.20g.
#define _GNU_SOURCE
#include <math.h>
#include <stdio.h>
#include <stdlib.h>

static const double west = 588000, south = 547000;
static long columns, rows;
static double cell_size;
static float *heights;

static double gauss(void) { return sqrt(-2 * log(1 - drand48())) * cos(2 * M_PI * drand48()); }

// Adds a tree of this height in a random place, or a gap if the height is 0.
static void add_disc(double radius, double top) {
  double x = drand48() * columns, y = drand48() * rows, reach = radius / cell_size;
  for (long row = fmax(y - reach, 0); row < fmin(y + reach + 1, rows); row++) {
    for (long column = fmax(x - reach, 0); column < fmin(x + reach + 1, columns); column++) {
      double share = hypot(column + 0.5 - x, row + 0.5 - y) / reach;
      float *height = &heights[row * columns + column];
      if (share > 1) continue;
      if (top > 0) *height = fmax(*height, top * (1 - 0.3 * share * share));
      else if (*height < 20 + 40 * (1 - share)) *height = 1;
    }
  }
}

static void write_map(FILE *file, const char *format) {
  static char words[10000][32];  // Each height in centimeters, as its nearest 32-bit float prints.
  for (int n = 0; n < 10000; n++) snprintf(words[n], 32, format, (double)(float)(n / 100.0));

  fprintf(file, "ncols %ld\nnrows %ld\nxllcorner %.0f\nyllcorner %.0f\n", columns, rows, west, south);
  fprintf(file, "cellsize %g\nNODATA_value -9999\n", cell_size);
  for (long row = 0; row < rows; row++) {
    for (long column = 0; column < columns; column++) {
      long centimeters = lround(100 * fmax(heights[row * columns + column] + 0.5 * gauss(), 0));
      fputs_unlocked(column * 10 * rows < row * columns ? "-9999" : words[centimeters], file);
      putc_unlocked(column + 1 < columns ? ' ' : '\n', file);
    }
  }
}

// Each of 100 lines is 2 km long, with a point every 5 m.
static void write_lines(FILE *file) {
  fprintf(file, "line,x,y\n");
  for (int line = 1; line <= 100; line++) {
    double heading = 2 * M_PI * drand48();
    double x = west + 1000 + drand48() * (columns * cell_size - 2000) - 1000 * cos(heading);
    double y = south + 1000 + drand48() * (rows * cell_size - 2000) - 1000 * sin(heading);
    for (int point = 0; point <= 400; point++) {
      fprintf(file, "T%d,%.2f,%.2f\n", line, x + gauss(), y + gauss());
      heading += 0.02 * gauss();
      x += 5 * cos(heading);
      y += 5 * sin(heading);
    }
  }
}

int main(int count, char **arguments) {
  if (count != 7) return 2;
  columns = atol(arguments[1]);
  rows = atol(arguments[2]);
  cell_size = atof(arguments[3]);
  heights = malloc(columns * rows * sizeof *heights);
  FILE *map = fopen(arguments[5], "w"), *lines = fopen(arguments[6], "w");
  if (!heights || !map || !lines) return 2;

  srand48(1);
  for (long cell = 0; cell < columns * rows; cell++) heights[cell] = 12;
  double hectares = columns * rows * cell_size * cell_size / 10000;
  for (long n = 0; n < 160 * hectares; n++) {
    double top = drand48() < 0.04 ? 40 + 25 * drand48() : 16 + 18 * drand48();
    add_disc(1 + 0.17 * top, top);
  }
  for (long n = 0; n < 3 * hectares; n++) add_disc(3 + 6 * drand48(), 0);

  write_map(map, arguments[4]);
  write_lines(lines);
  return fclose(map) || fclose(lines);
}
