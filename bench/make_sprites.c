// Writes the load that README.md's timings are for: numbered sprites, each as an RGBA PNG and as a PGM.
//
//     cc -O2 bench/make_sprites.c -o tmp/make_sprites -lpng -lm && tmp/make_sprites FOLDER 0 20000
//
// Tools compress in different ways, so half of the PNGs use libpng's settings and half use zlib's.
#include <math.h>
#include <png.h>
#include <stdint.h>
#include <stdio.h>
#include <stdlib.h>
#include <zlib.h>

static uint64_t seed;
static int width, height;
static float (*canvas)[4];

static float between(float low, float high) {
  seed = seed * 6364136223846793005u + 1442695040888963407u;
  return low + (high - low) * (seed >> 40) / 16777216.0f;
}

static float unit(float x) { return x < 0 ? 0 : x > 1 ? 1 : x; }

typedef struct { float r, g, b; } Color;

static Color any_color(void) { return (Color){between(50, 240), between(50, 240), between(50, 240)}; }

static void paint(int x, int y, Color color, float light, float alpha) {
  if (alpha <= 0) return;
  float *pixel = canvas[y * width + x], kept = pixel[3] * (1 - alpha), total = alpha + kept;
  float channels[3] = {color.r, color.g, color.b};
  for (int c = 0; c < 3; c++) pixel[c] = (channels[c] * light * alpha + pixel[c] * kept) / total;
  pixel[3] = total;
}

#define AROUND(x0, y0, x1, y1) \
  for (int y = fmaxf(y0, 0); y < fminf(y1, height); y++) \
    for (int x = fmaxf(x0, 0); x < fminf(x1, width); x++)

// A line with round ends, which is a disc if they meet.
static void limb(float x0, float y0, float x1, float y1, float r, Color color) {
  float dx = x1 - x0, dy = y1 - y0;
  AROUND(fminf(x0, x1) - r - 1, fminf(y0, y1) - r - 1, fmaxf(x0, x1) + r + 2, fmaxf(y0, y1) + r + 2) {
    float t = unit(((x - x0) * dx + (y - y0) * dy) / (dx * dx + dy * dy + 1e-6f));
    float u = x - x0 - t * dx, v = y - y0 - t * dy;
    paint(x, y, color, 0.8f - 0.15f * (u + v) / r, unit(r - sqrtf(u * u + v * v) + 0.5f));
  }
}

static void panel(float x0, float y0, float x1, float y1, float r, float blur, float alpha, Color color) {
  AROUND(0, 0, width, height) {
    float u = fmaxf(x0 + r - x, x - x1 + r), v = fmaxf(y0 + r - y, y - y1 + r);
    float distance = hypotf(fmaxf(u, 0), fmaxf(v, 0)) + fminf(fmaxf(u, v), 0) - r;
    float t = unit(0.5f - distance / blur);
    paint(x, y, color, 1 - 0.4f * y / height, alpha * t * t * (3 - 2 * t));
  }
}

static void draw(int kind) {
  float w = width, h = height, side = fminf(w, h);
  Color color = any_color();
  if (kind == 0) {  // a character
    for (int sign = -1; sign <= 1; sign += 2) {
      limb(w / 2, h * 0.58f, w * (0.5f + sign * between(0.05f, 0.25f)), h * 0.88f, side * 0.055f, color);
      limb(w / 2, h * 0.36f, w * (0.5f + sign * between(0.2f, 0.4f)), h * between(0.15f, 0.65f), side * 0.04f, color);
    }
    limb(w / 2, h * 0.38f, w / 2, h * 0.56f, side * between(0.1f, 0.16f), any_color());
    limb(w / 2, h * 0.19f, w / 2, h * 0.2f, side * between(0.09f, 0.13f), any_color());
  } else if (kind == 1) {  // a tree
    limb(w / 2, h * 0.4f, w * between(0.45f, 0.55f), h * 0.9f, side * 0.045f, (Color){120, 80, 40});
    for (int leaves = between(150, 500); leaves > 0; leaves--) {
      float angle = between(0, 6.283f), far = sqrtf(between(0, 1)), size = side * between(0.01f, 0.03f);
      float x = w * (0.5f + 0.38f * far * cosf(angle)), y = h * (0.39f + 0.28f * far * sinf(angle));
      Color green = {between(30, 80), between(120, 210), between(30, 70)};
      limb(x, y, x + between(-size, size), y + between(-size, size), size, green);
    }
  } else if (kind == 2) {  // a round item
    float x = w * between(0.48f, 0.52f), y = h * between(0.48f, 0.52f);
    limb(x, y, x, y, side * between(0.36f, 0.46f), color);
  } else if (kind == 3) {  // a glow
    float reach = between(0.4f, 0.48f), peak = between(0.7f, 1.2f);
    AROUND(0, 0, width, height) {
      float t = unit(1 - hypotf(x / w - 0.5f, y / h - 0.5f) / reach);
      paint(x, y, color, 0.7f + 0.3f * t, unit(peak * t * t * (3 - 2 * t)));
    }
  } else {  // a panel with a drop shadow
    float margin = side * between(0.08f, 0.13f), r = side * between(0.05f, 0.15f), drop = side * 0.025f;
    panel(margin + drop, margin + drop, w - margin + drop, h - margin + drop, r, 3 * drop, 0.5f, (Color){0, 0, 0});
    panel(margin, margin, w - margin, h - margin, r, 1, 1, color);
  }
}

static FILE *create(const char *folder, int number, const char *extension) {
  char name[4096];
  snprintf(name, sizeof name, "%s/%05d.%s", folder, number, extension);
  FILE *file = fopen(name, "wb");
  if (!file) perror(name), exit(1);
  return file;
}

static void save(const char *folder, int number) {
  FILE *pgm = create(folder, number, "pgm"), *file = create(folder, number, "png");
  fprintf(pgm, "P5\n%d %d\n255\n", width, height);
  png_structp png = png_create_write_struct(PNG_LIBPNG_VER_STRING, 0, 0, 0);
  png_infop info = png_create_info_struct(png);
  png_init_io(png, file);
  if (number % 2) png_set_compression_strategy(png, Z_DEFAULT_STRATEGY);
  png_set_IHDR(png, info, width, height, 8, PNG_COLOR_TYPE_RGBA, 0, 0, 0);
  png_write_info(png, info);
  int is_grain_gray = between(0, 1) < 0.5f;
  float strength = between(1.5f, 4);
  for (int y = 0; y < height; y++) {
    uint8_t row[2048][4];
    for (int x = 0; x < width; x++) {
      float *pixel = canvas[y * width + x], grain = 0;
      row[x][3] = lrintf(255 * pixel[3]);
      for (int c = 0; c < 3; c++) {
        if (c == 0 || !is_grain_gray) grain = rintf(between(-strength, strength));
        row[x][c] = row[x][3] ? lrintf(255 * unit((pixel[c] + grain) / 255)) : 0;
      }
      putc(row[x][3], pgm);
    }
    png_write_row(png, row[0]);
  }
  png_write_end(png, 0);
  png_destroy_write_struct(&png, &info);
  fclose(file), fclose(pgm);
}

int main(int count, char **arguments) {
  if (count != 4) return fputs("usage: make_sprites FOLDER FIRST END\n", stderr), 2;
  for (int number = atoi(arguments[2]); number < atoi(arguments[3]); number++) {
    seed = (number + 1) * 0x9e3779b97f4a7c15u;
    int is_large = number % 250 == number / 250 % 10;
    width = is_large ? 2048 : between(64, 513);
    height = is_large ? 2048 : fminf(512, fmaxf(64, width * between(0.7f, 1.3f)));
    canvas = calloc(width * height, sizeof *canvas);
    draw(number % 5);
    save(arguments[1], number);
    free(canvas);
  }
}
