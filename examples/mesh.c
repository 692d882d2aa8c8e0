#include "mesh.h"
#include <math.h>

static hull_Vector plus(hull_Vector a, hull_Vector b, double times) {
  return (hull_Vector){a.x + b.x * times, a.y + b.y * times, a.z + b.z * times};
}

static double dot(hull_Vector a, hull_Vector b) { return a.x * b.x + a.y * b.y + a.z * b.z; }

static hull_Vector cross(hull_Vector a, hull_Vector b) {
  return (hull_Vector){a.y * b.z - a.z * b.y, a.z * b.x - a.x * b.z, a.x * b.y - a.y * b.x};
}

void mesh_build(Mesh *mesh, double length, double beam, double height, double fineness) {
  mesh->measurements = 0;
  for (int i = 0; i < MESH_SECTIONS; i++) {
    double along = 2.0 * i / (MESH_SECTIONS - 1) - 1;
    double taper = 1 - fineness * (along > 0 ? pow(along, 3) : 0.4 * along * along);
    for (int j = 0; j < MESH_RING / 2; j++) {
      double rise = pow(j / (MESH_RING / 2 - 1.0), 2);
      double y = beam / 2 * taper * (1 - fineness * pow(1 - rise, 6));
      mesh->rings[i][j] = (hull_Vector){along * length / 2, y, rise * height};
      mesh->rings[i][MESH_RING - 1 - j] = (hull_Vector){along * length / 2, -y, rise * height};
    }
  }
}

void mesh_move(Mesh *mesh, hull_Vector by) {
  for (int i = 0; i < MESH_SECTIONS; i++) {
    for (int j = 0; j < MESH_RING; j++) mesh->rings[i][j] = plus(mesh->rings[i][j], by, 1);
  }
}

typedef struct {
  const hull_Position *position;
  double volume;
  hull_Vector moment;
} Sum;

// Cuts a triangle at the surface, and adds the solid between its wet part and a point on the
// surface. The waterplane's own solid would be flat, so it needn't be built.
static void add_triangle(Sum *sum, hull_Vector a, hull_Vector b, hull_Vector c) {
  hull_Vector up = sum->position->up, corners[] = {a, b, c}, wet[4];
  double depth = sum->position->depth;
  int count = 0;
  for (int i = 0; i < 3; i++) {
    hull_Vector from = corners[i], to = corners[(i + 1) % 3];
    double h0 = dot(up, from) - depth, h1 = dot(up, to) - depth;
    if (h0 <= 0) wet[count++] = from;
    if ((h0 <= 0) != (h1 <= 0)) wet[count++] = plus(from, plus(to, from, -1), h0 / (h0 - h1));
  }

  hull_Vector apex = plus((hull_Vector){0, 0, 0}, up, depth);
  for (int i = 2; i < count; i++) {
    hull_Vector normal = cross(plus(wet[i - 1], wet[0], -1), plus(wet[i], wet[0], -1));
    double volume = dot(normal, plus(wet[0], apex, -1)) / 6;
    sum->volume += volume;
    sum->moment = plus(sum->moment, plus(plus(wet[0], wet[i - 1], 1), plus(wet[i], apex, 1), 1), volume / 4);
  }
}

hull_ImmersionOrNone mesh_measure(void *context, const hull_Position *position) {
  Mesh *mesh = context;
  mesh->measurements++;

  Sum sum = {.position = position};
  for (int i = 0; i + 1 < MESH_SECTIONS; i++) {
    const hull_Vector *aft = mesh->rings[i], *fore = mesh->rings[i + 1];
    for (int j = 0; j < MESH_RING; j++) {
      int k = (j + 1) % MESH_RING;
      // A panel is twisted, so it's split at its middle, which keeps the two sides alike.
      hull_Vector panel[] = {aft[j], aft[k], fore[k], fore[j]}, middle = {0, 0, 0};
      for (int n = 0; n < 4; n++) middle = plus(middle, panel[n], 0.25);
      for (int n = 0; n < 4; n++) add_triangle(&sum, panel[n], panel[(n + 1) % 4], middle);
    }
  }

  const hull_Vector *stern = mesh->rings[0], *bow = mesh->rings[MESH_SECTIONS - 1];
  for (int j = 2; j < MESH_RING; j++) {
    add_triangle(&sum, stern[0], stern[j], stern[j - 1]);
    add_triangle(&sum, bow[0], bow[j - 1], bow[j]);
  }

  hull_Immersion immersion = {0};
  if (sum.volume > 0) immersion = (hull_Immersion){sum.volume, plus(immersion.center, sum.moment, 1 / sum.volume)};
  return (hull_ImmersionOrNone){.is_some = true, .value = immersion};
}

// A tank is measured just as a hull is, since the position's depth is the liquid's level.
hull_ImmersionOrNone mesh_measure_tank(void *context, int64_t tank, const hull_Position *position) {
  Mesh *tanks = context;
  return mesh_measure(&tanks[tank], position);
}
