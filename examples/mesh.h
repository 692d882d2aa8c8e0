// Stands in for the naval architect's own code: a hull or a tank as a closed mesh of triangles.
#ifndef MESH_H
#define MESH_H
#include "hull.h"

enum { MESH_SECTIONS = 21, MESH_RING = 18 };

typedef struct {
  // Cross sections from stern to bow. Each goes counterclockwise as seen from ahead.
  hull_Vector rings[MESH_SECTIONS][MESH_RING];
  long measurements;
} Mesh;

// Builds a hull whose origin is amidships on the keel. A fineness of 0 gives a box, and 1 gives
// round bilges and a pointed bow.
void mesh_build(Mesh *mesh, double length, double beam, double height, double fineness);

// Moves a mesh within the hull's axes, as to put a tank in its place.
void mesh_move(Mesh *mesh, hull_Vector by);

// The callback for the hull, whose context is a Mesh.
hull_ImmersionOrNone mesh_measure(void *context, const hull_Position *position);

// The callback for the tanks, whose context is an array with a Mesh for each.
hull_ImmersionOrNone mesh_measure_tank(void *context, int64_t tank, const hull_Position *position);
#endif
