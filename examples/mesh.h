// Stands in for the naval architect's own code: a hull as a closed mesh of triangles.
#ifndef MESH_H
#define MESH_H
#include "hull.h"

enum { MESH_SECTIONS = 21, MESH_RING = 18 };

typedef struct {
  // Cross sections from stern to bow. Each goes counterclockwise as seen from ahead.
  hull_Vector rings[MESH_SECTIONS][MESH_RING];
  long measurements;
} Mesh;

// Builds a hull whose origin is amidships on the keel. A fineness of 0 gives a box, and 1 gives
// round bilges and a pointed bow.
void mesh_build(Mesh *mesh, double length, double beam, double height, double fineness);

// The callback for hull_solve, whose context is a Mesh.
hull_ImmersionOrNone mesh_measure(void *context, const hull_Position *position);
#endif
