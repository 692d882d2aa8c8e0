// Prints the stability of a small cargo ship, in meters and tonnes.
#include <stdio.h>
#include "hull.h"
#include "mesh.h"

#define COUNT(array) (sizeof(array) / sizeof *(array))

static const hull_Weight weights[] = {
  {.amount = 620, .center = {-2.0, 0, 4.4}},    // The empty ship
  {.amount = 1050, .center = {-0.5, 0, 3.6}},   // Cargo in the hold
  {.amount = 60, .center = {-22.0, 0, 1.0}},    // Fuel
  {.amount = 25, .center = {8.0, -3.0, 7.5}},   // A crane, on the starboard side
};

static const double heels[] = {0, 10, 20, 30, 40, 50, 60, 70, 80, 90, 100, 110};

static const char *const reasons[] = {
  [hull_Reason_no_measurement] = "the hull couldn't be measured",
  [hull_Reason_sinks] = "it sinks",
  [hull_Reason_upends] = "it stands on end",
  [hull_Reason_no_convergence] = "the tolerances weren't met",
};

static void print_points(hull_PointList points) {
  puts(" heel   lever    trim   depth");
  for (size_t i = 0; i < points.size; i++) {
    const hull_Outcome *outcome = &points.data[i].outcome;
    printf("%5.0f ", points.data[i].heel);
    if (outcome->kind == hull_Outcome_failed) {
      printf("failed: %s\n", reasons[outcome->failed]);
      continue;
    }

    const hull_Equilibrium *found = &outcome->solved;
    printf("%7.3f %7.3f %7.3f\n", found->lever, found->position.trim, found->position.depth);
  }
}

int main(void) {
  static Mesh mesh;
  mesh_build(&mesh, 60, 11, 6, 1);

  hull_Ship ship = {.weights = {weights, COUNT(weights)}, .water_density = 1.025};
  hull_Settings settings = hull_default_settings();
  hull_CurveOrProblem result =
    hull_solve(&ship, (hull_F64Slice){heels, COUNT(heels)}, &settings, mesh_measure, &mesh);

  if (result.kind == hull_CurveOrProblem_failed) {
    hull_Text message = hull_Problem_message(&result.failed);
    fprintf(stderr, "%.*s\n", (int)message.size, message.data);
    hull_drop_Text(&message);
    return 1;
  }

  print_points(result.ok.points);
  printf("\nThe hull was measured %ld times.\n", mesh.measurements);
  hull_drop_Curve(&result.ok);
}
