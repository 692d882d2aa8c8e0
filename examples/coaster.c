// Prints the stability of a small cargo ship, in meters and tonnes.
#include <stdio.h>
#include "hull.h"
#include "mesh.h"

#define COUNT(array) (sizeof(array) / sizeof *(array))

static const hull_Weight weights[] = {
  {.amount = 620, .center = {-2.0, 0, 4.4}},    // The empty ship
  {.amount = 1050, .center = {-0.5, 0, 3.6}},   // Cargo in the hold
  {.amount = 25, .center = {8.0, -3.0, 7.5}},   // A crane, on the starboard side
};

// A liquid has no center of its own. It runs about in its tank, whose shape main() builds.
static const hull_Tank tanks[] = {
  {.amount = 60, .density = 0.9},   // Fuel
};

static const hull_Vector openings[] = {{-20, -3.5, 7.2}, {5, -2.5, 7.4}, {-22, 0, 12}};
static const char *const opening_names[] = {"engine room vent", "hatch corner", "funnel"};

static const double heels[] = {0, 10, 20, 30, 40, 50, 60, 70, 80, 90, 100, 110};

static const char *const reasons[] = {
  [hull_Reason_no_measurement] = "the hull couldn't be measured",
  [hull_Reason_sinks] = "it sinks",
  [hull_Reason_upends] = "it stands on end",
  [hull_Reason_no_convergence] = "the tolerances weren't met",
  [hull_Reason_tank_too_small] = "a tank can't hold its liquid",
  [hull_Reason_tank_not_measured] = "a tank couldn't be measured",
  [hull_Reason_tank_not_leveled] = "a tank couldn't be leveled",
};

static const char *const stabilities[] = {
  [hull_Stability_stable] = "stable",
  [hull_Stability_unstable] = "unstable",
  [hull_Stability_neutral] = "neutral",
  [hull_Stability_unknown] = "of unknown stability",
};

static void print_points(hull_PointList points) {
  puts(" heel   lever    trim   depth  fuel's y");
  for (size_t i = 0; i < points.size; i++) {
    const hull_Outcome *outcome = &points.data[i].outcome;
    printf("%5.0f ", points.data[i].heel);
    if (outcome->kind == hull_Outcome_failed) {
      printf("failed: %s\n", reasons[outcome->failed.kind]);
      continue;
    }

    const hull_Equilibrium *found = &outcome->solved;
    const hull_Liquid *fuel = &found->tanks.data[0];
    printf("%7.3f %7.3f %7.3f %9.3f\n", found->lever, found->position.trim, found->position.depth, fuel->center.y);
  }
}

static void print_rests(const hull_Curve *curve) {
  if (curve->floating.is_some) {
    const hull_Position *at = &curve->floating.value.at.position;
    printf("It floats at a depth of %.3f, with %.2f of heel and %.2f of trim.\n", at->depth, at->heel, at->trim);
  }
  for (size_t i = 0; i < curve->rests.size; i++) {
    const hull_Rest *rest = &curve->rests.data[i];
    printf("A resting angle at %.2f is %s.\n", rest->at.position.heel, stabilities[rest->stability]);
  }
  for (size_t i = 0; i < curve->gaps.size; i++) {
    printf("The curve is broken from %.2f to %.2f.\n", curve->gaps.data[i].from, curve->gaps.data[i].to);
  }
}

static void print_flooding(const char *name, const hull_Flooding *flooding) {
  printf("To starboard, the %s ", name);
  switch (flooding->kind) {
    case hull_Flooding_stays_dry_to: printf("is still dry at %.2f.\n", flooding->stays_dry_to); break;
    case hull_Flooding_goes_under_at: printf("goes under at %.2f.\n", flooding->goes_under_at); break;
    case hull_Flooding_goes_under_within:
      printf("goes under between %.2f and %.2f.\n", flooding->goes_under_within.from, flooding->goes_under_within.to);
      break;
    case hull_Flooding_unknown_from: printf("couldn't be followed from %.2f on.\n", flooding->unknown_from); break;
  }
}

int main(void) {
  static Mesh mesh, tank_meshes[COUNT(tanks)];
  mesh_build(&mesh, 60, 11, 6, 1);

  // The fuel tank is a box near the stern, and is a little over half full.
  mesh_build(&tank_meshes[0], 8, 5, 3, 0);
  mesh_move(&tank_meshes[0], (hull_Vector){-22, 0, 1});

  hull_Ship ship = {
    .weights = {weights, COUNT(weights)},
    .water_density = 1.025,
    .openings = {openings, COUNT(openings)},
    .tanks = {tanks, COUNT(tanks)},
  };
  hull_Settings settings = hull_default_settings();
  hull_CurveOrProblem result = hull_solve_with_tanks(
    &ship, (hull_F64Slice){heels, COUNT(heels)}, &settings, mesh_measure, &mesh, mesh_measure_tank, tank_meshes);

  if (result.kind == hull_CurveOrProblem_failed) {
    hull_Text message = hull_Problem_message(&result.failed);
    fprintf(stderr, "%.*s\n", (int)message.size, message.data);
    hull_drop_Text(&message);
    return 1;
  }

  print_points(result.ok.points);
  puts("");
  print_rests(&result.ok);
  for (size_t i = 0; i < result.ok.openings.size; i++) {
    print_flooding(opening_names[i], &result.ok.openings.data[i].to_starboard);
  }
  printf("The hull was measured %ld times, and the fuel tank %ld.\n", mesh.measurements, tank_meshes[0].measurements);
  hull_drop_Curve(&result.ok);
}
