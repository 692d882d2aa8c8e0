// Calls the built library as a C program would. The checks use C's own arithmetic and geometry.
#include <math.h>
#include <pthread.h>
#include <stdio.h>
#include <stdlib.h>
#include <string.h>
#include "hull.h"
#include "mesh.h"

#define COUNT(array) (sizeof(array) / sizeof *(array))
#define EXPECT(condition) \
  do { \
    if (!(condition)) { \
      printf("%s:%d: failed: %s\n", __FILE__, __LINE__, #condition); \
      exit(1); \
    } \
  } while (0)

static const double DEGREE = M_PI / 180, DENSITY = 1.025;

static hull_Curve solve(hull_Weight load, hull_F64Slice heels, hull_solve_measure measure, void *context) {
  hull_Ship ship = {.weights = {&load, 1}, .water_density = DENSITY};
  hull_Settings settings = hull_default_settings();
  hull_CurveOrProblem result = hull_solve(&ship, heels, &settings, measure, context);
  EXPECT(result.kind == hull_CurveOrProblem_ok);
  return result.ok;
}

// Turns a point of the hull into the world's axes, by heeling it and then trimming it.
static hull_Vector in_world(hull_Vector p, const hull_Position *position) {
  double h = position->heel * DEGREE, t = position->trim * DEGREE;
  double y = p.y * cos(h) - p.z * sin(h), z = p.y * sin(h) + p.z * cos(h);
  return (hull_Vector){p.x * cos(t) + z * sin(t), y, z * cos(t) - p.x * sin(t) - position->depth};
}

// Measures the hull again from just the three numbers of a solution, and checks that it balances.
static void expect_balance(Mesh *mesh, hull_Weight load, const hull_Point *point) {
  EXPECT(point->outcome.kind == hull_Outcome_solved);
  hull_Position position = point->outcome.solved.position;
  EXPECT(position.heel == point->heel);
  position.up = (hull_Vector){
    in_world((hull_Vector){1, 0, 0}, &position).z + position.depth,
    in_world((hull_Vector){0, 1, 0}, &position).z + position.depth,
    in_world((hull_Vector){0, 0, 1}, &position).z + position.depth,
  };

  const double rounding = 1e-11;
  hull_Immersion immersion = mesh_measure(mesh, &position).value;
  hull_Vector buoyancy = in_world(immersion.center, &position), gravity = in_world(load.center, &position);
  EXPECT(fabs(immersion.volume * DENSITY / load.amount - 1) <= 1e-6 + rounding);
  EXPECT(fabs(buoyancy.x - gravity.x) <= 1e-5 + rounding);
  EXPECT(fabs(gravity.y - buoyancy.y - point->outcome.solved.lever) <= rounding);
}

static void test_box_matches_the_textbook(void) {
  Mesh mesh;
  mesh_build(&mesh, 100, 10, 10, 0);
  double heels[] = {40, -20, 0, 10};
  hull_Curve curve =
    solve((hull_Weight){5000 * DENSITY, {0, 0, 3}}, (hull_F64Slice){heels, COUNT(heels)}, mesh_measure, &mesh);

  EXPECT(curve.points.size == COUNT(heels));
  for (size_t i = 0; i < COUNT(heels); i++) {
    double angle = heels[i] * DEGREE, radius = 10.0 * 10 / (12 * 5);
    double wall_sided = sin(angle) * (2.5 + radius - 3 + radius / 2 * tan(angle) * tan(angle));
    EXPECT(curve.points.data[i].heel == heels[i]);
    EXPECT(curve.points.data[i].outcome.kind == hull_Outcome_solved);
    EXPECT(fabs(curve.points.data[i].outcome.solved.lever - wall_sided) < 1e-5);
  }
  hull_drop_Curve(&curve);
}

static void test_ship_balances_all_the_way_round(void) {
  Mesh mesh;
  mesh_build(&mesh, 60, 11, 6, 1);
  hull_Weight loads[] = {{150, {-2, 0, 5}}, {1700, {2, 0.4, 3.9}}, {2400, {-2.5, -0.1, 2}}};
  for (size_t i = 0; i < COUNT(loads); i++) {
    mesh.measurements = 0;
    hull_Curve curve = solve(loads[i], (hull_F64Slice){(double[]){180, -180}, 2}, mesh_measure, &mesh);
    EXPECT(mesh.measurements < 1300);
    for (size_t j = 0; j < curve.track.size; j++) expect_balance(&mesh, loads[i], &curve.track.data[j]);
    hull_drop_Curve(&curve);
  }
}

// Floats the ship at a fixed trim by bisection, and returns how far ahead of the weight it's held up.
static double trimming_lever(Mesh *mesh, hull_Weight load, double heel, double trim) {
  double h = heel * DEGREE, t = trim * DEGREE, low = -100, high = 100;
  hull_Position position = {.heel = heel, .trim = trim, .up = {-sin(t), cos(t) * sin(h), cos(t) * cos(h)}};
  hull_Immersion immersion;
  while (high - low > 1e-7) {
    position.depth = (low + high) / 2;
    immersion = mesh_measure(mesh, &position).value;
    *(immersion.volume * DENSITY < load.amount ? &low : &high) = position.depth;
  }
  return in_world(immersion.center, &position).x - in_world(load.center, &position).x;
}

// Deeply loaded and upside down, the ship has its weight on top and too little hull left above water.
static void test_ship_upends_only_where_no_trim_holds_it(void) {
  Mesh mesh;
  mesh_build(&mesh, 60, 11, 6, 1);
  hull_Weight load = {2700, {-2.5, -0.1, 2}};
  double heels[] = {100, 122, 180, 240, 260, 360};
  hull_Curve curve = solve(load, (hull_F64Slice){heels, COUNT(heels)}, mesh_measure, &mesh);
  for (size_t i = 0; i < COUNT(heels); i++) {
    bool has_stable_trim = false;
    double before = trimming_lever(&mesh, load, heels[i], -89);
    for (int trim = -88; trim <= 89; trim++) {
      double after = trimming_lever(&mesh, load, heels[i], trim);
      has_stable_trim |= before < 0 && after >= 0;
      before = after;
    }

    const hull_Point *point = &curve.points.data[i];
    EXPECT(has_stable_trim == (heels[i] < 120 || heels[i] > 250));
    if (has_stable_trim) expect_balance(&mesh, load, point);
    else EXPECT(point->outcome.kind == hull_Outcome_failed && point->outcome.failed.kind == hull_Reason_upends);
  }
  hull_drop_Curve(&curve);
}

static hull_ImmersionOrNone refuse_thirty_degrees(void *mesh, const hull_Position *position) {
  return position->heel == 30 ? (hull_ImmersionOrNone){.is_some = false} : mesh_measure(mesh, position);
}

static void test_one_failure_spares_the_other_angles(void) {
  Mesh mesh;
  mesh_build(&mesh, 60, 11, 6, 1);
  hull_Weight load = {1700, {-1, 0, 3.9}};
  hull_Curve curve = solve(load, (hull_F64Slice){(double[]){29, 30, 31}, 3}, refuse_thirty_degrees, &mesh);
  expect_balance(&mesh, load, &curve.points.data[0]);
  EXPECT(curve.points.data[1].outcome.kind == hull_Outcome_failed);
  EXPECT(curve.points.data[1].outcome.failed.kind == hull_Reason_no_measurement);
  expect_balance(&mesh, load, &curve.points.data[2]);
  hull_drop_Curve(&curve);
}

// Measures each tank again at its reported level, and adds up the weight that has to be balanced.
static hull_Weight weigh(const hull_Ship *ship, Mesh *tank_meshes, const hull_Point *point) {
  EXPECT(point->outcome.kind == hull_Outcome_solved);
  const hull_Equilibrium *found = &point->outcome.solved;
  EXPECT(found->tanks.size == ship->tanks.size);

  hull_Weight whole = ship->weights.data[0];
  for (size_t i = 0; i < ship->tanks.size; i++) {
    hull_Tank tank = ship->tanks.data[i];
    hull_Position position = found->position;
    position.depth = found->tanks.data[i].level;
    hull_Immersion liquid = mesh_measure(&tank_meshes[i], &position).value;
    EXPECT(liquid.volume == found->tanks.data[i].volume);
    EXPECT(fabs(liquid.volume * tank.density / tank.amount - 1) <= 1e-6);

    whole.amount += tank.amount;
    whole.center.x += (liquid.center.x - whole.center.x) * tank.amount / whole.amount;
    whole.center.y += (liquid.center.y - whole.center.y) * tank.amount / whole.amount;
    whole.center.z += (liquid.center.z - whole.center.z) * tank.amount / whole.amount;
  }

  EXPECT(found->weight.amount == whole.amount && fabs(found->weight.center.y - whole.center.y) < 1e-11);
  return whole;
}

static void test_tanks_balance_all_the_way_round(void) {
  static Mesh mesh, tank_meshes[3];
  mesh_build(&mesh, 60, 11, 6, 1);
  mesh_build(&tank_meshes[0], 30, 8, 2, 1);
  mesh_build(&tank_meshes[1], 10, 2, 3, 0);
  mesh_build(&tank_meshes[2], 5, 4, 2, 0);
  mesh_move(&tank_meshes[1], (hull_Vector){-9, 3, 2});
  mesh_move(&tank_meshes[2], (hull_Vector){12, -1, 3});

  // The first is slack, the second nearly full, and the third full.
  hull_Tank tanks[] = {{.amount = 120, .density = 1.025}, {.amount = 53, .density = 0.9}, {.amount = 40, .density = 1}};
  hull_Weight load = {1300, {-1, 0, 3.9}};
  hull_Ship ship = {.weights = {&load, 1}, .water_density = DENSITY, .tanks = {tanks, COUNT(tanks)}};
  hull_Settings settings = hull_default_settings();
  hull_CurveOrProblem result = hull_solve_with_tanks(
    &ship, (hull_F64Slice){(double[]){180, -180}, 2}, &settings, mesh_measure, &mesh, mesh_measure_tank, tank_meshes);
  EXPECT(result.kind == hull_CurveOrProblem_ok);

  hull_PointList track = result.ok.track;
  for (size_t i = 0; i < COUNT(tanks); i++) EXPECT(tank_meshes[i].measurements <= 30 * (long)track.size);
  for (size_t i = 0; i < track.size; i++) expect_balance(&mesh, weigh(&ship, tank_meshes, &track.data[i]), &track.data[i]);
  hull_drop_Curve(&result.ok);
}

// Follows a ship with a weight to one side, checks each point, and returns how often it was measured.
static long count_measurements(hull_Settings settings) {
  Mesh mesh;
  mesh_build(&mesh, 60, 11, 6, 1);
  hull_Weight load = {1700, {-1, -0.05, 3.9}};
  hull_Vector openings[] = {{-20, -3.5, 7.2}, {-20, 3.5, 7.2}};
  hull_Ship ship = {.weights = {&load, 1}, .water_density = DENSITY, .openings = {openings, COUNT(openings)}};
  hull_CurveOrProblem result = hull_solve(&ship, (hull_F64Slice){(double[]){90, -90}, 2}, &settings, mesh_measure, &mesh);
  EXPECT(result.kind == hull_CurveOrProblem_ok);

  long count = mesh.measurements;
  for (size_t i = 0; i < result.ok.track.size; i++) expect_balance(&mesh, load, &result.ok.track.data[i]);
  hull_drop_Curve(&result.ok);
  return count;
}

static void test_symmetry_saves_measurements_only_if_asked(void) {
  hull_Settings settings = {.weight_tolerance = 1e-6, .lever_tolerance = 1e-5, .max_step = 2};
  long plain = count_measurements(settings);
  EXPECT(plain == count_measurements(hull_default_settings()));
  settings.is_symmetric = true;
  EXPECT(4 * count_measurements(settings) <= 3 * plain);
}

static void test_bad_input_is_explained(void) {
  hull_Ship ship = {.weights = {(hull_Weight[]){{1, {0, 0, 0}}, {NAN, {0, 0, 0}}}, 2}, .water_density = 1};
  hull_Settings settings = hull_default_settings();
  hull_CurveOrProblem result = hull_solve(&ship, (hull_F64Slice){NULL, 0}, &settings, mesh_measure, NULL);
  EXPECT(result.kind == hull_CurveOrProblem_failed);
  EXPECT(result.failed.kind == hull_Problem_bad_weight && result.failed.bad_weight == 1);

  const char *expected = "weights[1] has a number that isn't finite";
  hull_Text message = hull_Problem_message(&result.failed);
  EXPECT(message.size == strlen(expected) && memcmp(message.data, expected, message.size) == 0);
  hull_drop_Text(&message);
}

// A round log of radius 1 and length 20, which is exact when level and close to it at a small trim.
// Its buoyancy acts through its axis, so its curve is known.
static hull_ImmersionOrNone measure_log(void *context, const hull_Position *position) {
  (void)context;
  double depth = fmin(fmax(position->depth, -1), 1), half_width = sqrt(1 - depth * depth);
  double area = acos(-depth) + depth * half_width, below = 2 * pow(half_width, 3) / 3 / area;
  double radius = 2 * half_width * 20 * 20 / 12 / area;
  hull_Vector center = {-radius * position->up.x, -below * position->up.y, -below * position->up.z};
  return (hull_ImmersionOrNone){true, {20 * area, center}};
}

typedef struct {
  size_t angle_count;
  bool is_symmetric;
} LogCase;

// Floats the log half under, with its weight in many parts that make it list by 30 degrees.
static void *check_log(void *log_case) {
  enum { OPENINGS = 20 };
  size_t count = ((LogCase *)log_case)->angle_count;
  double *heels = malloc(count * sizeof *heels);
  hull_Weight *weights = malloc(count * sizeof *weights);
  EXPECT(heels && weights);
  for (size_t i = 0; i < count; i++) {
    heels[i] = i * 7919 % count * 720.0 / count - 360;
    weights[i] = (hull_Weight){10 * M_PI / count, {0, -0.5 * sin(30 * DEGREE), -0.5 * cos(30 * DEGREE)}};
  }

  hull_Vector openings[OPENINGS];
  for (int i = 0; i < OPENINGS; i++) openings[i] = (hull_Vector){0, -cos((i + 1) * DEGREE), sin((i + 1) * DEGREE)};

  hull_Ship ship = {.weights = {weights, count}, .water_density = 1, .openings = {openings, OPENINGS}};
  hull_Settings settings = hull_default_settings();
  settings.max_step = 1000.0 / count;
  settings.is_symmetric = ((LogCase *)log_case)->is_symmetric;
  hull_CurveOrProblem result = hull_solve(&ship, (hull_F64Slice){heels, count}, &settings, measure_log, NULL);
  EXPECT(result.kind == hull_CurveOrProblem_ok);

  hull_Curve *curve = &result.ok;
  EXPECT(curve->points.size == count && curve->gaps.size == 0);
  for (size_t i = 0; i < count; i++) {
    const hull_Point *point = &curve->points.data[i];
    EXPECT(point->heel == heels[i] && point->outcome.kind == hull_Outcome_solved);
    EXPECT(fabs(point->outcome.solved.lever - 0.5 * sin((heels[i] - 30) * DEGREE)) < 1e-9);
  }

  EXPECT(curve->rests.size == 4);
  for (int i = 0; i < 4; i++) {
    EXPECT(fabs(curve->rests.data[i].at.position.heel - (180 * i - 330)) < 0.002);
    EXPECT(curve->rests.data[i].stability == (i % 2 ? hull_Stability_unstable : hull_Stability_stable));
  }
  EXPECT(curve->floating.is_some && curve->floating.value.first == curve->rests.data[2].first);

  for (int i = 0; i < OPENINGS; i++) {
    const hull_Opening *opening = &curve->openings.data[i];
    EXPECT(opening->to_starboard.kind == hull_Flooding_goes_under_at);
    EXPECT(opening->to_port.kind == hull_Flooding_goes_under_at);
    EXPECT(fabs(opening->to_starboard.goes_under_at - (i + 1)) < 0.0011);
    EXPECT(fabs(opening->to_port.goes_under_at - (179 - i)) < 0.0011);
  }

  hull_drop_Curve(curve);
  free(heels);
  free(weights);
  return NULL;
}

// Every tank is a ball of radius 0.25, half way from the log's axis to its bottom.
static hull_ImmersionOrNone measure_ball(void *context, int64_t tank, const hull_Position *position) {
  (void)context, (void)tank;
  hull_Vector up = position->up;
  double r = 0.25, depth = fmin(fmax(position->depth + 0.5 * up.z + r, 0), 2 * r);
  double below = 0.75 * pow(2 * r - depth, 2) / (3 * r - depth);
  hull_Vector center = {-below * up.x, -below * up.y, -0.5 - below * up.z};
  return (hull_ImmersionOrNone){true, {M_PI / 3 * depth * depth * (3 * r - depth), center}};
}

// Liquid in a ball acts through the ball's center, so the log's curve is known however it's filled.
static void *check_log_with_tanks(void *tank_count) {
  size_t count = *(size_t *)tank_count;
  hull_Tank *tanks = malloc(count * sizeof *tanks);
  EXPECT(tanks);
  for (size_t i = 0; i < count; i++) {
    double amount = 5 * M_PI / count, volume = M_PI / 48 * (i + 1) / count;
    tanks[i] = (hull_Tank){.amount = amount, .density = amount / volume};
  }

  hull_Ship ship = {.weights = {&(hull_Weight){5 * M_PI, {0, 0, 0}}, 1}, .water_density = 1, .tanks = {tanks, count}};
  hull_Settings settings = hull_default_settings();
  hull_CurveOrProblem result =
    hull_solve_with_tanks(&ship, (hull_F64Slice){&(double){90}, 1}, &settings, measure_log, NULL, measure_ball, NULL);
  EXPECT(result.kind == hull_CurveOrProblem_ok && result.ok.gaps.size == 0);
  for (size_t i = 0; i < result.ok.track.size; i++) {
    const hull_Point *point = &result.ok.track.data[i];
    EXPECT(point->outcome.solved.tanks.size == count);
    EXPECT(fabs(point->outcome.solved.lever - 0.25 * sin(point->heel * DEGREE)) < 1e-9);
  }

  hull_drop_Curve(&result.ok);
  free(tanks);
  return NULL;
}

static void test_threads_level_tanks_at_once(void) {
  size_t counts[] = {1, 2000, 2001, 20000};
  pthread_t threads[COUNT(counts)];
  for (size_t i = 0; i < COUNT(counts); i++) {
    EXPECT(pthread_create(&threads[i], NULL, check_log_with_tanks, &counts[i]) == 0);
  }
  for (size_t i = 0; i < COUNT(counts); i++) EXPECT(pthread_join(threads[i], NULL) == 0);
}

static void test_threads_call_at_once(void) {
  LogCase cases[] = {{37, false}, {20000, false}, {20001, false}, {30000, false}, {20000, true}, {30001, true}};
  pthread_t threads[COUNT(cases)];
  for (size_t i = 0; i < COUNT(cases); i++) EXPECT(pthread_create(&threads[i], NULL, check_log, &cases[i]) == 0);
  for (size_t i = 0; i < COUNT(cases); i++) EXPECT(pthread_join(threads[i], NULL) == 0);
}

static void test_a_million_angles_at_the_finest_step(void) {
  check_log(&(LogCase){1000000, false});
  check_log(&(LogCase){1000000, true});
}

// With no requested angles on the way, a full turn takes the most steps that any call can.
static void test_a_full_turn_keeps_to_the_finest_step(void) {
  hull_Ship ship = {.weights = {&(hull_Weight){10 * M_PI, {0, 0, -0.5}}, 1}, .water_density = 1};
  hull_Settings settings = hull_default_settings();
  settings.max_step = 0.001;
  hull_CurveOrProblem result = hull_solve(&ship, (hull_F64Slice){&(double){360}, 1}, &settings, measure_log, NULL);
  EXPECT(result.kind == hull_CurveOrProblem_ok);

  const hull_Point *track = result.ok.track.data;
  EXPECT(result.ok.track.size > 360000 && result.ok.gaps.size == 0);
  for (size_t i = 1; i < result.ok.track.size; i++) EXPECT(track[i].heel - track[i - 1].heel <= 0.001 * 1.000001);
  hull_drop_Curve(&result.ok);
}

int main(void) {
  test_box_matches_the_textbook();
  test_ship_balances_all_the_way_round();
  test_ship_upends_only_where_no_trim_holds_it();
  test_one_failure_spares_the_other_angles();
  test_tanks_balance_all_the_way_round();
  test_symmetry_saves_measurements_only_if_asked();
  test_bad_input_is_explained();
  test_threads_level_tanks_at_once();
  test_threads_call_at_once();
  test_a_million_angles_at_the_finest_step();
  test_a_full_turn_keeps_to_the_finest_step();
}
