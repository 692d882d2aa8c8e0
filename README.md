# hull

A library for C that finds how a ship floats, and follows its righting lever (GZ) as it heels, free to sink and trim. It also finds the resting angles, and where each opening first goes under. You keep the hull's shape: the library only asks your code for the volume under water, and its center, in positions that it chooses.

## Build it, and run the example

    stet release hull.stet --lib c -o out
    cc -O2 -iquote out examples/coaster.c examples/mesh.c out/hull_rt.c out/libhull.a -pthread -lm -o out/coaster
    out/coaster

examples/coaster.c prints the curve of a small cargo ship, and examples/mesh.c stands in for your geometry. out/hull.h describes every type and field.

## A first caller

```c
#include <math.h>
#include <stdio.h>
#include "hull.h"

// Your geometry goes here. This one is a buoy: a ball of radius 1 around the origin.
static hull_ImmersionOrNone measure(void *context, const hull_Position *at) {
  (void)context;
  double draft = fmin(fmax(at->depth + 1, 0), 2), below = 0.75 * pow(2 - draft, 2) / (3 - draft);
  hull_Vector center = {-below * at->up.x, -below * at->up.y, -below * at->up.z};
  return (hull_ImmersionOrNone){.is_some = true, .value = {M_PI / 3 * draft * draft * (3 - draft), center}};
}

int main(void) {
  hull_Weight weights[] = {{.amount = 2.0, .center = {0, 0, -0.4}}};
  hull_Ship ship = {.weights = {weights, 1}, .water_density = 1.025};
  double heels[] = {15, 30, 60};
  hull_Settings settings = hull_default_settings();

  hull_CurveOrProblem result = hull_solve(&ship, (hull_F64Slice){heels, 3}, &settings, measure, NULL);
  if (result.kind == hull_CurveOrProblem_failed) return 1;  // hull_Problem_message says why.

  for (size_t i = 0; i < result.ok.points.size; i++) {
    const hull_Point *point = &result.ok.points.data[i];
    if (point->outcome.kind == hull_Outcome_solved) printf("%g: %.3f\n", point->heel, point->outcome.solved.lever);
    else printf("%g: failed\n", point->heel);
  }
  hull_drop_Curve(&result.ok);
}
```
It prints `15: 0.104`, `30: 0.200` and `60: 0.346`.

- **Axes.** x is forward, y is to port and z is up, from any origin. Angles are in degrees, and other units are yours, if they agree with each other.
- **Signs.** Positive heel is starboard down, and positive trim is bow down. A positive lever rolls the ship to port, so a righting lever has the sign of the heel.
- **Your geometry** measures the points p of the hull with `dot(up, p) <= depth`. That may be none of it, or all. If it can't tell, it returns `.is_some = false`. A smooth curve takes 3 to 6 measurements for each step.
- **Threads.** Calls share nothing, so several can run at once.

| Setting | Default | What it is |
|-|-|-|
| `weight_tolerance` | 1e-6 | How far buoyancy may differ from weight, as a fraction |
| `lever_tolerance` | 1e-5 | A length: how far it may act ahead or behind, and the longest lever that counts as none |
| `max_step` | 2 | The longest step in heel. A pair of resting angles, or an opening that dips and comes up again, can be missed within one step |

| In the curve | What it is |
|-|-|
| `points` | One for each requested heel, in your order: solved, or failed with a reason |
| `floating` | Where the ship comes to rest if it's let go upright. It's none if the ship could roll into a gap, even one just beside the rest |
| `rests` | Each resting angle: stable, unstable, neutral or unknown |
| `openings` | Where each opening first goes under, to each side |
| `gaps` | Where the curve couldn't be followed, so that a resting angle may be missing |
| `track` | Every point on the way, from port to starboard |
| `total` | The whole weight, and its center |

## What's proved

These hold whatever your geometry answers. The claims are on `solve`, in hull.stet. They see your geometry through its one caller, `ask` in geometry.stet.

- **Input.** A call is refused just when its input is bad: a number that isn't finite, a heel or a setting out of its range, or a total weight or volume that isn't positive and finite. Your geometry is then never asked.
- **Answers.** Each requested angle comes back once, in its place, solved or marked failed.
- **Weight.** `total` is the sum of your weights, at their common center. The sums are in doubles, in your order, and their rounding isn't counted in the tolerances.
- **Balance.** A solved point holds just what your geometry measured in that position, and that balances `total` within both tolerances. The solver checks this of each point before it accepts it. Its lever comes from the same measurement, and its `up` from its heel and trim.
- **The track** runs from port to starboard, and has each heel once. It holds upright, each requested point, each other point that was solved, and each angle that a full search gave up on.
- **Rests.** A resting angle has no lever, within the tolerance, and each point of the track with no lever is in just one rest. A rest is called stable just when the first point with a lever on each side is within a degree, and pushes back, with no failed point between.
- **Gaps** cover each point that failed and the steps on both sides of it, and each step across which the lever changes sign. They cover no other step.
- **Floating.** If there's a floating position, it's a stable or neutral rest with no failed point beside it. From upright to there, no point failed or pushes the ship back. A ship that could roll further to starboard, or into a gap there, isn't said to float short of that.
- **Openings.** An opening is never called dry through a point of the track at which it's under water, or which failed. It's under at the angle where it's said to go under, and that's within 0.001° of upright or of a point where it's dry. It's only called unknown if a point on that side failed.
- **Your geometry** is never given a depth or an `up` that isn't finite, or an `up` that doesn't follow from the heel and trim. If it returns, the call ends without a panic, unless memory runs out.

The claims on rests, gaps and openings say nothing of what happens between two points of the track. That includes an angle at which a quick try failed, if a shorter step then got past it. Their angles are those of the track's points, which are only as exact as your tolerances: at 1e-3, an opening's angle can be out by some hundredths of a degree. The claims have their own formulas for the axes, and share only `sin`, `cos` and the conversion to radians with the code.

## What's only tested

- That the solver finds a balance where there is one, and gives the right reason where it doesn't. A library that marked every angle failed would satisfy the proofs.
- That the formulas for the axes mean what this page says, and that a refusal names the right input.
- Which trim is found: the one that the ship came from, up to 89°, and not a knife edge. Knife edges are told by a slope, measured at the solution or at a guess close to it, or by tipping the ship until it has a lever.
- That no step is longer than `max_step`, that the track runs far enough, and that points are added to close in on each rest and opening.
- That two rests at neighboring points are told apart, and that an angle which short steps can't get past leaves a gap if the ship doesn't float there.
- That a report on an opening says all that the track shows. The claims would allow a wider span, or a smaller angle for staying dry.
- That there's a floating position wherever no gap is in the way.

The tests use the wall-sided formula, a square log, generated barges, and geometry that's coarse, lies or has several trims. `floating` is compared with a plain model on every track of seven points. test/caller.c measures the answers again in C, calls from several threads at once, and runs a million angles, which takes about 2 seconds and 440 MB. test/hosts.sh builds and runs it.
