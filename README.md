# hull

This is a library that a C program calls to find how a ship floats, and how well it rights itself. You give it the ship's weights and some angles of heel. At each angle it lets the ship sink and trim until it balances, and returns the righting lever (GZ). It also finds the ship's resting angles, and the angle at which each opening first goes under water. Liquid in slack tanks runs to the low side as the ship heels.

The shapes of the hull and the tanks stay in your own code, which this page calls your geometry. The library only asks it for the volume below a surface, and the center of that volume, in positions that the library chooses.

Read [Limits](#limits) before you rely on an answer.

## Build it, and run the example

Run these commands in this folder:

    stet release hull.stet --lib c -o out
    cc -O2 -iquote out examples/coaster.c examples/mesh.c out/hull_rt.c out/libhull.a -pthread -lm -o out/coaster
    out/coaster

examples/coaster.c prints the curve of a small cargo ship with its fuel in a slack tank, and examples/mesh.c stands in for your geometry. out/hull.h describes every type and field.

## A first caller

This program finds the righting lever of a buoy at three angles. Save it as out/buoy.c.

```c
#include <math.h>
#include <stdio.h>
#include "hull.h"

// Your geometry goes here. This one is a buoy: a ball of radius 1 around the origin.
static hull_ImmersionOrNone measure(void *context, const hull_Position *at) {
  (void)context;
  double draft = fmin(fmax(at->depth + 1, 0), 2), below = 0.75 * pow(2 - draft, 2) / (3 - draft);
  hull_Vector center = {-below * at->up.x, -below * at->up.y, -below * at->up.z};
  return (hull_ImmersionOrNone){.is_some = true, .value = {M_PI / 3 * draft * draft * (3 - draft), center}};
}

int main(void) {
  hull_Weight weights[] = {{.amount = 2.0, .center = {0, 0, -0.4}}};
  hull_Ship ship = {.weights = {weights, 1}, .water_density = 1.025};
  double heels[] = {15, 30, 60};
  hull_Settings settings = hull_default_settings();

  hull_CurveOrProblem result = hull_solve(&ship, (hull_F64Slice){heels, 3}, &settings, measure, NULL);
  if (result.kind == hull_CurveOrProblem_failed) return 1;  // hull_Problem_message says why.

  for (size_t i = 0; i < result.ok.points.size; i++) {
    const hull_Point *point = &result.ok.points.data[i];
    if (point->outcome.kind == hull_Outcome_solved) printf("%g: %.3f\n", point->heel, point->outcome.solved.lever);
    else printf("%g: failed\n", point->heel);
  }
  hull_drop_Curve(&result.ok);
}
```

Build it and run it:

    cc -O2 -iquote out out/buoy.c out/hull_rt.c out/libhull.a -pthread -lm -o out/buoy
    out/buoy

It prints each heel and its lever:

    15: 0.104
    30: 0.200
    60: 0.346

## What you give it

- **Axes.** x is forward, y is to port and z is up, from any origin. Angles are in degrees, and other units are yours, if they agree with each other.
- **Signs.** Positive heel is starboard down, and positive trim is bow down. A positive lever rolls the ship to port, so a righting lever has the sign of the heel.
- **Heels** may be from -360° to 360°, in any order.
- **Your geometry** measures the points p of the hull with `dot(up, p) <= depth`. That may be none of it, or all. If it can't tell, it returns `.is_some = false`.
- **Threads.** Calls share nothing, so several can run at once.

| Setting | Default | What it does |
|-|-|-|
| `weight_tolerance` | 1e-6 | Buoyancy may differ from weight by this fraction, which is between 0 and 1. |
| `lever_tolerance` | 1e-5 | Buoyancy may act this far ahead of the weight or behind it. A righting lever that's no longer than this counts as none. It has to be positive. |
| `max_step` | 2 | No step in heel is longer than this. It may be from 0.001° to 90°. |
| `is_symmetric` | false | Set it if the hull is the same on both sides of the plane y = 0. It often saves about a third of the hull's measurements, but it saves some ships [little or nothing](#cost). |

With `is_symmetric`, what's found on one side tells the library where to measure on the other. Only the hull has to be symmetric: the weights, tanks and openings may be anywhere. Each point is still measured where it lies, so the answers are the same within your tolerances, unless the ship could fall by either end.

## What you get

| In the curve | What it holds |
|-|-|
| `points` | It has a point for each requested heel, in your order. Each is solved, or has failed with a reason. |
| `floating` | This is where the ship comes to rest if it's let go upright. It's none if the ship could roll into a gap, even one just beside the rest. |
| `rests` | It lists each resting angle, as stable, unstable, neutral or unknown. |
| `openings` | It says where each opening first goes under, to each side. |
| `gaps` | These are the ranges where the curve couldn't be followed, so that a resting angle may be missing. |
| `track` | It has every point on the way, from port to starboard. |
| `total` | This is the sum of the fixed weights, and their center. |

A ship can balance at several trims at one heel, above all if liquid runs its whole length. On the way out from upright it keeps the trim that it came from, for as long as that one holds it, and its levers and openings follow that trim. It isn't left on a knife edge, which is a trim that balances but that it would fall away from. Both rules have [limits](#trim).

A square or round hull that lolls leans as far in any direction, so it has one neutral rest over a range of heel. If that includes upright, it floats at no heel, with its lean as trim.

A hull that's all under water is solved if it balances within the weight tolerance, and sinks if it's heavier than that.

## Slack tanks

List each tank's liquid by its weight and density, and call `hull_solve_with_tanks` with a second function. That's told which tank, and a position whose `depth` is a level. It measures the points p of that tank with `dot(up, p) <= depth`, in the hull's axes, so the code for your hull may well do for it. To give the buoy a tank, add this above `main`:

```c
// The only tank is a ball of radius 0.5 around the origin.
static hull_ImmersionOrNone measure_tank(void *context, int64_t tank, const hull_Position *at) {
  (void)context, (void)tank;
  double height = fmin(fmax(at->depth + 0.5, 0), 1), below = 0.75 * pow(1 - height, 2) / (1.5 - height);
  hull_Vector center = {-below * at->up.x, -below * at->up.y, -below * at->up.z};
  return (hull_ImmersionOrNone){.is_some = true, .value = {M_PI / 3 * height * height * (1.5 - height), center}};
}
```
Then replace the call of `hull_solve`:
```c
  hull_Tank tanks[] = {{.amount = 0.2, .density = 0.9}};
  ship.tanks = (hull_TankSlice){tanks, 1};
  hull_CurveOrProblem result =
    hull_solve_with_tanks(&ship, (hull_F64Slice){heels, 3}, &settings, measure, NULL, measure_tank, NULL);
```
It now prints `15: 0.094`, `30: 0.182` and `60: 0.315`.

- **Each solved point** has `weight`, the whole ship's weight and center of gravity there. Its `tanks` has each one's `level`, `volume` and `center`, in your order.
- **A tank** may have any shape and place. Spaces that you measure as one tank share one level, as if a pipe joined them. The level may be clear above or below the tank.
- **An empty tank** is never measured, and its level, volume and center are 0. One that's full, within the weight tolerance, acts as a fixed weight at its center, and its level may be anywhere above it.
- **An angle fails** with `tank_too_small`, `tank_not_measured` or `tank_not_leveled`. That's in `outcome.failed.kind`, and the member of the same name has the tank's index. `hull_solve` can't measure a tank, so it fails every angle of a ship that lists any liquid.

## Limits

### Calling it

- **A null function aborts your program,** whether it's for the hull or the tanks, and even if no tank is listed. Call `hull_solve` if you have no function for tanks.
- **A trace of liquid can fail** as `tank_not_leveled`. If a subtraction leaves an amount such as 1e-10, list it as 0.
- **Your geometry has to measure a hull that's all under water, or clear of it.** The first position has the center of gravity at the surface, and if that's refused, the angle fails. So geometry that stops at the deck solves no angle for a barge whose weight is above its deck.
- **It has to measure both sides,** even if you only request one. If it refuses every negative heel, an upright ship gets no `floating`.

### Between two points

The library doesn't look for what comes and goes within one step of heel. A shorter `max_step` is the only remedy.

- **An opening that dips and comes up again can be called dry.** One has been missed while 32 mm under at the default step, and one while 56 mm under at a step of 10°.
- **A pair of resting angles can be missed.** That has put `floating` at -95°, where -30° is right.
- **A fall in trim can be missed,** and the levers after it are then those of the other trim.
- **An angle that your geometry refuses can be missed,** and then leaves no gap.

### Accuracy

- **A point is only as exact as your tolerances.** At 1e-3, an opening's angle can be out by some hundredths of a degree, and a loll of several degrees can pass for a neutral rest upright.
- **Noisy geometry can show a false unstable rest** just beside a true one. That happens about once in 25, when the noise is a fifth of the lever tolerance. So with such geometry, don't take the first unstable rest for the end of stability.
- **A hull that's all under water has an arbitrary depth,** since any would do. The angles at which its openings go under are arbitrary too.

### Trim

- **A point has just one trim.** Where a ship could as well fall by the bow as by the stern, you get either, and an opening that's called dry may be under water at the other. The choice may differ between the two sides, or with `is_symmetric`.
- **A ship that has lost its trim can fall past a narrow range that would hold it,** since it's followed in steps of up to 4° of trim. So a shallow, top-heavy pontoon can be marked `upends` though it has such a range.
- **A knife edge may be kept** if the ship would fall from it by less than 0.01°, or if it has no trimming lever beyond `lever_tolerance` at any trim. One whose lever is smaller than your geometry's own error can't be seen.
- **A hull that's wrongly called symmetric** still gets points that balance, but may be left on a knife edge where its mirror image is stiff in trim.

### Cost

An ordinary ship here is one that's stiff in trim, with exact or finely rounded geometry.

- **The hull** of an ordinary ship is measured 3 to 6 times for each step of a smooth curve.
- **A ship that's soft in trim** is let fall and tipped at each point, which can take 10 to 60 measurements of the hull. Flooded barges, short pontoons, most semi-submersibles and some catamarans are soft in trim.
- **Coarse geometry** can cost far more measurements too.
- **Each tank** of an ordinary ship is measured about 7 to 25 times for each point of the track. A ship that falls to another trim or upends can take over 100.
- **`is_symmetric` promises no fixed saving.** An ordinary ship with the same angles to both sides takes about two thirds of the hull's measurements, but one that's loaded slightly off center has taken up to 0.83 of them. Most semi-submersibles save hardly anything. You also save little if you request one side, or different angles on each. You may save less than a quarter if the curve has only a few steps, the geometry is coarse, the hull is hardly longer than it's wide, or the load makes it trim very differently to each side. Tanks are measured about as often as with it off.

## What's proved

These hold whatever your geometry answers. The claims are on `solve_with_tanks`, in hull.stet, and `solve` returns just what that does. Below, a point has "no lever" if its lever is within `lever_tolerance`.

- **Input.** A call is refused just when its input is bad, and your geometry is then never asked. Bad input is a number that isn't finite, a heel or a setting out of its range, a negative amount of liquid, a density or a total of fixed weights that isn't positive, or a total or a volume that doesn't fit in a double.
- **Answers.** Each requested angle comes back once, in its place, solved or marked failed.
- **Weight.** `total` is the sum of your fixed weights, at their common center. A solved point's `weight` is that plus each liquid's listed amount, at the center that you measured for it. The sums are in doubles, in your order, and their rounding isn't counted in the tolerances.
- **Liquids.** For each tank that isn't empty, a solved point holds just what your geometry measured at that heel and trim and the reported level. That weighs what you listed, within the weight tolerance. The solver checks this each time that it levels a tank. An empty tank has no volume.
- **Balance.** A solved point holds just what your geometry measured in that position, and that balances its `weight` within both tolerances. The solver checks this of each point before it accepts it. Its lever comes from the same measurement and the same center of gravity, and its `up` from its heel and trim.
- **The track** runs from port to starboard, and has each heel once. It holds upright, each requested point, each other point that was solved, and each angle that a full search gave up on.
- **Rests.** A resting angle has no lever, and each point of the track with no lever is in just one rest. A rest is called stable just when, on each side, the track's first point with a lever is within a degree and pushes back, with no failed point between.
- **Gaps** cover each point that failed and the steps on both sides of it, and each step across which the lever changes sign. They cover no other step.
- **Floating.** If there's a floating position, it's a stable or neutral rest with no failed point beside it. From upright to there, no point failed or pushes the ship back. A ship that could roll further to starboard, or into a gap there, isn't said to float short of that.
- **Openings.** An opening is never called dry through a point of the track at which it's under water, or which failed. It's under at the angle where it's said to go under, and that's within 0.001° of upright or of a point where it's dry. It's only called unknown if a point on that side failed.
- **Symmetry.** All of this holds with `is_symmetric` on, even if the hull isn't symmetric. With it off, nothing is kept from one side to use on the other. That on and off give the same answers is only tested.
- **Your geometry**, for the hull or a tank, is never given a depth or an `up` that isn't finite, or an `up` that doesn't follow from the heel and trim. If it returns, the call ends without a panic, unless memory runs out.

What's proved of rests, gaps, floating and openings is about the points of the track, and not about the real ship. [Limits](#limits) says how the two can differ.

The claims have their own formulas for the axes, and share only `sin`, `cos`, the conversion to radians, and the adding and scaling of vectors with the code. They see your geometry through `ask`, in geometry.stet, which makes every call to it.

## What's only tested

The tests check each of these, and no proof covers them.

- The solver finds a balance where there is one, and gives the right reason where it doesn't. A library that marked every angle failed would satisfy the proofs.
- A tank's level is found where there is one, a failure names the right tank, and a full tank acts as a fixed weight.
- Each question goes to the right one of your two functions, and an empty tank is never measured. The second is proved only of `load`, the function that levels the tanks.
- The formulas for the axes mean what this page says, the origin makes no difference, and a refusal names the right input.
- The trim that's found is the one that the ship came from, up to 89°, and it isn't a knife edge, even with the liquids running. Knife edges are told by a slope, measured at the solution or at a guess close to it, if the ship is stiff in trim. Otherwise it's let fall, and tipped each way. With `is_symmetric`, the hull's part of that slope may come from the other side, or from an angle close by, if it leaves stiffness to spare.
- A lever on the track is the real ship's, and not an error in its trim or depth. So a rest that's called stable really pushes the ship back, and a hull that lolls in any direction has one neutral rest.
- A hull that's all under water is solved.
- An ordinary ship keeps to its number of measurements, of the hull and of each tank.
- No step is longer than `max_step`, the track runs far enough, and points are added to close in on each rest and opening.
- Two rests at neighboring points are told apart, and an angle which short steps can't get past leaves a gap if the ship doesn't float there.
- A report on an opening says all that the track shows. The claims would allow a wider span, or a smaller angle for staying dry.
- There's a floating position wherever no gap is in the way.
- `is_symmetric` saves measurements, and gives the same answers.

The tests use the wall-sided formula, a square log, generated barges, and geometry that's coarse, lies or has several trims. Generated ships with tanks are compared with a slow model that only uses bisection, and with themselves when they're called symmetric. The same model tips generated barges with flooded holds, and follows their trim. `floating` is compared with a plain model on every track of seven points. test/caller.c measures the answers again in C, calls from several threads at once, and runs 20,000 tanks, and a million angles, which take a few seconds and 740 MB. test/hosts.sh builds and runs it.

To check it all yourself, run `stet prove --thorough`, and then `stet test --thorough --scripts`.
