# Reviews

## 2027-01-07, of commit 2597f94

### What I tried
I called the released C library with my own geometry, made of boxes.

- 24,000 drawn barges, catamarans, docks, semi-submersibles and short pontoons, half of them with tanks, to 90° on both sides. I compared each with `is_symmetric` on, with a tenth of the step, and with levers found by bisection. I ran 4,000 of them again at loose and at fine tolerances, and in single precision.
- About 800 angles marked `upends`, against a scan of the trims, and 6,667 hulls that were wrongly called symmetric.
- Millimeters and kilometers, an origin a million units away, a ship that's all under water, a very light one, no heels, repeated and barely different heels, ±360° at the finest step, a call from inside the geometry, and 30,000 openings (28 s, where 1,000 take 0.02 s).

I saw no crash and no wrong lever on the curve.

### Bugs
Both show on a square or round hull that lolls, such as a pontoon or a spar buoy. While its deck stays dry and its bottom wet, it leans by the same amount in any direction. So a whole range of heels has no lever, each at its own trim. The geometry below is exact, the water has density 1, the heels are -60° to 60° by tens, and the settings are the defaults unless it says otherwise.

**1. A rest is called stable though nothing pushes back on one side.**
- Input: a box with x and y from -5 to 5 and z from 0 to 8, and 400 at (0, 0, 4.19).
- Right answer: one neutral rest, from -17.74° to 17.74°. The wall-sided formula gives a lean of 17.745° in any direction, and bisection finds levers under 1e-14 at every heel that I tried in that range. SPEC.md and rule 3 of NOTES.md allow "stable" only if the leverage on both sides pushes back.
- What it did: stable rests at -17.7189° and 17.7189°, an unstable one upright, and `floating` at 17.7189°. With `max_step` 0.05 it gives eleven rests, of which four are stable.
- A round buoy does it too. A prism of 32 sides, with radius 4 and z from 0 to 16, and 400 at (0, 0, 4.61), gets stable rests at ±33.513°. Most weights that I tried on such hulls did get the one neutral rest.

**2. `is_symmetric` changes where such a ship floats, and can float it to port.**
- Input: a box with x and y from -2 to 2 and z from 0 to 6, and 48 at (0, 0, 2.09), with `is_symmetric` on.
- Right answer: the same as with it off, as README.md says, and not to port. The ticket and NOTES.md say that a ship that lolls, and could fall either way, floats to starboard.
- What it did: `floating` is at -38.78°, and there are five rests. With the setting off, it's at +38.78°, and there are three.
- Also: a box with x and y from -6 to 6 and z from 0 to 10, and 720 at (0, 0, 4.96), floats at 0° and is neutral with the setting off. With it on, it floats at 11.495° and is stable.

### For the owner to decide
These look deliberate, but could hurt a user.

1. **A ship that could fall by the bow or by the stern is only followed one way, with no warning.** A box with x from -5 to 5, y from -20 to 20 and z from 0 to 8, with 1600 at (0, 0, 4.2), trims 18.5° by the bow. An opening at (5, 0, 5.5) is under from the start. Its twin at (-5, 0, 5.5) is called dry to ±10°, though the ship could as well have fallen that way.
2. **An opening that dips within one step is called dry, and can be deeper than the 0.8 mm in NOTES.md.** A catamaran has hulls with x from -24 to 24, |y| from 6.65 to 9.5 and z from 0 to 11, a deck with x from -16.8 to 12, y from -9.5 to 9.5 and z from 11 to 13, and 1883 at (-0.9, 0, 5.2). An opening at (21, -9, 14.5) is called dry to 60°, but goes under at 42.37°, by up to 32 mm. On that ship, 27 of 20,000 random openings had a dip missed.
3. **A pair of rests within one step is missed, and `floating` can then be far out.** Two hulls have x from -24 to 24, |y| from 2.1 to 3.5 and z from 0 to 9.5, with 238 at (0, 0.15, 5.8). The ship is said to float at -95.27°. With `max_step` 0.05 it floats at -30.14°, held by a lever of half a millimeter.
4. **A loose `lever_tolerance` hides a small loll.** A box with x from -11 to 11, y from -3 to 3 and z from 0 to 4.5, with 288 at (0.9, 0, 2.5), lolls to 6.35°. With both tolerances at 1e-3, it floats upright, and is neutral.
5. **The weight tolerance doesn't apply to a hull that's all under water.** A box with x from -20 to 20, y from -5 to 5 and z from 0 to 8 displaces 3200. With 3200.3 at (0, 0, 3) and both tolerances at 1e-3, every angle is marked `sinks`, though it balances within the tolerance. So does 3200.0016 at the defaults. A submarine's weight has to be rounded down.
6. **A load that's both forward and a little to one side loses the saving of `is_symmetric`.** The same box, with 2200 at (3, 0.2, 3), takes 80% of the measurements, and with 2600 it takes 99%. The ticket asks for 75% on an ordinary curve.
7. **A tank of two spaces, one at each end of the ship, can be dear.** Two catamarans that had one measured a tank about 41 times for each point of the track, where README.md says 7 to 25 for an ordinary curve.
8. **Geometry with limits loses `floating`.** It's none for an upright barge if negative heels are refused, or if the geometry stops at the deck and the weight is above that. A gap is reported in both cases.

A small thing: an opening that's under when upright has `goes_under_at` of -0.0 to port, which C prints as `-0.00`.

## 2027-01-07, a second review, of commit 1dd035b

### What I tried
I called the released C library with my own meshes, and looked where the first review didn't: at the trim as well as the lever, past 90°, at longer steps, and at other shapes.

- About 23,000 drawn ships, to 180° on both sides: shaped hulls, keels, deckhouses, trimarans and proas, long and short. 6,000 of them had joined tanks, or liquid from end to end. I compared steps of 0.2°, 2°, 5° and 10°, and `is_symmetric` on and off, and checked those 6,000 for knife edges by bisection.
- 160,000 barges loaded at or near the middle, most with a flooded hold, against a finer step. 10,000 ships whose weight was placed for a known metacentric height, from 2 mm to 0.2 m and of either sign.
- Tanks that are all but empty, all but full, just too full, or filled into a vent pipe. Tolerances down to 1e-16, a center that's not a number where there's no volume, the measurements that tanks take and that `is_symmetric` saves, and a run under valgrind.

Ships with no tanks, or with ordinary ones, showed nothing new. Both bugs below are rare, and I saw them only with liquid that runs the ship's length, as in a flooded hold.

### Bugs
The geometry is exact, the water and the liquids have density 1, the heels are -60° to 60° by tens, and the settings are the defaults unless it says otherwise. No call below reported a gap. The numbers go on from the first review's.

**3. A ship is moved from a trim that still holds it to the opposite one, so an opening that goes under is called dry.**
- Input: a box with x from -23 to 23, y from -6 to 6 and z from 0 to 3, and a deckhouse with x from -4 to 4, y from -5 to 5 and z from 3 to 6. A fixed 975 is at (0, 0, 2.3). One tank is the whole box, and holds 255. An opening is at (23, 0, 4).
- Right answer: the opening goes under at 40.50°, as it does with `max_step` 0.25. The track has the ship fall by the bow at 37.9°, and that trim lasts to 60°. NOTES.md says that a ship keeps the trim that it came from, for as long as that one lasts.
- What it did: the trim is +0.33° at 38°, -0.96° at 40° and -4.40° at 60°. The opening is called dry to 60°, on both sides.
- Also: a box with x from -15 to 15, y from -5 to 5 and z from 0 to 4, with 701 at (0, 0, 1.7). One tank is the whole box, and holds 209. Openings are at (15, 0, 5) and (-15, 0, 5). The trim is +0.578° at 49.9994° and -0.583° at 50°, where bisection finds that +0.583° still holds. Both openings are said to go under by 50°, though at either trim one stays dry to 60°. With `is_symmetric` on, the stern's is dry to 60° to starboard and goes under at 50° to port, so the setting changes the answer here too. examples/mesh.c gives the same.
- It doesn't take a ship that's the same at both ends. A box with x from -24 to 24, y from -4 to 4 and z from 0 to 6 has 817 at (0.001, 0, 2.8). One tank is all of it below z = 4, and holds 1053. With `max_step` 5, the trim goes from +3.94° at 35° to -1.18° at 40°. Bisection follows it smoothly to +1.25°.

**4. A knife edge in trim is accepted, and can be called a stable rest.**
- Input: a box with x from -28 to 28, y from -6 to 6 and z from 0 to 4.5, with 729.73 at (0, 0, 3.3). The first tank holds 1.75 in two spaces with z from 0 to 3.5: one with x from 2 to 7 and y from 5 to 6, and one with x from -7 to -2 and y from -6 to -5. The second is all of the box above z = 1, and holds 23.52.
- Right answer: upright isn't a stable rest. Level trim is a knife edge there, which NOTES.md says isn't accepted. The ship falls to a trim of ±0.082°, where its lever is 50 times the tolerance, and lolls to 0.80°.
- What it did: upright has trim 0, and is the only rest. It's called stable, and the ship floats there. The points beside it, at -0.01° and 0.01°, have opposite trims.
- Also: a box with x from -18 to 18, y from -5 to 5 and z from 0 to 2.5, with 185 at (0, 0, 1.7). One tank is all of it from z = 0.5 to 1.5, and holds 79. With heels from 0° to 180° by tens, 180° is solved with trim 0, though at 0.1° a lever of 0.0009 tips it further. The right trim is 0.75°, which the track has at 179.99° and at 180.01°.
- 31 of the 6,000 ships had a requested point on a knife edge. All but that last one would fall by about 0.1° or less.

### For the owner to decide
1. **A fall in trim within one step is missed, and the levers after it are then wrong.** NOTES.md names only openings and rests as what a step can miss. A box with x from -26 to 26, y from -4.5 to 4.5 and z from 0 to 8.5 has a deckhouse with x from -16 to -4, y from -3 to 3 and z from 8.5 to 12, and 2212.3 at (-0.1, 0, 5.7). One tank has x from -7 to 7, |y| from 3.5 to 4.5 and z from 0 to 5.5, and holds 7.7. Another is all of the box below z = 6, and holds 948. At 46.18° the ship falls to 30° of trim, and its lever at 50° is -0.427. With `max_step` 5 and no openings, that's -0.718 at 1.9° of trim, with no gap.
2. **A null `measure_tank` aborts the caller's program,** even if the ship lists no tanks. `hull_solve_with_tanks` prints just `hull: Host`. README.md doesn't say that it mustn't be null.
3. **A trace of liquid, as a subtraction can leave, loses `floating`.** A box with x from -20 to 20, y from -5 to 5 and z from 0 to 8 has 1600 at (0, 0, 3). A tank with x from -10 to 10, y from -4 to 4 and z from 1 to 4 holds 1e-10 or less, of density 0.9. Upright fails with `tank_not_leveled`, and there's a gap and no rest. 0 and 1e-8 are both solved.
4. **A hull that's all under water gets an arbitrary depth, and its openings' angles follow that.** The same box with no tank, and 3200 at (0.2, 0, 3), has a snorkel at (0, 0, 14). It's said to go under at 17.29° to starboard and 16.39° to port, though the ship is symmetric. Nothing says that any greater depth would balance too.
5. **A curve to just ±30° can miss the saving of `is_symmetric`.** 36 of 722 ordinary ships, loaded on the centerline, took over 75% of the measurements, and the worst took 78%. None did to ±60°.
