# Reviews

## 2027-01-07, of commit 2597f94

### What I tried
I called the released C library with my own geometry, made of boxes.

- 24,000 drawn barges, catamarans, docks, semi-submersibles and short pontoons, half of them with tanks, to 90° on both sides. I compared each with `is_symmetric` on, with a tenth of the step, and with levers found by bisection. I ran 4,000 of them again at loose and at fine tolerances, and in single precision.
- About 800 angles marked `upends`, against a scan of the trims, and 6,667 hulls that were wrongly called symmetric.
- Millimeters and kilometers, an origin a million units away, a ship that's all under water, a very light one, no heels, repeated and barely different heels, ±360° at the finest step, a call from inside the geometry, and 30,000 openings (28 s, where 1,000 take 0.02 s).

I saw no crash and no wrong lever on the curve.

### Bugs
Both show on a square or round hull that lolls, such as a pontoon or a spar buoy. While its deck stays dry and its bottom wet, it leans by the same amount in any direction. So a whole range of heels has no lever, each at its own trim. The geometry below is exact, the water has density 1, the heels are -60° to 60° by tens, and the settings are the defaults unless it says otherwise.

**1. A rest is called stable though nothing pushes back on one side.**
- Input: a box with x and y from -5 to 5 and z from 0 to 8, and 400 at (0, 0, 4.19).
- Right answer: one neutral rest, from -17.74° to 17.74°. The wall-sided formula gives a lean of 17.745° in any direction, and bisection finds levers under 1e-14 at every heel that I tried in that range. SPEC.md and rule 3 of NOTES.md allow "stable" only if the leverage on both sides pushes back.
- What it did: stable rests at -17.7189° and 17.7189°, an unstable one upright, and `floating` at 17.7189°. With `max_step` 0.05 it gives eleven rests, of which four are stable.
- A round buoy does it too. A prism of 32 sides, with radius 4 and z from 0 to 16, and 400 at (0, 0, 4.61), gets stable rests at ±33.513°. Most weights that I tried on such hulls did get the one neutral rest.

**2. `is_symmetric` changes where such a ship floats, and can float it to port.**
- Input: a box with x and y from -2 to 2 and z from 0 to 6, and 48 at (0, 0, 2.09), with `is_symmetric` on.
- Right answer: the same as with it off, as README.md says, and not to port. The ticket and NOTES.md say that a ship that lolls, and could fall either way, floats to starboard.
- What it did: `floating` is at -38.78°, and there are five rests. With the setting off, it's at +38.78°, and there are three.
- Also: a box with x and y from -6 to 6 and z from 0 to 10, and 720 at (0, 0, 4.96), floats at 0° and is neutral with the setting off. With it on, it floats at 11.495° and is stable.

### For the owner to decide
These look deliberate, but could hurt a user.

1. **A ship that could fall by the bow or by the stern is only followed one way, with no warning.** A box with x from -5 to 5, y from -20 to 20 and z from 0 to 8, with 1600 at (0, 0, 4.2), trims 18.5° by the bow. An opening at (5, 0, 5.5) is under from the start. Its twin at (-5, 0, 5.5) is called dry to ±10°, though the ship could as well have fallen that way.
2. **An opening that dips within one step is called dry, and can be deeper than the 0.8 mm in NOTES.md.** A catamaran has hulls with x from -24 to 24, |y| from 6.65 to 9.5 and z from 0 to 11, a deck with x from -16.8 to 12, y from -9.5 to 9.5 and z from 11 to 13, and 1883 at (-0.9, 0, 5.2). An opening at (21, -9, 14.5) is called dry to 60°, but goes under at 42.37°, by up to 32 mm. On that ship, 27 of 20,000 random openings had a dip missed.
3. **A pair of rests within one step is missed, and `floating` can then be far out.** Two hulls have x from -24 to 24, |y| from 2.1 to 3.5 and z from 0 to 9.5, with 238 at (0, 0.15, 5.8). The ship is said to float at -95.27°. With `max_step` 0.05 it floats at -30.14°, held by a lever of half a millimeter.
4. **A loose `lever_tolerance` hides a small loll.** A box with x from -11 to 11, y from -3 to 3 and z from 0 to 4.5, with 288 at (0.9, 0, 2.5), lolls to 6.35°. With both tolerances at 1e-3, it floats upright, and is neutral.
5. **The weight tolerance doesn't apply to a hull that's all under water.** A box with x from -20 to 20, y from -5 to 5 and z from 0 to 8 displaces 3200. With 3200.3 at (0, 0, 3) and both tolerances at 1e-3, every angle is marked `sinks`, though it balances within the tolerance. So does 3200.0016 at the defaults. A submarine's weight has to be rounded down.
6. **A load that's both forward and a little to one side loses the saving of `is_symmetric`.** The same box, with 2200 at (3, 0.2, 3), takes 80% of the measurements, and with 2600 it takes 99%. The ticket asks for 75% on an ordinary curve.
7. **A tank of two spaces, one at each end of the ship, can be dear.** Two catamarans that had one measured a tank about 41 times for each point of the track, where README.md says 7 to 25 for an ordinary curve.
8. **Geometry with limits loses `floating`.** It's none for an upright barge if negative heels are refused, or if the geometry stops at the deck and the weight is above that. A gap is reported in both cases.

A small thing: an opening that's under when upright has `goes_under_at` of -0.0 to port, which C prints as `-0.00`.
