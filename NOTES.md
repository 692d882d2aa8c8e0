# Notes

## Rules that must always hold
1. Every point that I'm given balances weight and buoyancy within my tolerances, both vertically and fore and aft, by what my own geometry measured at that very position.
2. Each angle that I ask for comes back exactly once, in my order, either solved or marked failed.
3. A resting angle is called stable only if the ship really is pushed back toward it, close by on both sides.
4. An opening is never called dry through an angle at which it was found under water, or which couldn't be solved.
5. Whatever my geometry answers, for the hull or a tank, the call ends, and doesn't crash my program.
6. At every solved point, no liquid is gained or lost: what I measured in each tank, at that very heel and trim and the reported level, weighs what I listed, within the weight tolerance as a fraction of that amount.
7. Every solved point balances the fixed weights plus each liquid's listed weight at its measured center, and its lever is taken from that same center of gravity.
8. With `is_symmetric` off, nothing is borrowed from the other side.
9. A ship keeps the trim that it came from while that one holds it, and is never left on a knife edge, within the limits that README.md gives.

## Other rules
- The hull heels about its own fore-and-aft axis, and then trims about the horizontal axis across it, freely at each angle.
- An angle that's requested twice comes back once for each request, so the answers line up with the caller's array. Both get the same answer.
- The curve is always followed outward from upright. Resting angles and openings are reported for all that was followed, which can be more than was requested.
- A ship doesn't float at a rest whose one side couldn't be solved, since it might capsize to that side. `floating` is none, and the rest is still in `rests`, as unknown. So geometry that refuses every negative heel gets no `floating` for an upright ship.
- A lever that only touches the tolerance is a resting angle, and is called unstable. So noisy geometry can show a false one just beside a true rest: about one in 25, when the noise is a fifth of the tolerance. A caller shouldn't then take the first unstable rest for the end of stability.
- The geometry has to measure a hull that's all under water, or clear of it. The first position has the center of gravity at the surface, and if that's refused, the angle fails. So geometry that stops at the deck solves no angle for a barge whose weight is above its deck.
- The library doesn't look for what comes and goes within one step, and `max_step` is the only remedy. So an opening that dips and comes up again can be called dry. Of 30,000 random openings, 2 were missed at the default step, at most 0.8 mm under, and 15 at 10°, up to 56 mm under. A pair of resting angles can be missed in the same way.
- Heels may be from -360° to 360°, and `max_step` from 0.001° to 90°. Anything else, or any number that isn't finite, refuses the whole call before the geometry is asked.
- A fixed weight may be negative, for an item that's removed, if the fixed weights' total is positive. An opening that goes under doesn't change the curve.
- The track goes past the requested angles until a ship that's let go upright would have stopped, and past a resting angle at either end. It stops once it's beyond 360°, and a rest at that very end isn't called stable. So the geometry is asked about negative heels even if none is requested, and with no heels at all the call still finds `floating`.
- `floating` is for a ship that rolls slowly, and doesn't overshoot.
- A ship that lolls, and could fall either way, is reported floating to starboard, unless the trim that it fell to upright gives it a lever to port. If a gap is in the way there, `floating` is none, even if the ship has a rest to port.
- A trim holds the ship if a push of 0.005° either way doesn't tip it further, however narrow the range that holds it. If the lever that pushes it back is within the tolerance, and hasn't doubled by 0.025°, a full search pushes harder, and the first lever beyond the tolerance decides. A ship that falls past 89° of trim is marked `upends`, even if another trim that it didn't fall into would hold it. The next angle starts level.
- A falling ship is followed in steps of 0.005° to 4° of trim, which shorten as its trimming lever does, and as it nears level. It can fall through a range of trim that holds it only if that's narrower than the step.
- A ship is marked `sinks` if it's still too heavy, by more than the weight tolerance, with its center of gravity a million times the cube root of its volume below the surface.
- A step that gives trouble is halved, down to 0.01°, and a full search then decides the angle that it couldn't reach. Each such search makes that limit four times as long, for the rest of the step.
- A range of heel with no lever is one rest. That's at upright if the range includes it, and otherwise at its point with the smallest lever. Levers under a sixteenth of the tolerance count as equal, and the point that's closest to upright then wins.
- Two neighboring points with no lever may be different resting angles, so a point between them is solved. That's skipped if they're within 0.02°, or if both levers have the same sign and are over half the tolerance.
- A lever that changes sign within 1e-11° and is never zero has jumped. That's a gap, and not a resting angle.
- A liquid runs fore and aft as well as sideways, and a trim that it would tip the ship away from is a knife edge like any other.
- A liquid that fills a tank's lower space, within the weight tolerance, may be reported as filling just that space, as in a full tank.
- Nonsense from a tank counts as no measurement, as it does from the hull. One answer like that ends the search for that level. The liquid is never frozen or left out instead. If several tanks are at fault, the first that's met is named.
- A tank is too small if it still hasn't room a million times the cube root of the ship's volume above where its search started. It counts as not measured if it still holds too much that far below. The first search starts at the center of the fixed weights.
- A refusal names the first bad tank, even if that's empty. A whole weight that overflows is `bad_total_weight`, and a displaced volume that does is `bad_density`.
- `is_symmetric` is only about the hull's shape. The weights, tanks and openings may be anywhere, and the two sides of the curve then differ as they do with it off.
- With `is_symmetric` on, rules 1 and 6 still hold, so no point is copied from the other side. The mirror image only says where to measure, and how stiff the hull is in trim. So the two sides agree within the tolerances, and not bit for bit, and an angle that the geometry refuses on one side fails on just that side.
- A hull that's wrongly called symmetric still gets points that balance. But a knife edge in trim may be missed, if the mirror image is stiff there.
- An ordinary ship, for the budgets of measurements, is one that's stiff in trim, with exact or finely rounded geometry.
