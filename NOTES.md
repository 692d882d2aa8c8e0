# Notes

## Rules that must always hold
1. Every point that I'm given balances the whole weight and the buoyancy within my tolerances, both vertically and fore and aft, by what my own geometry measured at that very position. The whole weight is the fixed weights plus each liquid's listed weight at its measured center, and the point's lever is taken from that same center of gravity.
2. Each angle that I ask for comes back exactly once for each request, in my order, either solved or marked failed.
3. A resting angle is called stable only if the ship really is pushed back toward it, close by on both sides.
4. An opening is never called dry through an angle at which it was found under water, or which couldn't be solved.
5. Whatever my geometry answers, for the hull or a tank, the call ends, and doesn't crash my program.
6. At every solved point, no liquid is gained or lost: what I measured in each tank, at that very heel and trim and the reported level, weighs what I listed, within the weight tolerance as a fraction of that amount.
7. With `is_symmetric` off, nothing is borrowed from the other side. With it on, no point is copied from there, so the two sides needn't agree bit for bit, and an angle that my geometry refuses on one side fails on just that side.
8. A ship keeps the trim that it came from while that one holds it, and is never left on a knife edge, within the limits that README.md gives.

## Other rules

### Input
- The hull heels about its own fore-and-aft axis, and then trims about the horizontal axis across it.
- An angle that's requested twice gets the same answer both times.
- A fixed weight may be negative, for an item that's removed.
- An opening that goes under doesn't change the curve.
- A refusal names the first bad tank, even if that's empty. A whole weight that overflows is `bad_total_weight`, and a displaced volume that does is `bad_density`.

### The track
- The curve is followed outward from upright. It goes past the requested angles until a ship that's let go upright would have stopped, and past a resting angle at either end, so a call with no heels still finds `floating`. It stops once it's beyond 360°, and a rest at that very end isn't called stable. Resting angles and openings are reported for all that was followed.
- A step that gives trouble is halved, down to 0.01°, and a full search then decides the angle that it couldn't reach. Each such search makes that limit four times as long, for the rest of the step.

### Rests and floating
- A range of heel with no lever is one rest. That's at upright if the range includes it, and otherwise at its point with the smallest lever. Levers under a sixteenth of the tolerance count as equal, and the point that's closest to upright then wins.
- Two neighboring points with no lever may be different resting angles, so a point between them is solved. That's skipped if they're within 0.02°, or if both levers have the same sign and are over half the tolerance.
- A lever that only touches the tolerance is a resting angle, and is called unstable. One that changes sign within 1e-11° and is never zero has jumped. That's a gap, and not a resting angle.
- A rest whose one side couldn't be solved is still in `rests`. It's called unknown, unless its other side pushes the ship away.
- `floating` is for a ship that rolls slowly, and doesn't overshoot. One that lolls, and could fall either way, floats to starboard, unless the trim that it fell to upright gives it a lever to port. If a gap is in the way there, `floating` is none, even if the ship has a rest to port.

### Depth and trim
- A ship is marked `sinks` if it's still too heavy, by more than the weight tolerance, with its center of gravity a million times the cube root of its volume below the surface.
- A trim holds the ship if a push of 0.005° either way doesn't tip it further, however narrow the range that holds it. If the lever that pushes it back is within the tolerance, and hasn't doubled by 0.025°, a full search pushes harder, and the first lever beyond the tolerance decides.
- A falling ship's steps in trim shorten as its trimming lever does, down to 0.005°, and as it nears level. It can only fall through a range that holds it if that's narrower than the step. If it falls past 89° it's marked `upends`, even if a trim that it didn't fall into would hold it, and the next angle starts level.

### Tanks
- A liquid runs fore and aft as well as sideways, and a trim that it would tip the ship away from is a knife edge like any other.
- A liquid that fills a tank's lower space, within the weight tolerance, may be reported as filling just that space, as in a full tank.
- Nonsense from a tank counts as no measurement, as it does from the hull. One answer like that ends the search for that level. The liquid is never frozen or left out instead. If several tanks are at fault, the first that's met is named.
- A tank is too small if it still hasn't room a million times the cube root of the ship's volume above where its search started. It counts as not measured if it still holds too much that far below. The first search starts at the center of the fixed weights.
