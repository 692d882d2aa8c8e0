# Notes

## Open questions about the spec
- **Which trim axis?** The spec doesn't say. The hull heels about its own fore-and-aft axis, and then trims about the horizontal axis across it, freely at each angle.
- **An angle that's requested twice.** "Exactly once" is taken as once for each request, so the answers line up with the caller's array. Both get the same answer.
- **Upright is always the start.** An opening can go under before the first requested angle, and a ship can list away from all of them. So the curve is followed outward from upright, and resting angles and openings are reported for all that was followed, which can be more than was requested.

## Rules that must always hold
1. Every point that I'm given balances weight and buoyancy within my tolerances, both vertically and fore and aft, by what my own geometry measured at that very position.
2. Each angle that I ask for comes back exactly once, in my order, either solved or marked failed.
3. A resting angle is called stable only if the leverage close by on both sides pushes back toward it.
4. An opening is never called dry through an angle at which it was found under water, or which couldn't be solved.
5. Whatever my geometry answers, the call ends, and doesn't crash my program.
