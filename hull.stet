// Finds how a ship floats, and follows its righting lever as it heels. The caller keeps the hull's
// shape, and is only asked for the volume that's under water and its center.

must not panic

import ./task { Settings }

// Returns settings that suit a ship that's measured in meters.
export fn default_settings() -> Settings { Settings {} }
