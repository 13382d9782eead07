// The sizes that the marks are drawn to, in the map's units. labels.stet makes room by the same
// ones.

// The ground under each kind of place. A stand's is an uneven ring, a little wider than it's high.
pub const stand_radius = 39.0
pub const mill_radius = 35.0
pub const junction_radius = 16.0

// A bridge's round sign.
pub const bridge_radius = 17.0

// A switch's plate. A bare one has just its track, and any words begin where that one would end.
pub const switch_height = 26.0
pub const bare_switch_width = 36.0
