// What the readers of the input files share.

// An input that can't be used, and the reason in words for the user.
pub data BadInput { reason: Text }

// A distance east or north in a projected coordinate system, such as UTM, in meters.
pub type Coordinate = F64 where -1e8 <= it <= 1e8, "must be a coordinate in meters"
