// What the readers of the input files share.
import csv

// An input that can't be used, and the reason in words for the user.
pub data BadInput { reason: Text }

// A distance east or north in a projected coordinate system, such as UTM, in meters.
pub type Coordinate = F64 where -1e8 <= it <= 1e8, "must be a coordinate in meters"

pub type Name = Text where not it.is_blank(), "can't be blank"

// Reads a CSV table that has a header and at least one row. Other columns than T's are ignored.
pub fn read_rows<T: csv.Csv + Owned>(text: Str) -> List<T> {
  rows = csv.decode<T>(text, ',', csv.RecordOptions { trim_cells: true }) catch e {
    fail BadInput { reason: "{e}" }
  }

  if rows.is_empty() { fail BadInput { reason: "the table has no rows" } }
  rows
}
