// A study's maps, and their form as ESRI ASCII grids for a GIS.
import ./exposure { Estimate, Figures, Measure }
import ./grid { Grid }
import ./loads { Threshold }
import ./study { Plan, Study }
import ./tables

// What a map shows. A chance has its threshold's index in the plan.
pub type Subject = chance(index: Size, threshold: Threshold) | measure(Measure)

pub fn subjects(plan: Plan) -> List<Subject> {
  var all = List<Subject>()
  for index, threshold in plan.thresholds { all.push(:chance(index, threshold)) }
  for measure in Measure.all { all.push(:measure(measure)) }
  all
}

pub fn Subject.file_stem(self) -> Text {
  match self {
    :chance(_, threshold) => "chance_over_{tables.threshold_text(threshold)}_kg_m2"
    :measure(measure) => measure.name
  }
}

// A map, with an estimate for each of the grid's cells.
pub data Raster { subject: Subject, grid: Grid, estimates: List<Estimate> }

pub fn Raster.new(plan: Plan, found: Study<any Figures>, subject: Subject) -> Raster {
  // A map of chances shows 0 only where a cell is clear.
  claim if subject is :chance(index, _) {
    every cell, estimate in result.estimates {
      if subject.value_to_show(estimate) == 0.0 {
        found.cells[cell].by_threshold()[index].status() == :clear
      }
    }
  }

  claim result.estimates.size == found.cells.size

  estimates = found.cells.map(cell => match subject {
    :chance(index, _) => cell.chance(index)
    :measure(measure) => cell.measure(measure)
  })

  Raster { subject, grid: plan.map, estimates }
}

const no_data = "-9999"

// Someone may load a map without its marks of uncertainty, and would take a load or a chance of 0
// to mean safe. So an uncertain one is left as a gap. An arrival of 0 is the worst there can be.
fn Subject.value_to_show(self, estimate: Estimate) -> F64? {
  claim if self is :measure(:earliest_arrival_minutes) {
    identical(result, estimate.value)
  } else {
    if result is some(value) and value == 0.0 { not estimate.is_uncertain }
  }

  if self is :measure(:earliest_arrival_minutes) { return estimate.value }
  if estimate.is_uncertain and estimate.value == 0.0 { none } else { estimate.value }
}

pub fn Raster.values(self) -> Text {
  @ascii_grid(estimate => {
    value = @subject.value_to_show(estimate) else return no_data
    match @subject {
      :chance(_, _) => value.to_fixed(1)
      :measure(measure) => tables.measure_text(measure, value)
    }
  })
}

// Has 1 where the value is uncertain, and 0 elsewhere.
pub fn Raster.uncertainty(self) -> Text { @ascii_grid(estimate => "{Int(estimate.is_uncertain)}") }

fn Raster.ascii_grid(self, cell_text: fn(Estimate) -> Text) -> Text {
  var text = """
    ncols {@grid.columns}
    nrows {@grid.rows}
    xllcorner {@grid.west}
    yllcorner {@grid.south}
    cellsize {@grid.cell_size}
    NODATA_value {no_data}

    """

  for row in @estimates.chunks(@grid.columns) { text.add("{row.map(cell_text).join(" ")}\n") }
  text
}
