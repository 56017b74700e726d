// Draws a map as an SVG picture, over shaded relief and with the towns and roads.
import markup
import ./grid { Grid, Point }
import ./legend { Legend }
import ./places { Place }
import ./rasters { Raster }
import ./study { Plan, Series }
import ./summary
import ./terrain { Terrain }

// The layout, in pixels. The map's longer side is `map_side`, and the legend is to its right.
const map_side = 800.0
const margin = 20.0
const title_height = 64.0
const legend_width = 190.0
const legend_height = 290.0

// The room that's allowed for a place's name.
const label_width = 120.0
const label_height = 20.0

const sea_color = "#d5e6f0"
const land_colors: List<Text> = ["#b4b2aa", "#c8c6be", "#dcdad2", "#ecebe4", "#f6f5f0", "#ffffff"]

// Where the map is on the page.
type Frame { map: Grid, pixels_per_meter: F64 }

fn Frame.new(map: Grid) -> Frame {
  Frame { map, pixels_per_meter: map_side / max(map.width(), map.height()) }
}

fn Frame.width(self) -> F64 { (@map.width() * @pixels_per_meter).round_to(1) }
fn Frame.height(self) -> F64 { (@map.height() * @pixels_per_meter).round_to(1) }

fn Frame.pixel(self, point: Point) -> (F64, F64) {
  x = (point.x - @map.west) * @pixels_per_meter
  y = (@map.south + @map.height() - point.y) * @pixels_per_meter
  (x.round_to(1), y.round_to(1))
}

// Returns an SVG path around the chosen cells of a grid that covers the frame. It has a rectangle
// for each unbroken stretch of a row.
fn Frame.outline(self, grid: Grid, is_chosen: fn(Size) -> Bool) -> Text {
  side = grid.cell_size * @pixels_per_meter
  var path = ""
  for row in 0..grid.rows {
    var start = 0
    for column in 0..=grid.columns {
      if column < grid.columns and is_chosen(row * grid.columns + column) { continue }
      if column > start {
        (left, right) = ((F64(start) * side).round_to(2), (F64(column) * side).round_to(2))
        (top, bottom) = ((F64(row) * side).round_to(2), (F64(row + 1) * side).round_to(2))
        path.add("M{left} {top}H{right}V{bottom}H{left}Z")
      }

      start = column + 1
    }
  }

  path
}

pub fn draw(plan: Plan, series: [Series], raster: Raster) -> Text {
  frame = Frame.new(raster.grid)
  key = Legend.new(raster.subject)
  width = frame.width() + legend_width + 3.0 * margin
  page_width = max(width, 600.0)  // The title needs this much, however narrow the map is.
  page_height = title_height + max(frame.height(), legend_height) + margin
  page: Html = """
    <svg xmlns="http://www.w3.org/2000/svg" width="{page_width}" height="{page_height}" font-family="sans-serif" font-size="13">
    <defs><pattern id="hatch" width="6" height="6" patternUnits="userSpaceOnUse" patternTransform="rotate(45)"><rect width="1.2" height="6" fill="#444444"></rect><rect x="1.2" width="1" height="6" fill="#ffffff"></rect></pattern></defs>
    <rect width="{page_width}" height="{page_height}" fill="#ffffff"></rect>
    <text x="{margin}" y="30" font-size="20" font-weight="bold">{key.title}</text>
    <text x="{margin}" y="50" fill="#555555">{summary.size_text(plan, series)}, seed {plan.seed}, cells of {plan.cell_size} m. North is up.</text>
    <g transform="translate({margin} {title_height})">
    {relief(frame, plan.terrain)}
    {ash(frame, raster, key)}
    <rect width="{frame.width()}" height="{frame.height()}" fill="none" stroke="#555555"></rect>
    {landmarks(frame, plan.places, series.map(own => own.eruption.vent()))}
    </g>
    <g transform="translate({frame.width() + 2.0 * margin} {title_height})">
    {swatches(key)}
    {scale_bar(frame)}
    </g>
    </svg>

    """

  page.xml()
}

// Shades the ground as if it were lit from the northwest, more finely than most maps' cells.
fn relief(frame: Frame, land: Terrain) -> List<Html> {
  split = max(200 / max(frame.map.columns, frame.map.rows), 1)
  grid = Grid {
    ..frame.map,
    cell_size: frame.map.cell_size / F64(split),
    columns: frame.map.columns * split,
    rows: frame.map.rows * split,
  }

  reach = max(grid.cell_size, land.grid.cell_size)
  shades: List<Int?> = List.filled_by(grid.cell_count(), cell => {
    here = grid.center(cell)
    if land.elevation(here) == 0.0 { return none }
    lit_side = land.elevation(Point { x: here.x - reach, y: here.y + reach })
    far_side = land.elevation(Point { x: here.x + reach, y: here.y - reach })
    (3.5 + 7.0 * (far_side - lit_side) / reach).to_int_clamped(0, land_colors.size - 1)
  })

  var parts: List<Html> = [filled(frame.outline(grid, cell => shades[cell] is none), sea_color)]
  for shade, color in land_colors {
    parts.push(filled(frame.outline(grid, cell => shades[cell] == shade), color))
  }

  parts
}

fn filled(path: Str, color: Str) -> Html {
  "<path d='{path}' fill='{color}' shape-rendering='crispEdges'></path>\n"
}

fn ash(frame: Frame, raster: Raster, key: Legend) -> Html {
  bands = raster.estimates.map(estimate => key.band_of(estimate.value))
  var colored = List<Html>()
  for at, band in key.bands {
    colored.push(filled(frame.outline(raster.grid, cell => bands[cell] == at), band.color))
  }

  uncertain = frame.outline(raster.grid, cell => raster.estimates[cell].is_uncertain)
  "<g opacity='0.85'>{colored}</g><path d='{uncertain}' fill='url(#hatch)'></path>"
}

// Each mark has a white edge, so that it shows on any color.
fn landmarks(frame: Frame, listed: [Place], vents: [Point]) -> List<Html> {
  var lines = List<Html>(), marks = List<Html>()
  for place in listed {
    match place.kind {
      :road => {
        for line in place.lines { lines.push(road(line.map(point => frame.pixel(point)))) }
      }
      :town => {
        (x, y) = frame.pixel(place.lines[0][0])
        marks.push("<circle cx='{x}' cy='{y}' r='4.5' fill='#000000' stroke='#ffffff'></circle>")
      }
    }

    marks.push(label(frame, place))
  }

  for vent in vents {
    (x, y) = frame.pixel(vent)
    marks.push("<path d='M{x} {y}m0 -9l8 14h-16Z' fill='#ffffff' stroke='#000000'></path>")
  }

  lines + marks
}

fn road(pixels: [(F64, F64)]) -> Html {
  points = pixels.map(((x, y)) => "{x},{y}").join(" ")
  """
    <polyline points="{points}" fill="none" stroke="#ffffff" stroke-width="3.5"></polyline>
    <polyline points="{points}" fill="none" stroke="#222222" stroke-width="1.5"></polyline>
    """
}

// A name goes above its point and to the right, but moves to the left near the legend. What's left
// of a cut road may only graze the map or hug its edge, so its name keeps to the side that's toward
// the map's middle, and goes below rather than near the title.
fn label(frame: Frame, place: Place) -> Html {
  (x, y) = frame.label_point(place)
  room_needed = if place.is_cut { frame.width() / 2.0 } else { label_width }
  (anchor, shift) = if x > frame.width() - room_needed { ("end", -8) } else { ("start", 8) }
  drop = if place.is_cut and y < label_height { 16 } else { -6 }
  style = if place.kind == :road { "italic" } else { "normal" }
  """
    <text x="{x.round()}" y="{y.round()}" dx="{shift}" dy="{drop}" text-anchor="{anchor}" font-style="{style}" stroke="#ffffff" stroke-width="3" stroke-linejoin="round" paint-order="stroke">{place.name}</text>

    """
}

// A road's name keeps away from its ends, which are usually at towns. A cut road's first line may
// be a scrap, so it's named beside its longest.
fn Frame.label_point(self, place: Place) -> (F64, F64) {
  match place.kind {
    :town => @pixel(place.lines[0][0])
    :road if place.is_cut => {
      longest = place.lines.max_by(line => length_of(line)) else panic("a road has a line")
      @center_of_middle_stretch(longest)
    }
    :road => @center_of_middle_stretch(place.lines[0])
  }
}

// The middle stretch goes by the count of a line's points, and not by its length.
fn Frame.center_of_middle_stretch(self, line: [Point]) -> (F64, F64) {
  (from, to) = (@pixel(line[line.size / 2 - 1]), @pixel(line[line.size / 2]))
  ((from.0 + to.0) / 2.0, (from.1 + to.1) / 2.0)
}

fn length_of(line: [Point]) -> F64 {
  var meters = 0.0
  for at in 1..line.size {
    meters += (line[at].x - line[at - 1].x).hypot(line[at].y - line[at - 1].y)
  }

  meters
}

fn swatches(key: Legend) -> List<Html> {
  var entries = key.bands.map(band => (band.color, band.label))
  entries.push(("none", key.blank))
  entries.push(("url(#hatch)", "uncertain"))

  var parts = List<Html>()
  for at, (fill, meaning) in entries {
    parts.push("""
      <rect y="{at * 28}" width="26" height="20" fill="{fill}" fill-opacity="0.85" stroke="#555555"></rect>
      <text x="34" y="{at * 28 + 15}">{meaning}</text>

      """)
  }

  parts
}

// The longest bar of 1, 2 or 5 times a power of ten meters that fits under the legend.
fn scale_bar(frame: Frame) -> Html {
  longest = 160.0 / frame.pixels_per_meter
  power = 10.0.pow(longest.log10().floor())
  meters = power * ([5.0, 2.0].first_where(digit => digit * power <= longest) else 1.0)
  length = if meters < 1000.0 { "{meters.round_to(1)} m" } else { "{(meters / 1000.0).round()} km" }
  """
    <rect y="260" width="{(meters * frame.pixels_per_meter).round_to(1)}" height="5" fill="#222222"></rect>
    <text y="282">{length}</text>
    """
}
