// Draws the held-out seasons' accuracy as an SVG picture, for publishing.
import markup
import ./accuracy { Accuracy }

const width = 760
const height = 640
const plot_left = 60
const plot_width = 670
const plot_height = 190
const max_season_labels = 10

const ratings_color = "#0b5cad"
const baseline_color = "#c96a12"

// A line has a value for each season, in percent or as an error, and a gap where there's none.
data Line { label: Text, values: List<F64?> }
data Panel { title: Text, top: Int, ratings: Line, baseline: Line, places: Int, unit: Text }

pub fn draw(accuracy: Accuracy) -> Text {
  tallies = accuracy.seasons.map(season => season.tally)
  winners = Panel {
    title: "Winners picked, of matches that weren't drawn (higher is better)",
    top: 120,
    ratings: Line {
      label: "The ratings' favorite",
      values: tallies.map(tally => in_percent(tally.favorite_rate())),
    },
    baseline: Line {
      label: "Always the home side",
      values: tallies.map(tally => in_percent(tally.home_rate())),
    },
    places: 0,
    unit: "%",
  }

  errors = Panel {
    title: "Mean squared error of the forecasts (lower is better)",
    top: 410,
    ratings: Line { label: "The ratings", values: tallies.map(tally => some(tally.mean_error())) },
    baseline: Line {
      label: "Home advantage alone",
      values: tallies.map(tally => some(tally.mean_baseline_error())),
    },
    places: 2,
    unit: "",
  }

  names = accuracy.seasons.map(season => season.name)
  picture: Html = """
    <svg xmlns="http://www.w3.org/2000/svg" width="{width}" height="{height}" viewBox="0 0 {width} {height}" font-family="sans-serif" font-size="12">
    <rect width="{width}" height="{height}" fill="white"/>
    <text x="20" y="36" font-size="20" font-weight="bold">Accuracy on seasons kept out of the tuning</text>
    {winners.draw(names)}
    {errors.draw(names)}
    </svg>
    """
  "{picture.xml()}\n"
}

fn in_percent(rate: F64?) -> F64? { rate.map(fraction => 100.0 * fraction) }

// The vertical axis, which runs from `low` steps up to `high` steps.
data Axis { step: F64, low: Int, high: Int }

// Returns the finest axis with round steps that covers the values in a few gridlines.
fn Axis.covering(values: [F64], smallest_step: F64) -> Axis {
  least = values.min() else 0.0
  most = values.max() else 0.0
  step = smallest_step
    * ([1.0, 2.0, 5.0, 10.0].first_where(n => most - least <= 5.0 * n * smallest_step) else 20.0)
  low = (least / step).floor().to_int() else panic("rates and errors are finite")
  high = (most / step).ceil().to_int() else panic("rates and errors are finite")
  if low < high {
    Axis { step, low, high }
  } else if low > 0 {
    Axis { step, low: low - 1, high }
  } else {
    Axis { step, low, high: 1 }
  }
}

fn Panel.y(self, axis: Axis, value: F64) -> Int {
  below_top = (F64(axis.high) - value / axis.step) / F64(axis.high - axis.low)
  @top + ((below_top * F64(plot_height)).round().to_int() else panic("an axis has a height"))
}

fn season_x(index: Int, count: Int) -> Int {
  plot_left + plot_width * (2 * index + 1) / (2 * count)
}

fn Panel.draw(self, season_names: [Text]) -> Html {
  values = (@ratings.values + @baseline.values).filter_map(value => value)
  axis = Axis.covering(values, F64(10).powi(-@places))

  var parts = List<Html>()
  parts.push("<text x='20' y='{@top - 42}' font-size='14' font-weight='bold'>{@title}</text>\n")
  for tick in axis.low..=axis.high {
    value = F64(tick) * axis.step
    y = @y(axis, value)
    parts.push(
      "<line x1='{plot_left}' y1='{y}' x2='{plot_left + plot_width}' y2='{y}' stroke='#ddd'/>\n"
    )
    parts.push(
      "<text x='{plot_left - 8}' y='{y + 4}' text-anchor='end'>{value.to_fixed(@places)}{@unit}</text>\n"
    )
  }

  for index in 0..season_names.size by season_names.size.ceil_div(max_season_labels) {
    x = season_x(index, season_names.size)
    parts.push(
      "<text x='{x}' y='{@top + plot_height + 20}' text-anchor='middle'>{season_names[index]}</text>\n"
    )
  }

  parts.push(@draw_line(@baseline, axis, baseline_color, plot_left + 190))
  parts.push(@draw_line(@ratings, axis, ratings_color, plot_left))
  Html.join(parts)
}

fn Panel.draw_line(self, line: Line, axis: Axis, color: Literal, legend_x: Int) -> Html {
  var parts = List<Html>(), previous: (Int, Int)? = none
  parts.push("<rect x='{legend_x}' y='{@top - 28}' width='10' height='10' fill='{color}'/>\n")
  parts.push("<text x='{legend_x + 16}' y='{@top - 19}'>{line.label}</text>\n")
  for index, value in line.values {
    point = value.map(known => (season_x(index, line.values.size), @y(axis, known)))
    if point is some((x, y)) {
      parts.push("<circle cx='{x}' cy='{y}' r='4' fill='{color}'/>\n")
      if previous is some((from_x, from_y)) {
        parts.push(
          "<line x1='{from_x}' y1='{from_y}' x2='{x}' y2='{y}' stroke='{color}' stroke-width='2'/>\n"
        )
      }
    }

    previous = point
  }

  Html.join(parts)
}
