// A chart of how many players have an item as the chests go by. The lines are drawn with floats,
// and the wait that's marked is the exact one.
import ../rules/figures
import ../rules/guarantee { Deadline }
import ../rules/report { Line }
import ../rules/wait { Luck, chests_needed_by }

const left = 40.0
const right = 350.0
const top = 10.0
const bottom = 160.0
const most_points = 100

pub view WaitCurve(line: Line, before: Line, luck: Luck) {
  live deadline = line.guarantee?.deadline
  live has_changed =
    before.odds.chance != line.odds.chance or before.guarantee?.deadline != @deadline
  live last_chest = chests_needed_by(line.odds.chance, :one_in_100, @deadline)
  live span = figures.wait_as_float(@last_chest)
  live mark_x = x_of(figures.wait_as_float(line.wait), @span)
  live mark_y =
    y_of(share_served(line.odds.chance.to_float(), @deadline, figures.wait_as_float(line.wait)))

  <figure>
    <figcaption>
      "{luck.percent_served()}% of players have it within "<b>{figures.chests(line.wait)}</b>"."
      if @has_changed { <span class="muted">" Dashed: before."</span> }
    </figcaption>
    <svg viewBox="0 0 360 182" role="img" aria-label="Players who have it, by chests opened">
      for percent in [0, 50, 100] {
        y = y_of(F64(percent) / 100.0)
        <line class="grid" x1={left} x2={right} y1={y} y2={y}/>
        <text x={left - 6.0} y={y + 4.0} text-anchor="end">"{percent}%"</text>
      }
      <polygon class="area" points="{points(line, @span)} {right},{bottom}"/>
      if @has_changed { <polyline class="before" points={points(before, @span)}/> }
      <polyline class="now" points={points(line, @span)}/>
      <line class="drop" x1={@mark_x} x2={@mark_x} y1={@mark_y} y2={bottom}/>
      <circle class="marker" cx={@mark_x.round()} cy={@mark_y.round()} r="4.5"/>
      <text class="marked" x={@mark_x - 6.0} y={bottom - 7.0} text-anchor="end">
        {figures.wait(line.wait)}
      </text>
      <text x={left} y={bottom + 16.0}>"0"</text>
      <text class="end" x={right} y={bottom + 16.0} text-anchor="end">
        {figures.chests(@last_chest)}
      </text>
    </svg>
  </figure>
}

// Each point is at a whole number of chests, and there's one on each side of a guarantee's jump.
fn points(line: Line, span: F64) -> Text {
  count = span.to_int_clamped(1, most_points)
  (per_chest, deadline) = (line.odds.chance.to_float(), line.guarantee?.deadline)
  var stops = List.filled_by(count + 1, step => (span * F64(step) / F64(count)).round())
  if deadline is some(due) {
    for chests in [F64(due - 1), F64(due)] {
      at = stops.find_where(stop => stop >= chests) else break
      if stops[at] != chests { stops.insert(at, chests) }
    }
  }

  stops
    .map(chests => {
      share = share_served(per_chest, deadline, chests)
      "{x_of(chests, span).to_fixed(1)},{y_of(share).to_fixed(1)}"
    })
    .join(" ")
}

// Until a guarantee, this is 1 - (1 - chance)^chests, in a form that doesn't lose a tiny chance.
fn share_served(chance: F64, deadline: Deadline?, chests: F64) -> F64 {
  if deadline is some(due) and chests >= F64(due) { return 1.0 }
  if chests == 0.0 { 0.0 } else { -(chests * (-chance).log1p()).expm1() }
}

fn x_of(chests: F64, span: F64) -> F64 { left + (right - left) * chests / span }

fn y_of(share: F64) -> F64 { bottom - (bottom - top) * share }
