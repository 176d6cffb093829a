// Both agencies' purses through the season, on one scale.
import ../rules/rival
import ../rules/season { last_day }

const left = 44
const bottom = 160
const plot_height = 150
const day_width = 36

pub view PurseChart(yours: List<Int>, theirs: List<Int>) {
  live hundreds = max((yours + theirs).max() else 0, 1).ceil_div(100)
  live top = @hundreds * 100

  <figure>
    <svg viewBox="0 0 560 182" role="img" aria-label="Your purse and your rival's, day by day">
      for step in 0..=@hundreds {
        y = y_of(step * 100, @top)
        <path class="rule" d="M {left} {y} H {x_of(last_day)}"/>
        <text x={left - 8} y={y + 4} text-anchor="end">"£{step * 100}"</text>
      }
      for day in 1..=last_day {
        <text x={x_of(day)} y={bottom + 17} text-anchor="middle">"{day}"</text>
      }
      <polyline class="theirs" points={points(theirs, @top)}/>
      <polyline class="yours" points={points(yours, @top)}/>
      for day, purse in yours key day { <circle cx={x_of(day)} cy={y_of(purse, @top)} r="3.5"/> }
    </svg>
    <figcaption>
      "The purse each night: " <b>"yours in red string"</b> ", and {rival.name}'s in dashes."
    </figcaption>
  </figure>
}

fn x_of(day: Int) -> Int { left + day * day_width }

fn y_of(purse: Int, top: Int) -> Int { bottom - purse * plot_height / top }

fn points(purses: [Int], top: Int) -> Text {
  List.filled_by(purses.size, day => "{x_of(day)},{y_of(purses[day], top)}").join(" ")
}
