// The flow after each valve. A leak shows as a tall step.
import ./advice
import ./tally { Tally }

const column_width = 38
const plot_height = 100

pub view Staircase(night: Tally) {
  live highest = max(night.readings.map(reading => reading.units).max() else 1, 1)
  live heights = night.readings.map(reading => reading.units * plot_height / @highest)
  live worst_step: Size? = if advice.advise(night) is :listen(score) { score.step } else { none }

  <svg class="staircase" viewBox="0 0 342 120" role="img" aria-label="The flow after each valve">
    for index, height in @heights key index {
      before = @heights.get(index - 1) else height
      <g transform="translate({index * column_width} 0)">
        <Block class="flow" from={0} to={min(before, height)}/>
        if height > before {
          <Block class="rise" from={before} to={height}/>
        } else if index > 0 {
          <Block class="drop" class.worst={@worst_step == index - 1} from={height} to={before}/>
        }
        <text x={column_width / 2} y="117">
          if night.closures.get(index - 1) is some(closure) { "V{closure.valve}" } else { "Start" }
        </text>
      </g>
    }
  </svg>
}

view Block(from: Int, to: Int, ...rect) {
  <rect x="1" y={plot_height - to} width={column_width - 2} height={to - from} .../>
}
