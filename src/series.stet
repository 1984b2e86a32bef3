// A *series* is all the weighings of one flow with the same scale name, or with none. One bad scale
// can spoil every reading in its series.
import ./plant { FlowId, Weighing }

pub type SeriesList {
  // Each series' weighings are in line order.
  all: List<List<Size>> = [],
  positions: List<Size> = [],
}

pub fn SeriesList.new(weighings: [Weighing]) -> SeriesList {
  var series = SeriesList {}, by_name = Map<(FlowId, Text?), Size>()
  for index, weighing in weighings {
    position = by_name.get_or_insert((weighing.flow(), weighing.scale), series.all.size)
    if position == series.all.size { series.all.push([]) }
    series.all[position].push(index)
    series.positions.push(position)
  }

  series
}

// Returns the position in `all` of a weighing's series.
pub fn SeriesList.of(self, weighing: Size) -> Size { @positions[weighing] }

pub fn SeriesList.has_repeats(self) -> Bool { @all.size < @positions.size }

// With no more series than this a fit is quick, so a search can afford many more of them.
pub fn SeriesList.are_few(self) -> Bool { @all.size <= 100 }

// Returns the readings that most of their series is well above, or well below. Each reading gets
// one vote, since a wild one can claim any precision, as a percentage of almost nothing does. A
// series that's too short for a majority goes by all the weighings of its flow.
pub fn SeriesList.outvoted(self, weighings: [Weighing], threshold: F64) -> List<Size> {
  by_flow = weighings.group_by(weighing => weighing.flow())
  flow_middles = Map.of_pairs(by_flow.map((flow, of_flow) => (flow, middle(of_flow))))
  @all.flat_map(series => {
    (low, high) = if series.size >= 3 {
      middle(series.map(index => weighings[index]))
    } else {
      flow_middles[weighings[series[0]].flow()]
    }

    series.filter(index => {
      weighing = weighings[index]
      max(low - weighing.reading, weighing.reading - high) > threshold * weighing.uncertainty
    })
  })
}

// Returns the two middle readings, or the middle one twice.
fn middle(weighings: [Weighing]) -> (F64, F64) {
  readings = weighings.map(weighing => F64(weighing.reading)).sorted_by(reading => reading)
  (readings[(readings.size - 1) / 2], readings[readings.size / 2])
}
