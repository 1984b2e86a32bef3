// A *series* is all the weighings of one flow with the same scale name, or with none. One bad scale
// can spoil every reading in its series.
import ./plant { FlowId, Weighing }
import ./scores { Score }

pub type SeriesList {
  // Each series' weighings are in line order.
  pub readonly all: List<List<Size>> = [],
  positions: List<Size> = [],
}

pub fn SeriesList.new(weighings: [Weighing]) -> SeriesList {
  var series = SeriesList {}, by_name = Map<(FlowId, Text?), Size>()
  for index, weighing in weighings {
    position = by_name.get_or_insert((weighing.flow(), weighing.scale), series.all.size)
    if position == series.all.size { series.all.push([]) }
    series.all[position].push(index)
    series.positions.push(position)
  }

  series
}

// Returns the position in `all` of a weighing's series.
pub fn SeriesList.of(self, weighing: Size) -> Size { @positions[weighing] }

pub fn SeriesList.has_repeats(self) -> Bool { @all.size < @positions.size }

// Returns the scores of each series that has any, in the order that they came.
pub fn SeriesList.group(self, scores: [Score]) -> Map<Size, List<Score>> {
  claim every _, of_series in result {
    every score in of_series {
      any each in scores { identical(each, score) }
    }
  }

  claim every score in scores { result.has(@of(score.weighing)) }
  claim every position, of_series in result {
    identical(of_series, scores.filter(score => @of(score.weighing) == position))
  }

  scores.group_by(score => @of(score.weighing))
}
