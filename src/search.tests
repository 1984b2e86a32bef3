import ./diagnosis_model as model
import ./samples { repeated, small_plants, start_of }

fn sets(explanations: [Explanation]) -> List<List<Size>> {
  explanations.map(explanation => weighings_of(explanation.faults).sorted()).sorted()
}

// Both edges of each column in README.md's table.
test max_faults_for {
  0   => 16
  16  => 16
  17  => 5
  24  => 5
  25  => 4
  40  => 4
  41  => 3
  100 => 3
  101 => 2
  300 => 2
  301 => 1
}

test "a set isn't an explanation if one of its members agrees with the rest" {
  start = start_of(repeated(["100 +- 1", "150 +- 1", "101 +- 1", "99 +- 1"]))
  expect sets(every_explanation(start, 1, 3.0)) == [[1]]
  expect sets(every_explanation(start, 2, 3.0)) == []
}

test "trying every set finds the model's explanations, and none that's smaller" (seed: Int) {
  for plant in small_plants(seed) {
    expected = model.smallest_explanations(plant)
    for size in 1..=expected[0].size {
      expect sets(every_explanation(start_of(plant), size, 3.0))
        == expected.filter(set => set.size == size)
    }
  }
}
