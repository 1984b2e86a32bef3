import random
import ./diagnosis_model as model

const pairs: List<Group> = [[0, 1], [2, 3], [4, 5]]

test "groups stay apart only while every mix of their choices is an explanation" {
  expect join_dependent(pairs[..2], [[0, 2], [0, 3], [1, 2], [1, 3]]) == pairs[..2]
  expect join_dependent(pairs[..2], [[0, 2], [0, 3], [1, 2]]) == [[0, 1, 2, 3]]
}

test "three groups are joined when any two decide the third" {
  explanations: List<Group> = [[0, 2, 4], [0, 3, 5], [1, 2, 5], [1, 3, 4]]
  expect join_dependent(pairs, explanations) == [[0, 1, 2, 3, 4, 5]]
}

test "a rival of two faults joins their headings" {
  expect merge([[0, 7], [1], [2]], [2, 7]) == [[1], [0, 2, 7]]
}

test "any sets of one size get the model's headings" (seed: Int) {
  var rng = random.new(seed), explanations: List<Group> = [[]]
  for first in [0, 3, 6] {
    choices = List.filled_by(rng.between(1, 3), offset => first + offset)
    explanations = explanations.flat_map(set => choices.map(choice => set + [choice]))
    if rng.chance(0.5) {
      explanations = [explanations[0]] + explanations[1..].filter(_ => rng.chance(0.6))
    }
  }

  var singles = Set.of(explanations.flat_map(set => set)).map(weighing => List.filled(1, weighing))
  rng.shuffle(edit singles)
  found = join_dependent(singles, explanations)
    .sorted()
    .map(heading => "{explanations[0].count(fault => heading.has(fault))} of {heading}")
  expect found == model.headings(explanations, [])
}
