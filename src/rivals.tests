import ./diagnosis_model as model
import ./samples { small_plants, start_of }

test "a fault's rivals are those that the model finds" (seed: Int) {
  for plant in small_plants(seed) {
    start = start_of(plant)
    set = model.smallest_explanations(plant)[0]
    for fault in start.without(set).faults {
      restored = start.without(set.filter(other => other != fault.weighing))
      expected = model.lone_rivals(plant, [set])
        .filter(rival => rival.fault == fault.weighing)
        .map(rival => rival.weighing)
      expect weighings_of(with_rivals(restored, [fault], 3.0)).sorted()
        == (expected + [fault.weighing]).sorted()
    }
  }
}
