import ./samples { feed, plant_with_faults, repeated }

test "a flow that depends on which rival is right is undetermined once they're dropped" {
  plant = repeated(["100 +- 1", "150 +- 1"])
  expect Reconciliation(plant, 3.0).flows.get(feed, :total) is :known(_, _)
  expect Reconciliation(plant, 3.0, drop_suspects: true).flows.get(feed, :total) is :undetermined
}

test "dropping the suspects is the same as deleting their weighings" (seed: Int) {
  var plant = plant_with_faults(seed)
  outcome = Reconciliation(plant, 3.0, drop_suspects: true)
  for index in reverse 0..plant.weighings.size {
    if outcome.diagnosis.standing(index) is :suspect(_) { _ = plant.weighings.remove(index) }
  }

  expect outcome.flows.by_stream == Reconciliation(plant, 3.0).flows.by_stream
}
