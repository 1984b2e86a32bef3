// Takes a plant through every step, from its weighings to what's reported.
import ./fit { Fit }
import ./flows { Flows }
import ./plant { Plant }
import ./structure { Structure }
import ./suspects { Diagnosis }
import ./trial { Threshold }

pub data Reconciliation { fit: Fit, flows: Flows, diagnosis: Diagnosis }

pub fn Reconciliation.new(plant: Plant, threshold: Threshold) -> Reconciliation {
  structure = Structure(plant)
  diagnosis = Diagnosis(plant.weighings, structure.checks, threshold)
  fit = Fit(plant.weighings, structure.checks)
  flows = Flows(plant, structure, fit)
  Reconciliation { fit, flows, diagnosis }
}
