// Takes a plant through every step, from its weighings to what's reported.
import ./fit { Fit }
import ./flows { Flows }
import ./plant { Plant }
import ./structure { Structure }

pub data Reconciliation { fit: Fit, flows: Flows }

pub fn Reconciliation.new(plant: Plant) -> Reconciliation {
  structure = Structure(plant)
  fit = Fit(plant.weighings, structure.checks)
  flows = Flows(plant, structure, fit)
  Reconciliation { fit, flows }
}
