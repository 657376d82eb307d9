// Compares what was seen with the plan. A trial is looked up by the number that it blinked, and
// never by how many came before it.
import ./plan { Plan, PlannedTrial }
import ./showing { Showing }

pub type Fault =
  | unplanned
  | repeated
  | out_of_order
  | wrong_frames
  | dropped_frames
  | glitch
  | stuck_light
  | cut_off

pub data Verdict { planned: PlannedTrial?, faults: List<Fault> }

pub fn Verdict.is_good(self) -> Bool { @faults.is_empty() }

pub type Ledger {
  pub readonly plan: Plan,
  is_seen: List<Bool>,  // By position in the plan.
  previous: Size = 0,   // The position of the latest trial that wasn't a repeat.
}

pub fn Ledger.new(take plan: Plan) -> Ledger {
  is_seen = List.filled(plan.trials.size, false)
  Ledger { plan, is_seen }
}

pub fn Ledger.judge(edit self, seen: Showing) -> Verdict {
  var faults = List<Fault>(), planned: PlannedTrial? = none
  if @plan.position_of(seen.number) is some(position) {
    trial = @plan.trials[position]
    planned = trial
    if @is_seen[position] {
      faults.push(:repeated)
    } else {
      if position < @previous { faults.push(:out_of_order) }
      (@is_seen[position], @previous) = (true, position)
    }

    if seen.frames != trial.frames { faults.push(:wrong_frames) }
    if seen.dropped(trial.frames) > 0 { faults.push(:dropped_frames) }
  } else {
    faults.push(:unplanned)
  }

  if seen.has_glitch { faults.push(:glitch) }
  match seen.ending {
    :unseen => faults.push(:cut_off)
    :stuck => faults.push(:stuck_light)
    :at(_) => {}
  }

  Verdict { planned, faults }
}

// Returns the planned trials that haven't been seen.
pub fn Ledger.missing(self) -> List<PlannedTrial> {
  var unseen = List<PlannedTrial>()
  for position, planned in @plan.trials {
    if not @is_seen[position] { unseen.push(planned) }
  }

  unseen
}
