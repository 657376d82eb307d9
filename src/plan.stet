// The planned schedule: a CSV file with a row for each trial, in the order of showing.
import csv
import ./code { PictureFrames, TrialNumber }

pub data PlannedTrial { trial: TrialNumber, frames: PictureFrames, picture: Text }

PlannedTrial is csv.Csv

pub type Plan { pub readonly trials: List<PlannedTrial>, positions: Map<TrialNumber, Size> }
  claim every number, at in @positions { at < @trials.size and @trials[at].trial == number }
  claim every at, planned in @trials { @positions.get(planned.trial) == at }

pub type DuplicateTrial { number: TrialNumber }

DuplicateTrial is Shown {
  fn text(self) -> LogLine { "trial {@number} is planned twice" }
}

pub fn Plan.new(trials: [PlannedTrial]) -> Plan {
  claim if succeeds { result.trials == trials }

  var positions = Map<TrialNumber, Size>()
  for position, planned in trials {
    if positions.has(planned.trial) { fail DuplicateTrial { number: planned.trial } }
    positions[planned.trial] = position
  }

  Plan { trials: copy trials, positions }
}

pub fn Plan.parse(text: Str) -> Plan {
  Plan.new(csv.decode<PlannedTrial>(text, ',', csv.RecordOptions { trim_cells: true }))
}

// Returns where the trial with this number is in `trials`.
pub fn Plan.position_of(self, number: TrialNumber) -> Size? { @positions.get(number) }
