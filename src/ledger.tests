import ./measures { Evidence }
import ./showing { shown }

// Trials 7, 3 and 5, in that order, of three frames each.
fn new_ledger() -> Ledger {
  Ledger.new(Plan.new([7, 3, 5].map(trial => PlannedTrial { trial, frames: 3, picture: "toy" })))
}

fn faults_alone(seen: Showing) -> List<Fault> {
  var ledger = new_ledger()
  ledger.judge(seen).faults
}

test faults_alone {
  shown(7)                  => []
  shown(5)                  => []
  shown(4)                  => [:unplanned]
  shown(7, [1])             => [:wrong_frames]
  shown(7, [1, 1, 1, 1, 1]) => [:wrong_frames]
  shown(7, [1, 2, 1])       => [:wrong_frames, :dropped_frames]
  shown(7, [3])             => [:dropped_frames]
  shown(7, [1, 1, 0, 0, 1]) => [:glitch]
  shown(7, ending: :stuck)  => [:stuck_light]
  shown(7, ending: :unseen) => [:cut_off]
}

test "a count that matches the plan isn't enough if it's unclear" {
  var seen = shown(7, [1, 1])
  seen.add_run(1, has_unclear_frames: true)
  expect faults_alone(seen) == [:unclear_frames]
}

test "an unclear edge is listed just after an unclear count" {
  var seen = shown(7, [1, 1, 0, 0])
  seen.add_run(1, has_unclear_frames: true)
  seen.check_edge(Evidence { is_mistimed: true })
  expect faults_alone(seen) == [:unclear_frames, :unclear_edge, :glitch]
}

test "order goes by the plan, and a repeat doesn't disturb it" {
  var ledger = new_ledger()
  expect ledger.judge(shown(5)).is_good([])
  expect ledger.judge(shown(7)).faults == [:out_of_order]
  expect ledger.judge(shown(5)).faults == [:repeated]
  expect ledger.judge(shown(3)).is_good([])
}

type FewNumbers = Int where 2 <= it <= 7

test "a planned trial is missing until it's seen" (numbers: List<FewNumbers>) {
  var ledger = new_ledger()
  for number in numbers { _ = ledger.judge(shown(number)) }
  expect ledger.missing().map(planned => Int(planned.trial))
    == [7, 3, 5].filter(planned => not numbers.any(number => number == planned))
}
