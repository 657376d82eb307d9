// Compares what was seen with the plan. A trial is looked up by the number that it blinked, and
// never by how many came before it.
import ./bursts { Edge }
import ./code
import ./plan { Plan, PlannedTrial }
import ./showing { Showing }
import ./timebase { Timebase }
import ./triggers { Pairing }

pub type Fault =
  | unplanned
  | repeated
  | out_of_order
  | wrong_frames
  | dropped_frames
  | unclear_frames
  | unclear_edge
  | glitch
  | stuck_light
  | cut_off
  | no_trigger
  | many_triggers

// `--allow` takes the names that the report prints. As a plain choice, they'd have dashes.
pub Fault is Shown {
  fn text(self) -> Text { @name }
}

pub Fault is FromText {
  misfit = "has to be one of {Fault.all.map(fault => fault.name).join(", ")}"
  fn read(text: Str) -> Fault? { Fault.from_name(text) }
}

pub data Verdict { planned: PlannedTrial?, faults: List<Fault> }

// A good trial has to have the plan's count of frames, whatever the lab allows.
pub fn Verdict.is_good(self, allowed: [Fault]) -> Bool {
  @faults.all(fault => allowed.has(fault) and fault is not :unplanned | :wrong_frames)
}

// Whether the marker was that of a planned trial, whose picture then stayed for just its frames.
// Apart from what's allowed, they were clear, none was dropped, and the picture was seen to end.
pub spec fn is_as_planned(seen: Showing, plan: Plan, allowed: [Fault]) -> Bool {
  code.spells(seen.marker, seen.number)
    and (seen.ending is not :unseen or allowed.has(:cut_off))
    and (seen.ending is not :stuck or allowed.has(:stuck_light))
    and (not seen.runs.has(0) or allowed.has(:glitch))
    and (not seen.has_unclear_frames or allowed.has(:unclear_frames))
    and (not seen.has_unclear_edge or allowed.has(:unclear_edge))
    and any planned in plan.trials {
      planned.trial == seen.number
        and planned.frames == seen.runs.sum()
        and (not seen.has_long_run(planned.frames) or allowed.has(:dropped_frames))
    }
}

// In samples, and with no counts: no frame of a good picture stayed up half a frame too long.
pub proof fn good_picture_never_froze(
  seen: Showing,
  plan: Plan,
  allowed: [Fault],
  burst: [Edge],
  last: Int,
  timebase: Timebase,
) {
  require is_as_planned(seen, plan, allowed), not allowed.has(:dropped_frames)
  require bursts.is_read_from(seen, burst, last, timebase)

  claim every edge in last - seen.runs.size..last {
    is_double = burst[edge].at == seen.onset and seen.frames % 2 == 0
    not timebase.lasts_half_frames(
      burst[edge + 1].at - burst[edge].at,
      if is_double { 5 } else { 3 },
    )
  }
}

pub type Ledger {
  pub readonly plan: Plan,
  pub readonly is_seen: List<Bool>,  // By position in the plan.
  previous: Size = 0,                // The position of the latest trial that wasn't a repeat.
}
  claim @is_seen.size == @plan.trials.size

pub fn Ledger.new(take plan: Plan) -> Ledger {
  is_seen = List.filled(plan.trials.size, false)
  Ledger { plan, is_seen }
}

// There's no pairing if no channel has triggers.
pub fn Ledger.judge(edit self, seen: Showing, pairing: Pairing? = none) -> Verdict {
  claim every allowed: List<Fault> {
    if result.is_good(allowed) { is_as_planned(seen, @plan, allowed) }
  }

  claim result.faults.has(:no_trigger) == (pairing is some(:no_trigger))
  claim result.faults.has(:many_triggers) == (pairing is some(:many_triggers))

  // A trial is compared with the plan's row for its own number, whatever was seen before it.
  claim every planned in @plan.trials {
    (result.planned == planned) == (planned.trial == seen.number)
  }

  // A dropped frame or a wrong count is named, whatever else is wrong, and never without cause.
  claim if result.planned is some(planned) {
    result.faults.has(:dropped_frames) == seen.has_long_run(planned.frames)
      and result.faults.has(:wrong_frames) == (seen.runs.sum() != planned.frames)
  }

  // A planned trial is good just if it's as planned, isn't a repeat, is in order and has a single
  // trigger, apart from what's allowed.
  claim every allowed: List<Fault> {
    every at, planned in @plan.trials {
      if planned.trial == seen.number {
        is_in_turn = if (old @is_seen)[at] {
          allowed.has(:repeated)
        } else {
          at >= old @previous or allowed.has(:out_of_order)
        }

        result.is_good(allowed)
          == (is_as_planned(seen, @plan, allowed)
            and is_in_turn
            and (pairing is not some(:no_trigger) or allowed.has(:no_trigger))
            and (pairing is not some(:many_triggers) or allowed.has(:many_triggers)))
      }
    }
  }

  // Only this trial is taken off the missing list.
  claim @plan.trials == old @plan.trials
  claim every at, planned in @plan.trials {
    @is_seen[at] == ((old @is_seen)[at] or planned.trial == seen.number)
  }

  var faults = List<Fault>(), planned: PlannedTrial? = none
  if @plan.position_of(seen.number) is some(position) {
    trial = @plan.trials[position]
    planned = trial
    if @is_seen[position] {
      faults.push(:repeated)
    } else {
      if position < @previous { faults.push(:out_of_order) }
      (@is_seen[position], @previous) = (true, position)
    }

    if seen.frames != trial.frames { faults.push(:wrong_frames) }
    if seen.dropped(trial.frames) > 0 { faults.push(:dropped_frames) }
  } else {
    faults.push(:unplanned)
  }

  if seen.has_unclear_frames { faults.push(:unclear_frames) }
  if seen.has_unclear_edge { faults.push(:unclear_edge) }
  if seen.has_glitch { faults.push(:glitch) }
  match seen.ending {
    :unseen => faults.push(:cut_off)
    :stuck => faults.push(:stuck_light)
    :at(_) => {}
  }

  match pairing {
    some(:no_trigger) => faults.push(:no_trigger)
    some(:many_triggers) => faults.push(:many_triggers)
    some(:single(_)) | none => {}
  }

  Verdict { planned, faults }
}

// Returns the planned trials that haven't been seen.
pub fn Ledger.missing(self) -> List<PlannedTrial> {
  claim every at, planned in @plan.trials { result.has(planned) == not @is_seen[at] }
  claim every planned in result { @plan.trials.has(planned) }

  var unseen = List<PlannedTrial>()
  for position, planned in @plan.trials {
    if not @is_seen[position] { unseen.push(planned) }
  }

  unseen
}
