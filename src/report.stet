// The report: a CSV row for each sighting as it comes, and then one for each missing trial.
import ./bursts { Sighting }
import ./ledger { Ledger, Verdict }
import ./plan { Plan, PlannedTrial }
import ./sheet { Row, Sheet, Status }
import ./showing { Showing }
import ./timebase { Timebase }

fn planned_row(status: Status, planned: PlannedTrial) -> Row {
  Row { status, trial: planned.trial, picture: planned.picture, planned_frames: planned.frames }
}

fn picture_row(seen: Showing, verdict: Verdict, timebase: Timebase) -> Row {
  end: Size? = if seen.ending is :at(at) { at } else { none }
  Row {
    trial: seen.number,
    picture: verdict.planned?.picture,
    status: if verdict.is_good() { :good } else { :faulty },
    onset_sample: seen.onset,
    end_sample: end,
    onset_s: timebase.seconds_text(seen.onset),
    duration_s: end.map(at => timebase.seconds_text(at - seen.onset)),
    frames: seen.frames,
    planned_frames: verdict.planned?.frames,
    dropped: verdict.planned.map(planned => seen.dropped(planned.frames)),
    dropped_before: seen.dropped_before(),
    faults: verdict.faults.map(fault => fault.name).join(" "),
  }
}

fn sighting_row(sighting: Sighting, edit judged: Ledger, timebase: Timebase) -> Row {
  claim if result.status is :good {
    sighting is :picture(seen) and ledger.is_as_planned(seen, judged.plan)
  }

  // A picture's row has its verdict, so a good trial isn't reported as faulty either.
  claim if sighting is :picture(_) {
    last Ledger.judge returned verdict
      and result.status == if verdict.is_good() { Status.good } else { Status.faulty }
  }

  // A dropped frame makes its trial faulty, even if a skipped one makes up for it.
  claim every planned in judged.plan.trials {
    if sighting is :picture(seen)
        and seen.number == planned.trial
        and seen.has_long_run(planned.frames) {
      result.status is :faulty and result.dropped is some(dropped) and dropped > 0
    }
  }

  // A row has the number that was blinked, or none at all, and the samples and frames that were
  // seen.
  claim match sighting {
    :picture(seen) => result.trial == seen.number
      and result.onset_sample == seen.onset
      and result.frames == seen.runs.sum()
      and (if seen.ending is :at(end) {
        result.end_sample == end
      } else {
        result.end_sample is none
      })
    :unreadable(_, _, _) => result.trial is none
  }

  match sighting {
    :picture(seen) => picture_row(seen, judged.judge(seen), timebase)
    :unreadable(from, to, _) => Row {
      status: :unreadable,
      onset_sample: from,
      end_sample: to,
      onset_s: timebase.seconds_text(from),
    }
  }
}

spec fn lists_as(rows: [Row], planned: PlannedTrial, status: Status) -> Bool {
  any row in rows { row.trial == planned.trial and row.status == status }
}

spec fn lists_as_seen(rows: [Row], planned: PlannedTrial) -> Bool {
  lists_as(rows, planned, :good) or lists_as(rows, planned, :faulty)
}

pub type Report { timebase: Timebase, pub readonly ledger: Ledger, pub readonly sheet: Sheet }
  claim every at, planned in @ledger.plan.trials {
    @ledger.is_seen[at] == lists_as_seen(@sheet.rows, planned)
  }

// Whether each of the plan's trials has a row.
pub spec fn Report.lists_all(self, plan: Plan) -> Bool {
  every planned in plan.trials {
    lists_as_seen(@sheet.rows, planned) or lists_as(@sheet.rows, planned, :missing)
  }
}

pub fn Report.new(take plan: Plan, timebase: Timebase) -> Report {
  Report { timebase, ledger: Ledger.new(plan), sheet: Sheet.new() }
}

pub fn Report.add(edit self, sighting: Sighting) {
  claim last sighting_row returned row and @sheet.rows == old @sheet.rows + [row]
  claim @ledger.plan.trials == old @ledger.plan.trials

  @sheet.write(sighting_row(sighting, edit @ledger, @timebase))
}

pub fn Report.add_missing(edit self) {
  claim @lists_all(@ledger.plan)

  // A trial that was seen is never called missing too.
  claim every planned in @ledger.plan.trials {
    if lists_as_seen(old @sheet.rows, planned) {
      lists_as(@sheet.rows, planned, :missing) == lists_as(old @sheet.rows, planned, :missing)
    }
  }

  for planned in @ledger.missing() { @sheet.write(planned_row(:missing, planned)) }
}

// Returns the lines that were added since the last call.
pub fn Report.take_text(edit self) -> Text { @sheet.take_text() }

pub fn Report.is_all_good(self) -> Bool {
  claim result == every row in @sheet.rows { row.status is :good }
  claim if result and @lists_all(@ledger.plan) {
    every planned in @ledger.plan.trials { lists_as(@sheet.rows, planned, :good) }
  }

  @sheet.is_all_good()
}

pub fn Report.summary(self) -> Text { @sheet.summary() }
