// The report: a CSV row for each sighting as it comes, and then one for each missing trial.
import ./bursts { Sighting }
import ./lags { LagTally }
import ./ledger { Fault, Ledger, Verdict }
import ./plan { Plan, PlannedTrial }
import ./sheet { Row, Sheet, Status }
import ./showing { Showing }
import ./timebase { Timebase }
import ./triggers { Awaited, Pairing, Trigger, TriggerLine }

fn planned_row(status: Status, planned: PlannedTrial) -> Row {
  Row { status, trial: planned.trial, picture: planned.picture, planned_frames: planned.frames }
}

fn picture_row(
  seen: Showing,
  pairing: Pairing?,
  verdict: Verdict,
  allowed: [Fault],
  timebase: Timebase,
) -> Row {
  end: Size? = if seen.ending is :at(at) { at } else { none }
  trigger: Trigger? = if pairing is some(:single(only)) { only } else { none }
  Row {
    trial: seen.number,
    picture: verdict.planned?.picture,
    status: if verdict.is_good(allowed) { :good } else { :faulty },
    onset_sample: seen.onset,
    end_sample: end,
    onset_s: timebase.seconds_text(seen.onset),
    duration_s: end.map(at => timebase.seconds_text(at - seen.onset)),
    frames: seen.frames,
    planned_frames: verdict.planned?.frames,
    dropped: verdict.planned.map(planned => seen.dropped(planned.frames)),
    dropped_before: seen.dropped_before(),
    faults: verdict.faults.map(fault => fault.name).join(" "),
    trigger: trigger?.number,
    trigger_sample: trigger?.at,
    lag_ms: trigger.map(only => timebase.milliseconds(seen.onset - only.at)),
  }
}

fn sighting_row(
  sighting: Sighting,
  line: TriggerLine?,
  edit judged: Ledger,
  allowed: [Fault],
  timebase: Timebase,
) -> Row {
  claim if result.status is :good {
    sighting is :picture(seen) and ledger.is_as_planned(seen, judged.plan, allowed)
  }

  // A picture's row has its verdict, so a good trial isn't reported as faulty either.
  claim if sighting is :picture(_) {
    last Ledger.judge returned verdict
      and result.status == if verdict.is_good(allowed) { Status.good } else { Status.faulty }
  }

  // A dropped frame is always counted. It makes its trial faulty unless it's allowed, even if a
  // skipped one makes up for it.
  claim every planned in judged.plan.trials {
    if sighting is :picture(seen)
        and seen.number == planned.trial
        and seen.has_long_run(planned.frames) {
      (result.status is :faulty or allowed.has(:dropped_frames))
        and result.dropped is some(dropped)
        and dropped > 0
    }
  }

  // A row has the number that was blinked, or none at all, and the samples and frames that were
  // seen.
  claim match sighting {
    :picture(seen) => result.trial == seen.number
      and result.onset_sample == seen.onset
      and result.frames == seen.runs.sum()
      and (if seen.ending is :at(end) {
        result.end_sample == end
      } else {
        result.end_sample is none
      })
    :unreadable(_, _, _) => result.trial is none
  }

  // A row has a trigger and a lag just if it's a picture's, with only that trigger in its window.
  claim if sighting is :picture(seen)
      and line is some(found)
      and found.window(seen.onset) is [only] {
    result.trigger == only.number
      and result.trigger_sample == only.at
      and result.lag_ms == timebase.milliseconds(seen.onset - only.at)
  } else {
    result.trigger is none and result.trigger_sample is none and result.lag_ms is none
  }

  // With none there or several, it isn't good unless that's allowed.
  claim if result.status is :good and sighting is :picture(seen) and line is some(found) {
    count = found.window(seen.onset).size
    count == 1 or allowed.has(if count == 0 { :no_trigger } else { :many_triggers })
  }

  match sighting {
    :picture(seen) => {
      pairing = line.map(found => found.pair(seen.onset))
      picture_row(seen, pairing, judged.judge(seen, pairing), allowed, timebase)
    }
    :unreadable(from, to, _) => Row {
      status: :unreadable,
      onset_sample: from,
      end_sample: to,
      onset_s: timebase.seconds_text(from),
    }
  }
}

// Allowing faults changes only a row's status, and only to good. Later rows are judged by the same
// ledger as they would have been.
pub fn allowing_changes_only_status(
  sighting: Sighting,
  line: TriggerLine?,
  judged: Ledger,
  allowed: [Fault],
  timebase: Timebase,
) -> ProofOnly<Bool> {
  claim result

  var strict = copy judged, lenient = copy judged
  strict_row = sighting_row(sighting, line, edit strict, [], timebase)
  row = sighting_row(sighting, line, edit lenient, allowed, timebase)
  proof_only(
    identical(lenient, strict)
      and (row == strict_row
        or (strict_row.status is :faulty and row == Row { ..strict_row, status: :good }))
  )
}

spec fn lists_as(rows: [Row], planned: PlannedTrial, status: Status) -> Bool {
  any row in rows { row.trial == planned.trial and row.status == status }
}

spec fn lists_as_seen(rows: [Row], planned: PlannedTrial) -> Bool {
  lists_as(rows, planned, :good) or lists_as(rows, planned, :faulty)
}

pub type Report {
  timebase: Timebase,
  line: TriggerLine?,
  allowed: List<Fault>,
  tally: LagTally = LagTally.new(),
  pub readonly ledger: Ledger,
  pub readonly sheet: Sheet,
}
  claim every at, planned in @ledger.plan.trials {
    @ledger.is_seen[at] == lists_as_seen(@sheet.rows, planned)
  }

// Whether each of the plan's trials has a row.
pub spec fn Report.lists_all(self, plan: Plan) -> Bool {
  every planned in plan.trials {
    lists_as_seen(@sheet.rows, planned) or lists_as(@sheet.rows, planned, :missing)
  }
}

// With a `trigger_level`, each picture is timed against its trigger.
pub fn Report.new(
  take plan: Plan,
  timebase: Timebase,
  trigger_level: i16? = none,
  take allowed: List<Fault> = [],
) -> Report {
  line = trigger_level.map(level => TriggerLine.new(timebase, level))
  Report {
    timebase,
    line,
    allowed,
    ledger: Ledger.new(plan),
    sheet: Sheet.new(trigger_level is not none),
  }
}

// Takes the next samples of the trigger's channel, before the decoder gets the sensor's for the
// same time. `awaited` has the onsets that the pictures from then on may have.
pub fn Report.feed_triggers(edit self, bytes: [u8], awaited: Awaited) {
  edit line = @line else panic("this report was made with a trigger level")
  line.keep_only(awaited)
  line.feed(bytes)
}

pub fn Report.add(edit self, sighting: Sighting) {
  claim last sighting_row returned row and @sheet.rows == old @sheet.rows + [row]
  claim @ledger.plan.trials == old @ledger.plan.trials

  added = sighting_row(sighting, @line, edit @ledger, @allowed, @timebase)
  @tally.add(added)
  @sheet.write(added)
}

pub fn Report.add_missing(edit self) {
  claim @lists_all(@ledger.plan)

  // A trial that was seen is never called missing too.
  claim every planned in @ledger.plan.trials {
    if lists_as_seen(old @sheet.rows, planned) {
      lists_as(@sheet.rows, planned, :missing) == lists_as(old @sheet.rows, planned, :missing)
    }
  }

  for planned in @ledger.missing() { @sheet.write(planned_row(:missing, planned)) }
}

// Returns the lines that were added since the last call.
pub fn Report.take_text(edit self) -> Text { @sheet.take_text() }

pub fn Report.is_all_good(self) -> Bool {
  claim result == every row in @sheet.rows { row.status is :good }
  claim if result and @lists_all(@ledger.plan) {
    every planned in @ledger.plan.trials { lists_as(@sheet.rows, planned, :good) }
  }

  @sheet.is_all_good()
}

pub fn Report.summary(self) -> Text {
  line = @line else return @sheet.summary()
  "{@sheet.summary()}\n{@tally.summary(line.count, @timebase)}"
}
