// The report: a CSV row for each sighting as it comes, and then one for each missing trial.
import csv
import ./bursts { Sighting }
import ./ledger { Ledger, Verdict }
import ./plan { Plan, PlannedTrial }
import ./showing { Showing }
import ./timebase { Timebase }

type Status = good | faulty | unreadable | missing

// What isn't known is left blank.
data Row {
  trial: Int? = none,
  picture: Text? = none,
  status: Status,
  onset_sample: Int? = none,
  end_sample: Int? = none,
  onset_s: Text? = none,
  duration_s: Text? = none,
  frames: Int? = none,
  planned_frames: Int? = none,
  dropped: Int? = none,
  dropped_before: Int? = none,
  faults: Text = "",
}

Row is csv.Csv

fn planned_row(status: Status, planned: PlannedTrial) -> Row {
  Row { status, trial: planned.trial, picture: planned.picture, planned_frames: planned.frames }
}

fn picture_row(seen: Showing, verdict: Verdict, timebase: Timebase) -> Row {
  end: Size? = if seen.ending is :at(at) { at } else { none }
  Row {
    trial: seen.number,
    picture: verdict.planned?.picture,
    status: if verdict.is_good() { :good } else { :faulty },
    onset_sample: seen.onset,
    end_sample: end,
    onset_s: timebase.seconds_text(seen.onset),
    duration_s: end.map(at => timebase.seconds_text(at - seen.onset)),
    frames: seen.frames,
    planned_frames: verdict.planned?.frames,
    dropped: verdict.planned.map(planned => seen.dropped(planned.frames)),
    dropped_before: seen.dropped_before(),
    faults: verdict.faults.map(fault => fault.name).join(" "),
  }
}

fn sighting_row(sighting: Sighting, edit judged: Ledger, timebase: Timebase) -> Row {
  claim if result.status is :good {
    sighting is :picture(seen) and ledger.is_as_planned(seen, judged.plan)
  }

  // A dropped frame makes its trial faulty, even if a skipped one makes up for it.
  claim every planned in judged.plan.trials {
    if sighting is :picture(seen)
        and seen.number == planned.trial
        and seen.has_long_run(planned.frames) {
      result.status is :faulty and result.dropped is some(dropped) and dropped > 0
    }
  }

  // A row has the number that was blinked, or none at all, and the samples and frames that were
  // seen.
  claim match sighting {
    :picture(seen) => result.trial == seen.number
      and result.onset_sample == seen.onset
      and result.frames == seen.runs.sum()
      and (if seen.ending is :at(end) {
        result.end_sample == end
      } else {
        result.end_sample is none
      })
    :unreadable(_, _) => result.trial is none
  }

  match sighting {
    :picture(seen) => picture_row(seen, judged.judge(seen), timebase)
    :unreadable(from, to) => Row {
      status: :unreadable,
      onset_sample: from,
      end_sample: to,
      onset_s: timebase.seconds_text(from),
    }
  }
}

pub type Report { timebase: Timebase, ledger: Ledger, writer: csv.Writer, counts: [Size; 4] }

pub fn Report.new(take plan: Plan, timebase: Timebase) -> Report {
  var writer = csv.Writer.for_programs(',', line_ending: :lf)
  writer.write_header<Row>()
  Report { timebase, ledger: Ledger.new(plan), writer, counts: [0; 4] }
}

fn Report.write(edit self, row: Row) {
  @counts[Int(row.status)] += 1
  @writer.write_record(row) catch _ { panic("a Row fits its own header") }
}

pub fn Report.add(edit self, sighting: Sighting) {
  @write(sighting_row(sighting, edit @ledger, @timebase))
}

pub fn Report.add_missing(edit self) {
  for planned in @ledger.missing() { @write(planned_row(:missing, planned)) }
}

// Returns the lines that were added since the last call.
pub fn Report.take_text(edit self) -> Text { @writer.take_text() }

pub fn Report.is_all_good(self) -> Bool {
  Status.all.all(status => status is :good or @counts[Int(status)] == 0)
}

pub fn Report.summary(self) -> Text {
  Status.all.map(status => "{@counts[Int(status)]} {status.name}").join(", ")
}
