// The report's rows as CSV text, and a count of each kind. No row is kept once its text is taken.
import csv
import ./timebase { Milliseconds }

pub type Status = good | faulty | unreadable | missing

// What isn't known is left blank.
pub data Row {
  trial: Int? = none,
  picture: Text? = none,
  status: Status,
  onset_sample: Int? = none,
  end_sample: Int? = none,
  onset_s: Text? = none,
  duration_s: Text? = none,
  frames: Int? = none,
  planned_frames: Int? = none,
  dropped: Int? = none,
  dropped_before: Int? = none,
  faults: Text = "",
  trigger: Int? = none,
  trigger_sample: Int? = none,
  lag_ms: Milliseconds? = none,
}

Row is csv.Csv

const trigger_columns = 3  // The last ones.

pub type Sheet {
  writer: csv.Writer,
  counts: [Size; 4] = [0; 4],
  pub readonly rows: ProofOnly<List<Row>> = proof_only([]),   // Every row so far.
  pub readonly has_text: ProofOnly<Bool> = proof_only(true),  // Some of it is still to be taken.
}
  claim every status: Status {
    @counts[Int(status)] == @rows.count(row => row.status == status)
  }

pub fn Sheet.new(has_triggers: Bool) -> Sheet {
  var columns = csv.column_names<Row>()
  if not has_triggers { columns.truncate(columns.size - trigger_columns) }

  var writer = csv.Writer.for_programs(',', line_ending: :lf)
  writer.write_row(columns)
  writer.use_header(columns)
  Sheet { writer }
}

pub fn Sheet.write(edit self, row: Row) {
  claim @rows == old @rows + [row]
  claim csv.Writer.write_record.calls.size == 1
  claim before csv.Writer.write_record<Row>(_, written) { written == row }

  @counts[Int(row.status)] += 1
  @writer.write_record(row) catch _ { panic("a Row fits its own header") }
  @rows = proof_only(@rows + [row])
  @has_text = proof_only(true)
}

// Returns the lines that were added since the last call.
pub fn Sheet.take_text(edit self) -> Text {
  @has_text = proof_only(false)
  @writer.take_text()
}

pub fn Sheet.is_all_good(self) -> Bool {
  claim result == every row in @rows { row.status is :good }

  Status.all.all(status => status is :good or @counts[Int(status)] == 0)
}

pub fn Sheet.summary(self) -> Text {
  Status.all.map(status => "{@counts[Int(status)]} {status.name}").join(", ")
}
