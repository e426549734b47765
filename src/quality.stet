// The lab's verdicts. They're worked out from the stored facts each time, so none can be stale.
import ./records { LabResult, LabTest, Run }

pub type RunStatus = open | valid | void

pub fn run_status(run: Run, lab_test: LabTest) -> RunStatus {
  claim if run.blank is some(blank) and blank.value > lab_test.blank_limit { result == :void }
  claim (result == :valid)
    == (run.voiding is none and run.blank is some(blank) and blank.value <= lab_test.blank_limit)

  if run.voiding is not none { return :void }
  blank = run.blank else return :open
  if blank.value > lab_test.blank_limit { :void } else { :valid }
}

pub type ResultStatus = awaiting_blank | in_review | released | rejected | superseded | void

pub fn result_status(row: LabResult, run: RunStatus) -> ResultStatus {
  if run == :void { return :void }
  if row.superseded_by is not none { return :superseded }
  if row.rejection is not none { return :rejected }
  if run == :open { return :awaiting_blank }
  if row.released_at() is none { :in_review } else { :released }
}

// The last moment at which a sample that was collected then may be tested in time.
pub fn deadline(collected_at: Moment, lab_test: LabTest) -> Moment {
  collected_at + 1m * lab_test.holding_minutes
}
