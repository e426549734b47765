// The lab's verdicts. They're worked out from the stored facts each time, so none can be stale.
import ./records { LabTest, Run }

pub type RunStatus = open | valid | void

pub fn run_status(run: Run, lab_test: LabTest) -> RunStatus {
  claim if run.blank is some(blank) and blank.value > lab_test.blank_limit { result == :void }
  claim (result == :valid)
    == (run.voiding is none and run.blank is some(blank) and blank.value <= lab_test.blank_limit)

  if run.voiding is not none { return :void }
  blank = run.blank else return :open
  if blank.value > lab_test.blank_limit { :void } else { :valid }
}
