// The rules on results: recording, correcting and reviewing them. A new row is held to them too, so
// that it can't arrive with a verdict that's someone else's.
part of state

// Approvals have a rule of their own.
fn results_are_never_rewritten(before: State, after: State, edit tx: Tx) {
  holds = after.results.all_changes(before.results, (_, was, now) => {
    earlier = was else return true
    now is some(later)
      and has_same_testing(earlier, later)
      and later.analyst == earlier.analyst
      and later.value == earlier.value
      and later.correction == earlier.correction
      and (earlier.rejection is none or later.rejection == earlier.rejection)
      and (earlier.superseded_by is none or later.superseded_by == earlier.superseded_by)
  })

  kept = tx.keeps_rule("a result is never rewritten", holds)
  proved require kept
}

fn has_same_testing(a: LabResult, b: LabResult) -> Bool {
  (a.sample, a.aliquot, a.run, a.tested_at) == (b.sample, b.aliquot, b.run, b.tested_at)
}

fn results_say_who_tested_what(before: State, after: State, edit tx: Tx) {
  holds = after.results.all_changes(before.results, (id, was, now) => {
    (none, some(row)) = (was, now) else return true
    if not before.has_role(tx.user_id, :analyst) { return false }
    correction = row.correction else return is_fresh_result(before, after, tx, row)
    original = before.results.get(correction.of) else return false
    row.analyst == tx.user_id
      and before.runs.get(row.run)?.analyst == tx.user_id
      and correction.at == tx.now
      and row.value != original.value
      and has_same_testing(original, row)
      and original.superseded_by is none
      and after.results.get(correction.of)?.superseded_by == id
  })

  kept = tx.keeps_rule("a result says truly who tested what, and when", holds)
  proved require kept
}

// Whether this change's analyst has just used up the aliquot, in their own open run for its test.
fn is_fresh_result(before: State, after: State, tx: Tx, row: LabResult) -> Bool {
  run = before.runs.get(row.run) else return false
  aliquot = before.aliquots.get(row.aliquot) else return false
  sample = after.samples.get(row.sample) else return false
  row.analyst == tx.user_id
    and row.tested_at == tx.now
    and row.tested_at >= sample.collected_at
    and run.analyst == row.analyst
    and run.blank is none
    and run.voiding is none
    and aliquot.sample == row.sample
    and aliquot.lab_test == run.lab_test
    and aliquot.contents.remaining() > 0
    and after.aliquots.get(row.aliquot)?.contents.is_emptied == true
}

fn rejected_values_are_not_restored(before: State, after: State, edit tx: Tx) {
  holds = after.results.all_changes(before.results, (_, was, now) => {
    (none, some(row)) = (was, now) else return true
    row.correction is none
      or before.results
        .all_with_key(it => it.rejected_of_aliquot, row.aliquot)
        .values()
        .all(rejected => rejected.value != row.value)
  })

  kept = tx.keeps_rule("no correction restores a rejected value", holds)
  proved require kept
}

// `LabResult` itself keeps its approvers apart from each other, and from its analyst.
fn only_outside_reviewers_approve(before: State, after: State, edit tx: Tx) {
  holds = after.results.all_changes(before.results, (_, was, now) => {
    later = now else return true
    earlier = was else return later.approvals.is_empty()
    later.approvals == earlier.approvals
      or (later.approvals == earlier.approvals + [Approval { by: tx.user_id, at: tx.now }]
        and before.has_role(tx.user_id, :reviewer)
        and not after.has_held_run(tx.user_id, later.run)
        and after.is_valid_run(later.run))
  })

  kept = tx.keeps_rule("an approval is a reviewer's own, in a valid run", holds)
  proved require kept
}

// This doesn't call quality.stet, so that a slip there can't loosen the rule too.
fn State.is_valid_run(self, id: Str) -> Bool {
  run = @runs.get(id) else return false
  lab_test = @lab_tests.get(run.lab_test) else return false
  run.voiding is none and run.blank is some(blank) and blank.value <= lab_test.blank_limit
}

fn only_outside_reviewers_reject(before: State, after: State, edit tx: Tx) {
  holds = after.results.all_changes(before.results, (_, was, now) => {
    row = now else return true
    (none, some(rejection)) = (was?.rejection, row.rejection) else return true
    is_signed(rejection, tx)
      and before.has_role(tx.user_id, :reviewer)
      and tx.user_id != row.analyst
      and not before.has_held_run(tx.user_id, row.run)
  })

  kept = tx.keeps_rule("only a reviewer who didn't test it rejects a result", holds)
  proved require kept
}

// Otherwise, anyone could take a result off its report by calling it superseded.
fn only_corrections_supersede(before: State, after: State, edit tx: Tx) {
  holds = after.results.all_changes(before.results, (id, was, now) => {
    (none, some(next)) = (was?.superseded_by, now?.superseded_by) else return true
    not before.results.has(next) and after.results.get(next)?.correction?.of == id
  })

  kept = tx.keeps_rule("only a correction supersedes a result", holds)
  proved require kept
}
