// Who may make each kind of change to a row. `State.rules` holds every change to these. In each,
// `was` is none for a new row, which mustn't arrive with a blank or a verdict that's someone
// else's.
part of state

// The rules don't call access.stet, so that a slip there can't loosen them too.
fn State.has_role(self, name: Str, role: Role) -> Bool {
  @people.get(name) is some(person) and person.token_hash is not none and person.roles.has(role)
}

fn is_analyst_of(before: State, tx: Tx, run: Run) -> Bool {
  run.analyst == tx.user_id and before.has_role(tx.user_id, :analyst)
}

fn is_signed(remark: Remark, tx: Tx) -> Bool { remark.by == tx.user_id and remark.at == tx.now }

fn is_run_by_analyst(before: State, tx: Tx, was: Run?, run: Run) -> Bool {
  earlier =
    was else return is_analyst_of(before, tx, run) and run.opened_at == tx.now and run.blank is none

  run.blank == earlier.blank
    or (is_analyst_of(before, tx, run) and run.blank?.at == tx.now and earlier.voiding is none)
}

fn is_voiding_allowed(before: State, tx: Tx, was: Run?, run: Run) -> Bool {
  (none, some(voiding)) = (was?.voiding, run.voiding) else return true
  is_signed(voiding, tx)
    and (is_analyst_of(before, tx, run) or before.has_role(tx.user_id, :reviewer))
}

fn is_handover_allowed(
  before: State,
  after: State,
  tx: Tx,
  id: Str,
  handover: RunHandover,
) -> Bool {
  (some(earlier), some(later)) = (before.runs.get(id), after.runs.get(id)) else return false
  (is_analyst_of(before, tx, earlier) or before.has_role(tx.user_id, :reviewer))
    and later.blank is none
    and later.voiding is none
    and handover.to != earlier.analyst
    and before.has_role(handover.to, :analyst)
}

fn is_rejection_allowed(before: State, tx: Tx, was: LabResult?, row: LabResult) -> Bool {
  (none, some(rejection)) = (was?.rejection, row.rejection) else return true
  is_signed(rejection, tx)
    and before.has_role(tx.user_id, :reviewer)
    and tx.user_id != row.analyst
    and not before.has_held_run(tx.user_id, row.run)
}
