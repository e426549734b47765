// The rules on runs. A new row is held to them too, so that it can't arrive with a blank or a
// voiding that's someone else's.
part of state

// A run's analyst has a rule of its own.
fn blanks_and_voidings_are_final(before: State, after: State, edit tx: Tx) {
  holds = after.runs.all_changes(before.runs, (_, was, now) => {
    later = now else return false
    earlier = was else return true
    later == Run {
      ..earlier,
      analyst: later.analyst,
      blank: earlier.blank else later.blank,
      voiding: earlier.voiding else later.voiding,
    }
  })

  kept = tx.keeps_rule("a run's test, blank and voiding are final", holds)
  proved require kept
}

fn runs_change_hands_on_record(before: State, after: State, edit tx: Tx) {
  holds = after.runs.all_changes(before.runs, (id, was, now) => {
    earlier = was else return now?.analyst == tx.user_id
    now?.analyst == earlier.analyst
      or after.run_handovers.count_under(id) > before.run_handovers.count_under(id)
  })

  kept = tx.keeps_rule("a run is its opener's until a handover is on record", holds)
  proved require kept
}

fn only_analyst_or_reviewer_hands_over(before: State, after: State, edit tx: Tx) {
  holds = after.run_handovers.all_changes(before.run_handovers, ((id, _), _, now) => {
    handover = now else return true
    (some(earlier), some(later)) = (before.runs.get(id), after.runs.get(id)) else return false
    (is_analyst_of(before, tx, earlier) or before.has_role(tx.user_id, :reviewer))
      and later.blank is none
      and later.voiding is none
      and handover.to != earlier.analyst
      and before.has_role(handover.to, :analyst)
  })

  kept = tx.keeps_rule(
    "only its analyst or a reviewer hands over a run, while it's open, to another analyst",
    holds,
  )
  proved require kept
}

fn only_its_analyst_opens_and_closes(before: State, after: State, edit tx: Tx) {
  holds = after.runs.all_changes(before.runs, (_, was, now) => {
    run = now else return true
    earlier = was
      else return is_analyst_of(before, tx, run) and run.opened_at == tx.now and run.blank is none

    run.blank == earlier.blank
      or (is_analyst_of(before, tx, run) and run.blank?.at == tx.now and earlier.voiding is none)
  })

  kept = tx.keeps_rule("only its analyst opens a run and enters its blank", holds)
  proved require kept
}

fn only_analyst_or_reviewer_voids(before: State, after: State, edit tx: Tx) {
  holds = after.runs.all_changes(before.runs, (_, was, now) => {
    run = now else return true
    (none, some(voiding)) = (was?.voiding, run.voiding) else return true
    is_signed(voiding, tx)
      and (is_analyst_of(before, tx, run) or before.has_role(tx.user_id, :reviewer))
  })

  kept = tx.keeps_rule("only its analyst or a reviewer voids a run", holds)
  proved require kept
}
