// The rules that keep the histories whole. true_events.stet has the one on what their events say.
part of state

fn history_is_never_rewritten(before: State, after: State, edit tx: Tx) {
  holds = after.history.all_old_rows(before.history, _ => false)
    and after.staff_history.all_old_rows(before.staff_history, _ => false)
    and after.run_handovers.all_old_rows(before.run_handovers, _ => false)
  kept = tx.keeps_rule("history is never rewritten", holds)
  proved require kept
}

fn containers_stay_on_record(before: State, after: State, edit tx: Tx) {
  holds = after.samples.all_changes(before.samples, (id, _, now) => {
    now is not none and adds_event(before, after, id)
  })
    and after.aliquots.all_changes(before.aliquots, (id, _, now) => {
      now is not none and adds_event(before, after, id)
    })

  kept = tx.keeps_rule("a container stays on record, with each change to it", holds)
  proved require kept
}

fn adds_event(before: State, after: State, container_id: Str) -> Bool {
  after.history.count_under(container_id) > before.history.count_under(container_id)
}
