// The rule that each event in a history, and each handover of a run, says truly what happened in
// the change that added it.
part of state

fn events_are_true(before: State, after: State, edit tx: Tx) {
  holds = after.history.all_changes(before.history, ((id, _), _, now) => {
    is_true_event(before, after, tx, id, now else return true)
  })
    and after.staff_history.all_changes(before.staff_history, ((name, _), _, now) => {
      is_true_staff_event(before, after, tx, name, now else return true)
    })
    and after.run_handovers.all_changes(before.run_handovers, ((id, _), _, now) => {
      is_true_handover(before, after, tx, id, now else return true)
    })

  kept = tx.keeps_rule("an event says truly what happened", holds)
  proved require kept
}

fn is_true_event(before: State, after: State, tx: Tx, id: Str, event: Event) -> Bool {
  if event.by != tx.user_id or event.at != tx.now { return false }
  match event.what {
    :logged(logged) => not before.samples.has(id)
      and after.has_details(id, logged.label, logged.volume_ml, logged.collected_at)
    :corrected(corrected) => before.samples.has(id)
      and after.has_details(id, corrected.label, corrected.volume_ml, corrected.collected_at)
    :drawn(drawn) => (id == drawn.from or id == drawn.into)
      and not before.aliquots.has(drawn.into)
      and after.aliquots.get(drawn.into) is some(aliquot)
      and drawn.from == (aliquot.parent else aliquot.sample)
      and drawn.volume_ml == aliquot.contents.volume
    :handed_over(handover) => before.aliquots.get(id)?.custodian == handover.from
      and after.aliquots.get(id)?.custodian == handover.to
    :tested(tested) => is_aliquot_emptied(before, after, id, tested.volume_ml)
      and adds_result(before, after, id, tested.run)
    :discarded(discarded) => is_aliquot_emptied(before, after, id, discarded.volume_ml)
      or is_sample_emptied(before, after, id, discarded.volume_ml)
    :ordered(placed) => before.orders.get((id, placed.test))?.is_cancelled != false
      and after.orders.get((id, placed.test))?.is_cancelled == false
    :order_cancelled(cancelled) => before.orders.get((id, cancelled.test))?.is_cancelled == false
      and after.orders.get((id, cancelled.test))?.is_cancelled == true
  }
}

fn State.has_details(self, id: Str, label: Line?, volume: Volume, collected_at: Moment) -> Bool {
  @samples.get(id) is some(sample)
    and (sample.label, sample.contents.volume, sample.collected_at) == (label, volume, collected_at)
}

fn is_aliquot_emptied(before: State, after: State, id: Str, rest: Milliliters) -> Bool {
  before.aliquots.get(id)?.contents.remaining() == rest
    and after.aliquots.get(id)?.contents.is_emptied == true
}

fn is_sample_emptied(before: State, after: State, id: Str, rest: Milliliters) -> Bool {
  before.samples.get(id)?.contents.remaining() == rest
    and after.samples.get(id)?.contents.is_emptied == true
}

fn adds_result(before: State, after: State, aliquot_id: Str, run_id: Str) -> Bool {
  not after.results.all_changes(before.results, (_, was, now) => {
    not (was is none and now?.aliquot == aliquot_id and now?.run == run_id)
  })
}

fn is_true_handover(before: State, after: State, tx: Tx, id: Str, handover: RunHandover) -> Bool {
  handover.by == tx.user_id
    and handover.at == tx.now
    and before.runs.get(id)?.analyst == handover.from
    and after.runs.get(id)?.analyst == handover.to
}

fn is_true_staff_event(before: State, after: State, tx: Tx, name: Str, event: StaffEvent) -> Bool {
  if event.by != tx.user_id or event.at != tx.now { return false }
  person = after.people.get(name) else return false
  is_new = not before.people.has(name)
  match event.what {
    :enrolled(given) => is_new and given.roles == person.roles
    :roles_changed(given) => not is_new and given.roles == person.roles
    :token_replaced => not is_new and person.token_hash is not none
    :token_revoked => not is_new and person.token_hash is none
  }
}
