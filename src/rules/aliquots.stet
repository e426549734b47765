// The rules on aliquots: where they come from, the volumes that they take, and their custody.
part of state

fn origins_never_change(before: State, after: State, edit tx: Tx) {
  holds = after.aliquots.all_changes(before.aliquots, (_, was, now) => {
    earlier = was else return true
    now is some(later) and has_same_origin(earlier, later)
  })

  kept = tx.keeps_rule("an aliquot's origin never changes", holds)
  proved require kept
}

fn has_same_origin(a: Aliquot, b: Aliquot) -> Bool {
  (a.sample, a.parent, a.lab_test, a.contents.volume)
    == (b.sample, b.parent, b.lab_test, b.contents.volume)
}

// Its deadline and its result's late mark come from that sample.
fn aliquots_have_their_parents_sample(before: State, after: State, edit tx: Tx) {
  holds = after.aliquots.all_changes(before.aliquots, (_, was, now) => {
    (none, some(aliquot)) = (was, now) else return true
    parent = aliquot.parent else return before.samples.has(aliquot.sample)
    before.aliquots.get(parent)?.sample == aliquot.sample
  })

  kept = tx.keeps_rule("an aliquot belongs to its parent's sample", holds)
  proved require kept
}

// `Contents` keeps each container's total within its volume, and this keeps the total honest.
fn volumes_add_up(before: State, after: State, edit tx: Tx) {
  from_samples = after.aliquots.totals_match(
    before.aliquots,
    key: aliquot => aliquot.sample,
    amount: aliquot => if aliquot.parent is none { aliquot.contents.volume.units } else { 0 },
    totals: after.samples,
    totals_before: before.samples,
    total: sample => sample.contents.drawn.units,
  )

  from_aliquots = after.aliquots.totals_match(
    before.aliquots,
    key: aliquot => aliquot.parent else "",
    amount: aliquot => if aliquot.parent is none { 0 } else { aliquot.contents.volume.units },
    totals: after.aliquots,
    totals_before: before.aliquots,
    total: parent => parent.contents.drawn.units,
  )

  kept = tx.keeps_rule("what's drawn from a container adds up", from_samples and from_aliquots)
  proved require kept
}

fn custodians_are_analysts(before: State, after: State, edit tx: Tx) {
  holds = after.aliquots.all_new_values(
    before.aliquots,
    aliquot => aliquot.custodian,
    name => before.has_role(name, :analyst),
  )

  kept = tx.keeps_rule("custody only goes to a current analyst", holds)
  proved require kept
}

fn only_custodians_use_aliquots(before: State, after: State, edit tx: Tx) {
  holds = after.aliquots.all_changes(before.aliquots, (_, was, now) => {
    earlier = was else return now?.custodian == tx.user_id
    (earlier.custodian == tx.user_id and before.has_role(tx.user_id, :analyst))
      or (tx.user_id == manager and now?.contents == earlier.contents)
  })

  kept = tx.keeps_rule("only its custodian uses an aliquot, though the manager may move it", holds)
  proved require kept
}

fn emptied_containers_stay_empty(before: State, after: State, edit tx: Tx) {
  holds = after.aliquots.all_old_rows(before.aliquots, row => not row.contents.is_emptied)
    and after.samples.all_changes(before.samples, (_, was, now) => {
      was?.contents.is_emptied != true or now?.contents == was?.contents
    })

  kept = tx.keeps_rule("an emptied container stays empty", holds)
  proved require kept
}
