// The rules on orders. samples.stet has the one on discarding a sample that has an open order.
part of state

fn only_clerks_keep_orders(before: State, after: State, edit tx: Tx) {
  holds = after.orders.all_changes(before.orders, (_, was, now) => {
    now?.is_cancelled == was?.is_cancelled or before.has_role(tx.user_id, :clerk)
  })

  kept = tx.keeps_rule("only clerks place or cancel orders", holds)
  proved require kept
}

fn orders_stay_on_record(before: State, after: State, edit tx: Tx) {
  holds = after.orders.all_changes(before.orders, ((id, _), was, now) => {
    order = now else return false
    was?.is_cancelled == order.is_cancelled or adds_event(before, after, id)
  })

  kept = tx.keeps_rule("an order stays on record, with each change to it", holds)
  proved require kept
}
