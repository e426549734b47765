// How far each order has got. That's worked out from the stored facts each time, so it can't be
// stale.
import ./quality { ResultStatus }
import ./records { Answer, Order }
import ./results
import ./state { State }

pub type OrderStatus = open | done | cancelled

pub fn status(state: State, sample_id: Str, test: Str, order: Order) -> OrderStatus {
  if order.is_cancelled { return :cancelled }
  if find_result(state, sample_id, test, :released) is none { :open } else { :done }
}

// The tests of the sample's open orders, sorted.
pub fn outstanding(state: State, sample_id: Str) -> List<Text> {
  state.orders.all().under(sample_id).to_list().filter_map((((_, test), order)) => {
    if status(state, sample_id, test, order) == :open { some(copy test) } else { none }
  })
}

pub type Stage = in_review | awaiting_blank | drawn | to_draw | exhausted

// The stage of an order that's open.
pub fn stage(state: State, sample_id: Str, test: Str) -> Stage {
  if find_result(state, sample_id, test, :in_review) is not none { return :in_review }
  if find_result(state, sample_id, test, :awaiting_blank) is not none { return :awaiting_blank }

  drawn = state.aliquots.all_with_key(it => it.drawn_for, (sample_id, test)).values()
  if drawn.any(aliquot => aliquot.contents.remaining() > 0) { return :drawn }
  if state.sample(sample_id).contents.remaining() > 0 { return :to_draw }
  if state.aliquots.count_by(it => it.stocked, sample_id) > 0 { :to_draw } else { :exhausted }
}

pub fn find_answer(state: State, sample_id: Str, test: Str) -> Answer? {
  id = try find_result(state, sample_id, test, :released)
  Answer { result: id, run: state.lab_result(id).run }
}

// The id of one of the sample's results for the test that has that status. It goes by way of the
// aliquots, so as to read neither other tests' results nor superseded ones.
fn find_result(state: State, sample_id: Str, test: Str, wanted: ResultStatus) -> Text? {
  require wanted is :awaiting_blank | :in_review | :released

  for aliquot in state.aliquots.all_with_key(it => it.drawn_for, (sample_id, test)) {
    for row in state.results.all_with_key(it => it.latest, aliquot.key()) {
      if results.status(state, row.value()) == wanted { return row.key() }
    }
  }

  none
}
