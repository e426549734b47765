// How far each order has got. That's worked out from the stored facts each time, so it can't be
// stale.
import ./definitions { has_result, has_status, is_open, is_result, is_traceable }
import ./quality { ResultStatus }
import ./records { Answer, Order }
import ./results
import ./state { State }

pub type OrderStatus = open | done | cancelled

pub fn status(state: State, sample_id: Str, test: Str, order: Order) -> OrderStatus {
  claim (result == :cancelled) == order.is_cancelled
  claim if is_traceable(state) and not order.is_cancelled {
    (result == :done) == has_result(state, sample_id, test, :released)
  }

  if order.is_cancelled { return :cancelled }
  if find_result(state, sample_id, test, :released) is none { :open } else { :done }
}

// The tests of the sample's open orders, sorted.
pub fn outstanding(state: State, sample_id: Str) -> List<Text> {
  claim if is_traceable(state) {
    every test: Text { result.has(test) == is_open(state, sample_id, test) }
  }

  var tests = List<Text>()
  for row in state.orders.all().under(sample_id) {
    invariant if is_traceable(state) {
      every name: Text {
        tests.has(name)
          == (is_open(state, sample_id, name) and not _rest.rows_left().has((sample_id, name)))
      }
    }

    (_, test) = row.key()
    if status(state, sample_id, test, row.value()) == :open { tests.push(test) }
  }

  tests
}

pub type Stage = in_review | awaiting_blank | drawn | to_draw | exhausted

// The stage of an order that's open.
pub fn stage(state: State, sample_id: Str, test: Str) -> Stage {
  claim if is_traceable(state) { result == definitions.stage(state, sample_id, test) }

  if find_result(state, sample_id, test, :in_review) is not none { return :in_review }
  if find_result(state, sample_id, test, :awaiting_blank) is not none { return :awaiting_blank }

  drawn = state.aliquots.all_with_key(it => it.drawn_for, (sample_id, test)).values()
  if drawn.any(aliquot => aliquot.contents.remaining() > 0) { return :drawn }
  if state.sample(sample_id).contents.remaining() > 0 { return :to_draw }
  if state.aliquots.count_by(it => it.stocked, sample_id) > 0 { :to_draw } else { :exhausted }
}

pub fn find_answer(state: State, sample_id: Str, test: Str) -> Answer? {
  id = try find_result(state, sample_id, test, :released)
  Answer { result: id, run: state.lab_result(id).run }
}

// The id of one of the sample's results for the test that has that status. It goes by way of the
// aliquots, so as to read neither other tests' results nor superseded ones.
fn find_result(state: State, sample_id: Str, test: Str, wanted: ResultStatus) -> Text? {
  require wanted is :awaiting_blank | :in_review | :released
  claim if is_traceable(state) {
    if result is some(id) {
      is_result(state, id, sample_id, test, wanted)
    } else {
      not has_result(state, sample_id, test, wanted)
    }
  }

  for aliquot in state.aliquots.all_with_key(it => it.drawn_for, (sample_id, test)) {
    invariant every id: Text {
      if is_traceable(state) and is_result(state, id, sample_id, test, wanted) {
        state.results.row(id) is some(row) and _rest.rows_left().has(row.aliquot)
      }
    }

    if latest_if(state, aliquot.key(), wanted) is some(id) { return id }
  }

  none
}

// The id of the last result in the aliquot's chain, if it has that status.
fn latest_if(state: State, aliquot_id: Str, wanted: ResultStatus) -> Text? {
  claim if result is some(id) {
    state.results.row(id) is some(row)
      and row.aliquot == aliquot_id
      and has_status(state, row, wanted)
  }

  claim every id: Text {
    if state.results.row(id) is some(row)
        and row.aliquot == aliquot_id
        and row.superseded_by is none {
      result is not none or not has_status(state, row, wanted)
    }
  }

  for latest in state.results.all_with_key(it => it.latest, aliquot_id) {
    invariant every id: Text {
      if state.results.row(id) is some(row)
          and row.aliquot == aliquot_id
          and row.superseded_by is none {
        _rest.rows_left().has(id) or not has_status(state, row, wanted)
      }
    }

    if results.status(state, latest.value()) == wanted { return latest.key() }
  }

  none
}
