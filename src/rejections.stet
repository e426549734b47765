// What has been rejected for a result's sample and test, in any aliquot or run. Results are made in
// the order of their ids. An index has the rejected ones, so the others are never walked.
import json { Json }
import ./definitions { is_earlier_attempt }
import ./records { Line, Reading }
import ./state { State }

pub data Rejection { result: Text, value: Reading, by: Text, at: Moment, reason: Line }
pub Rejection is Json

// The rejections of the results for the same sample and test that were made before `id`.
pub fn earlier_than(state: State, id: Str) -> List<Rejection> {
  claim are_all_earlier(state, id, result)

  later = state.lab_result(id)
  test = state.run(later.run).lab_test
  rejected = state.results.all_with_key(it => it.rejected_of_sample, later.sample).keys()
  keys = rejected.filter(key => {
    key < id and state.results.get(key) is some(row) and state.runs.get(row.run)?.lab_test == test
  })

  prove every key in keys { is_earlier_attempt(state, key, id) }
  prove every i in 1..keys.size { keys[i - 1] < keys[i] }
  prove every other: Text {
    if is_earlier_attempt(state, other, id) and state.results.row(other)?.rejection is not none {
      keys.has(other)
    }
  }

  keys.map(key => {
    row = state.results.get(key) else panic("the index only has stored results")
    remark = row.rejection else panic("the index only has rejected results")
    Rejection { result: key, value: row.value, by: remark.by, at: remark.at, reason: remark.reason }
  })
}

// Whether the list has the rejection of each earlier result for the same sample and test as it's
// stored, in order, and nothing else.
pub spec fn are_all_earlier(state: State, id: Str, shown: [Rejection]) -> Bool {
  (every item in shown {
    is_earlier_attempt(state, item.result, id)
      and state.results.row(item.result) is some(row)
      and row.value == item.value
      and row.rejection is some(remark)
      and (remark.by, remark.at, remark.reason) == (item.by, item.at, item.reason)
  })
    and (every i in 1..shown.size { shown[i - 1].result < shown[i].result })
    and every other: Text {
      if is_earlier_attempt(state, other, id) and state.results.row(other) is some(row) {
        row.rejection is none or any item in shown { item.result == other }
      }
    }
}
