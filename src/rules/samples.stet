// The rules on samples.
part of state

// A clerk vouches for a sample's details, and an analyst only draws from it. An analyst who could
// raise its volume could overdraw it, and one who could change its time could avoid a late mark.
fn only_clerks_keep_samples(before: State, after: State, edit tx: Tx) {
  holds = after.samples.all_changes(before.samples, (_, was, now) => {
    later = now else return true
    is_clerk = before.has_role(tx.user_id, :clerk)
    earlier = was else return is_clerk and later.logged_at == tx.now
    later.logged_at == earlier.logged_at
      and (is_clerk or has_same_details(earlier, later))
      and (before.has_role(tx.user_id, :analyst) or later.contents.drawn == earlier.contents.drawn)
  })

  kept = tx.keeps_rule("only clerks keep samples, and only analysts draw", holds)
  proved require kept
}

fn has_same_details(a: Sample, b: Sample) -> Bool {
  (a.label, a.collected_at, a.contents.volume, a.contents.is_emptied)
    == (b.label, b.collected_at, b.contents.volume, b.contents.is_emptied)
}

fn tested_samples_never_get_younger(before: State, after: State, edit tx: Tx) {
  holds = after.samples.all_changes(before.samples, (id, was, now) => {
    (some(earlier), some(later)) = (was, now) else return true
    later.collected_at <= earlier.collected_at or before.results.count_by(it => it.sample, id) == 0
  })

  kept = tx.keeps_rule("a tested sample never gets younger", holds)
  proved require kept
}

fn collection_times_have_passed(before: State, after: State, edit tx: Tx) {
  holds = after.samples.all_changes(before.samples, (_, was, now) => {
    sample = now else return true
    was?.collected_at == sample.collected_at or sample.collected_at <= tx.now
  })

  kept = tx.keeps_rule("no sample is given a collection time in the future", holds)
  proved require kept
}

// This is proved at the end of `State.rules`, as `definitions.owed_samples_stay`.
fn owed_samples_are_not_discarded(before: State, after: State, edit tx: Tx) {
  holds = after.samples.all_changes(before.samples, (id, was, now) => {
    was?.contents.is_emptied == true
      or now?.contents.is_emptied != true
      or progress.outstanding(after, id).is_empty()
  })

  tx.guard_rule("no sample is discarded with an open order", holds)
}
