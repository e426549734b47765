// The ways to find a table's rows other than by their keys.
import server/store
import ./history { Event }
import ./records { Aliquot, LabResult, Order, Person, Run, RunHandover }

pub data PersonIndexes { token: store.Index<Text> }

pub PersonIndexes is store.Indexes<Text, Person> {
  fn add_keys(edit self, _name: Text, person: Person) {
    if person.token_hash is some(hash) { @token.add_unique(hash) }
  }
}

// `collected` is by sample, and then by the collection time that the event gave it.
pub data EventIndexes { collected: store.Index<(Text, Moment)> }

pub EventIndexes is store.Indexes<(Text, Text), Event> {
  fn add_keys(edit self, key: (Text, Text), event: Event) {
    if event.collected_at() is some(at) { @collected.add((key.0, at)) }
  }
}

// `drawn_for` is by sample and test. `stocked`, `holder` and `waiting` leave out the empty ones.
pub data AliquotIndexes {
  sample: store.Index<Text>,
  drawn_for: store.Index<(Text, Text)>,
  stocked: store.Index<Text>,
  holder: store.Index<Text>,
  waiting: store.Index<Bool>,
}

pub AliquotIndexes is store.Indexes<Text, Aliquot> {
  fn add_keys(edit self, _id: Text, aliquot: Aliquot) {
    claim @sample.has(aliquot.sample)
    claim if not aliquot.contents.is_emptied and aliquot.contents.drawn < aliquot.contents.volume {
      @holder.has(aliquot.custodian) and (aliquot.lab_test is none or @waiting.has(true))
    }

    @sample.add(aliquot.sample)
    if aliquot.lab_test is some(name) { @drawn_for.add((aliquot.sample, name)) }
    if aliquot.contents.remaining() == 0 { return }
    @stocked.add(aliquot.sample)
    @holder.add(aliquot.custodian)
    if aliquot.lab_test is not none { @waiting.add(true) }
  }
}

// `tested` is by run, and then by time. `latest` is by aliquot, and has the last of its chain.
// Two have just the rejected results: `rejected_of_aliquot` finds the values that a chain can't go
// back to, and `rejected_of_sample` finds the rejections that reviewers are shown.
pub data ResultIndexes {
  run: store.Index<Text>,
  tested: store.Index<(Text, Moment)>,
  sample: store.Index<Text>,
  rejected_of_aliquot: store.Index<Text>,
  rejected_of_sample: store.Index<Text>,
  latest: store.Index<Text>,
}

pub ResultIndexes is store.Indexes<Text, LabResult> {
  fn add_keys(edit self, _id: Text, row: LabResult) {
    // A result that's left out would be missing from its run's list or its sample's report.
    claim @run.has(row.run) and @sample.has(row.sample)

    @run.add(row.run)
    @tested.add((row.run, row.tested_at))
    @sample.add(row.sample)
    if row.rejection is not none {
      @rejected_of_aliquot.add(row.aliquot)
      @rejected_of_sample.add(row.sample)
    }

    if row.superseded_by is none { @latest.add(row.aliquot) }
  }
}

// `voided` has the ones that were voided by hand.
pub data RunIndexes { voided: store.Index<Bool> }

pub RunIndexes is store.Indexes<Text, Run> {
  fn add_keys(edit self, _id: Text, run: Run) {
    if run.voiding is not none { @voided.add(true) }
  }
}

// `giver` is by run, and then by who had it.
pub data RunHandoverIndexes { giver: store.Index<(Text, Text)> }

pub RunHandoverIndexes is store.Indexes<(Text, Text), RunHandover> {
  fn add_keys(edit self, key: (Text, Text), handover: RunHandover) {
    @giver.add((key.0, handover.from))
  }
}

// `answered_in` is by the answer's run. Both leave out the cancelled ones.
pub data OrderIndexes { unanswered: store.Index<Bool>, answered_in: store.Index<Text> }

pub OrderIndexes is store.Indexes<(Text, Text), Order> {
  fn add_keys(edit self, _key: (Text, Text), order: Order) {
    if order.is_cancelled { return }
    if order.answer is some(answer) { @answered_in.add(answer.run) } else { @unanswered.add(true) }
  }
}
