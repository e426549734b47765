// These tests break each rule in `State.rules` on purpose. The routes never do, so nothing else
// would notice if a rule were weakened or removed.
import ./contents { Contents, Volume }
import ./history {
  Corrected, Discarded, Drawn, HandedOver, Happening, Logged, OrderCancelled, OrderPlaced, Tested,
}
import ./records { Blank, Correction, Reading, Remark }

const nitrate = LabTest { unit: "mg/L", blank_limit: 0.05, holding_minutes: 2880 }

fn busy_lab() -> State {
  var state = State {}
  state.lab_tests.put("nitrate", nitrate)
  state.people.put("cleo", person(:clerk))
  state.people.put("rita", person(:reviewer))
  state.people.put("di", Person { ..person(:analyst), roles: [:analyst, :reviewer] })
  for name in ["ann", "bo"] { state.people.put(name, person(:analyst)) }
  note_staff(edit state, "ann", :enrolled(Given { roles: [:analyst] }))
  state.samples.put("s", river())
  note(edit state, "s")
  change_sample(edit state, sample => sample.contents.draw(10))
  state.aliquots.put("a", portion(none, 10))

  var spent = Contents(1)
  _ = spent.empty_out()
  state.samples.put("spent", Sample { ..river(), contents: spent })
  state.aliquots.put("spent", Aliquot { ..portion(none, 1), contents: spent })

  state.runs.put("open", anns_run(none))
  state.runs.put("clean", anns_run(0))
  state.runs.put("dirty", anns_run(1))
  state.runs.put("voided", Run { ..anns_run(0), voiding: remark })
  state.runs.put("abandoned", Run { ..anns_run(none), voiding: remark })
  state.results.put("di's", LabResult { ..anns_result("clean"), analyst: "di" })
  for run in ["open", "clean", "dirty", "voided"] { state.results.put(run, anns_result(run)) }
  state.results.put("rejected", LabResult { ..anns_result("clean"), rejection: remark })
  state.results.put("superseded", LabResult { ..anns_result("clean"), superseded_by: "clean" })
  state
}

fn anns_result(run: Str) -> LabResult {
  LabResult {
    sample: "s",
    aliquot: "a",
    run,
    analyst: "ann",
    value: 4.2,
    tested_at: Moment.epoch(),
  }
}

const remark = Remark { by: "rita", at: Moment.epoch(), reason: "A fault" }

fn anns_run(blank: Reading?) -> Run {
  Run {
    lab_test: "nitrate",
    analyst: "ann",
    opened_at: Moment.epoch(),
    blank: blank.map(value => Blank { value, at: Moment.epoch() }),
  }
}

// An aliquot of Ann's, from the river.
fn portion(parent: Text?, volume: Volume) -> Aliquot {
  Aliquot { sample: "s", parent, lab_test: "nitrate", custodian: "ann", contents: Contents(volume) }
}

fn add_aliquot(edit state: State, take aliquot: Aliquot) {
  from = aliquot.parent else aliquot.sample
  note(edit state, "new", :drawn(Drawn { from, into: "new", volume_ml: aliquot.contents.volume }))
  state.aliquots.put("new", aliquot)
}

fn change_sample(edit state: State, change: fn(edit Sample) fails error.Error) {
  expect state.samples.update("s", change) catch _ { false }
  Sample { label, collected_at, contents, .. } = state.sample("s")
  note(edit state, "s", :corrected(Corrected {
    label,
    volume_ml: contents.volume,
    collected_at,
    reason: "A slip",
  }))
}

// Changes Ann's 10 mL aliquot. Whatever is drawn from it is taken to go into "new".
fn change_aliquot(edit state: State, change: fn(edit Aliquot) fails error.Error) {
  expect state.aliquots.update("a", change) catch _ { false }
  Aliquot { custodian, contents, .. } = state.aliquots.get("a") else panic("it was just updated")
  note(
    edit state,
    "a",
    if contents.is_emptied {
      discarded(10)
    } else if Volume.of(contents.drawn) is some(volume_ml) {
      :drawn(Drawn { from: "a", into: "new", volume_ml })
    } else {
      handed_over("ann", custodian)
    },
  )
}

fn river() -> Sample {
  Sample {
    label: none,
    collected_at: Moment.epoch() - 2h,
    logged_at: Moment.epoch(),
    contents: Contents(100),
  }
}

const river_logged = Logged { label: none, volume_ml: 100, collected_at: Moment.epoch() - 2h }

fn discarded(volume_ml: Milliliters) -> Happening {
  :discarded(Discarded { volume_ml, reason: "Spilled" })
}

fn handed_over(from: Str, to: Str) -> Happening {
  :handed_over(HandedOver { from, to, note: none })
}

// Adds to a container's history. `rule_broken_in` fills in who did it.
fn note(edit state: State, container_id: Str, what: Happening = :logged(river_logged)) {
  key = (container_id, "{state.history.size()}")
  state.history.put(key, Event { at: Moment.epoch(), by: "", what })
}

fn note_staff(
  edit state: State,
  name: Str,
  what: StaffChange,
  by: Str = manager,
  at: Moment = Moment.epoch(),
) {
  state.staff_history.put((name, "{state.staff_history.size()}"), StaffEvent { at, by, what })
}

fn person(role: records.Role) -> Person {
  Person { roles: [role], token_hash: Random.below(1 << 50).hex(16) }
}

// Returns the name of the rule that stops `user_id` from making this edit, or "" if none does.
fn rule_broken(user_id: Str, make_edit: fn(edit State)) -> Text {
  rule_broken_in(busy_lab(), user_id, make_edit)
}

// The lab once someone's only role is as a clerk, or once they've left.
fn each_lab_without(name: Str) -> State {
  var state = busy_lab()
  has_left = each(false, true)
  expect state.people.update(name, row => if has_left {
    row.token_hash = none
  } else {
    row.roles = [:clerk]
  })

  state
}

fn rule_broken_in(before: State, user_id: Str, make_edit: fn(edit State)) -> Text {
  var after = copy before, tx = saved_state.fake_tx(user_id, Moment.epoch())
  make_edit(edit after)
  for key in after.history.all().keys().filter(key => not before.history.has(key)) {
    expect after.history.update(key, event => if event.by == "" { event.by = user_id })
  }

  saved_state.run_rules(before, after, edit tx)
  if tx.broken_rule is some(broken) { broken.text() } else { "" }
}

test "a test's limits never change" {
  rule = "a test's limits never change"
  looser = LabTest { ..nitrate, blank_limit: 1 }
  expect rule_broken(manager, state => state.lab_tests.put("nitrate-2", looser)) == ""
  expect rule_broken(manager, state => state.lab_tests.put("nitrate", looser)) == rule
  expect rule_broken(manager, state => state.lab_tests.remove("nitrate")) == rule
}

test "a name always means the same person" {
  rule = "a name always means the same person"
  expect rule_broken(manager, state => state.people.remove("ann")) == rule
  expect rule_broken(manager, state => state.people.put(manager, person(:reviewer))) == rule
}

test "only the manager sets up people and tests" {
  rule = "only the manager sets up people and tests"
  expect rule_broken(manager, state => {
    state.people.put("ann", person(:reviewer))
    note_staff(edit state, "ann", :roles_changed(as_reviewer))
    note_staff(edit state, "ann", :token_replaced)
  }) == ""

  expect rule_broken("ann", state => note_staff(edit state, "bo", :token_replaced, "ann")) == rule
  expect rule_broken("ann", state => state.people.put("ann", person(:reviewer))) == rule
  expect rule_broken("ann", state => state.lab_tests.put("nitrate-2", nitrate)) == rule
}

test "history is never rewritten" {
  expect rule_broken(manager, state => state.history.remove(("s", "0")))
    == "history is never rewritten"
  expect rule_broken(manager, state => state.staff_history.remove(("ann", "0")))
    == "history is never rewritten"
  expect rule_broken(manager, state => {
    expect state.staff_history.update(("ann", "0"), event => event.what = :token_replaced)
  }) == "history is never rewritten"
}

const as_reviewer = Given { roles: [:reviewer] }

// A change to a person, and the one event that describes it.
const staff_changes: List<(Text, StaffChange)> = [
  ("uma", :enrolled(as_reviewer)),
  ("ann", :roles_changed(as_reviewer)),
  ("ann", :token_replaced),
  ("ann", :token_revoked),
]

fn change_staff(edit state: State, name: Str, what: StaffChange) {
  match what {
    :enrolled(_) => state.people.put(name, person(:reviewer))
    :roles_changed(given) => {
      expect state.people.update(name, row => row.roles = given.roles)
    }
    :token_replaced => {
      expect state.people.update(name, row => row.token_hash = "new")
    }
    :token_revoked => {
      expect state.people.update(name, row => row.token_hash = none)
    }
  }
}

test "each change of roles or token is on record" {
  rule = "each change of roles or token is on record"
  (name, truth) = each(staff_changes)
  expect rule_broken(manager, state => change_staff(edit state, name, truth)) == rule

  (whose, what) = (each(name, "bo"), each(staff_changes).1)
  expect (if whose == name and what == truth { "" } else { rule })
    == rule_broken(manager, state => {
      change_staff(edit state, name, truth)
      note_staff(edit state, whose, what)
    })
}

test "a container stays on record, with each change to it" {
  rule = "a container stays on record, with each change to it"
  expect rule_broken("cleo", state => {
    state.samples.put("new", river())
    note(edit state, "new")
  }) == ""

  expect rule_broken("cleo", state => state.samples.put("new", river())) == rule
  expect rule_broken("ann", state => state.aliquots.put("new", portion(none, 1))) == rule
  expect rule_broken("cleo", state => {
    state.samples.remove("s")
    note(edit state, "s")
  }) == rule
}

fn log_as(name: Str, sample: Sample) -> Text {
  rule_broken(name, state => {
    state.samples.put("new", sample)
    note(edit state, "new")
  })
}

test "only clerks keep samples, and only analysts draw" {
  rule = "only clerks keep samples, and only analysts draw"
  (name, verdict) = each(("cleo", ""), ("ann", rule), ("rita", rule), (manager, rule), ("", rule))
  expect log_as(name, river()) == verdict
  for detail in 0..4 {
    expect verdict == rule_broken(name, state => change_sample(edit state, sample => match detail {
      0 => sample.label = "Lake"
      1 => sample.collected_at -= 1h
      2 => sample.contents.correct_volume(200)
      else => { _ = sample.contents.empty_out() }
    }))
  }

  expect (if name == "ann" { "" } else { rule }) == rule_broken(name, state => {
    change_sample(edit state, sample => sample.contents.draw(5))
    add_aliquot(edit state, portion(none, 5))
  })
}

test "a sample says truly when it was logged" {
  rule = "only clerks keep samples, and only analysts draw"
  expect log_as("cleo", Sample { ..river(), logged_at: Moment.epoch() + 1h }) == rule
  expect rule_broken("cleo", state => change_sample(edit state, sample => sample.logged_at += 1h))
    == rule
}

test "an aliquot's origin never changes" {
  expect rule_broken("ann", state => change_aliquot(edit state, aliquot => aliquot.lab_test = none))
    == "an aliquot's origin never changes"
}

test "an aliquot belongs to its parent's sample" {
  rule = "an aliquot belongs to its parent's sample"
  for (sample, verdict) in [("s", ""), ("spent", rule), ("nope", rule)] {
    expect verdict == rule_broken("ann", state => {
      change_aliquot(edit state, aliquot => aliquot.contents.draw(5))
      add_aliquot(edit state, Aliquot { ..portion("a", 5), sample })
    })
  }

  for stray in [
    portion("nope", 5),
    portion("new", 5),
    Aliquot { ..portion(none, 5), sample: "nope" },
  ] {
    expect rule_broken("ann", state => add_aliquot(edit state, stray)) == rule
  }
}

test "what's drawn from a container adds up" {
  rule = "what's drawn from a container adds up"
  expect rule_broken("ann", state => add_aliquot(edit state, portion(none, 5))) == rule
  expect rule_broken("ann", state => add_aliquot(edit state, portion("a", 5))) == rule
  expect rule_broken("ann", state => change_sample(edit state, sample => sample = river())) == rule
  for (taken, verdict) in [(Volume(5), ""), (Volume(4), rule)] {
    expect verdict == rule_broken("ann", state => {
      change_aliquot(edit state, aliquot => aliquot.contents.draw(taken))
      add_aliquot(edit state, portion("a", 5))
    })
  }
}

fn give_to(edit state: State, name: Str) {
  change_aliquot(edit state, aliquot => aliquot.custodian = name)
}

test "custody only goes to a current analyst" {
  for name in ["cleo", "nobody", ""] {
    expect rule_broken("ann", state => give_to(edit state, name))
      == "custody only goes to a current analyst"
  }
}

test "only its custodian uses an aliquot, though the manager may move it" {
  rule = "only its custodian uses an aliquot, though the manager may move it"
  expect rule_broken("ann", state => give_to(edit state, "bo")) == ""
  expect rule_broken(manager, state => give_to(edit state, "bo")) == ""
  expect rule_broken("bo", state => give_to(edit state, "bo")) == rule
  expect rule_broken_in(each_lab_without("ann"), "ann", state => give_to(edit state, "bo")) == rule
  expect rule_broken(manager, state => change_aliquot(edit state, aliquot => {
    _ = aliquot.contents.empty_out()
  })) == rule

  expect rule == rule_broken("bo", state => {
    change_sample(edit state, sample => sample.contents.draw(5))
    add_aliquot(edit state, portion(none, 5))
  })
}

test "an emptied container stays empty" {
  rule = "an emptied container stays empty"
  expect rule == rule_broken("cleo", state => {
    state.samples.put("spent", river())
    note(edit state, "spent")
  })

  expect rule == rule_broken("ann", state => {
    state.aliquots.put("spent", portion(none, 1))
    note(edit state, "spent")
  })
}

test "a run's test, blank and voiding are final" {
  rule = "a run's test, blank and voiding are final"
  expect rule_broken("ann", state => state.runs.put("open", anns_run(0))) == ""
  expect rule_broken("ann", state => state.runs.put("dirty", anns_run(0))) == rule
  expect rule_broken("ann", state => state.runs.put("voided", anns_run(0))) == rule
  expect rule_broken("ann", state => state.runs.remove("dirty")) == rule
  for_lead = Run { ..anns_run(none), lab_test: "lead" }
  expect rule_broken("ann", state => state.runs.put("open", for_lead)) == rule
}

const ann_to_bo = RunHandover { from: "ann", to: "bo", by: "ann", at: Moment.epoch(), note: none }

fn pass_run(edit state: State, id: Str, handover: RunHandover) {
  expect state.runs.update(id, run => run.analyst = handover.to)
  state.run_handovers.put((id, "{state.run_handovers.size()}"), handover)
}

// The lab once one of Ann's runs has gone to each of these people in turn.
fn lab_after_handovers(id: Str, receivers: [Str]) -> State {
  var state = busy_lab()
  for to in receivers {
    from = state.run(id).analyst
    pass_run(edit state, id, RunHandover { ..ann_to_bo, from, to, by: from })
  }

  state
}

test "a run is its opener's until a handover is on record" {
  rule = "a run is its opener's until a handover is on record"
  expect rule_broken("ann", state => pass_run(edit state, "open", ann_to_bo)) == ""
  expect rule_broken("bo", state => state.runs.put("new", anns_run(none))) == rule
  expect rule_broken("bo", state => state.runs.put("open", Run { ..anns_run(none), analyst: "bo" }))
    == rule
}

test "only its analyst or a reviewer hands over a run, while it's open, to another analyst" {
  rule = "only its analyst or a reviewer hands over a run, while it's open, to another analyst"
  for by in ["ann", "rita"] {
    handover = RunHandover { ..ann_to_bo, by }
    expect rule_broken(by, state => pass_run(edit state, "open", handover)) == ""
    expect rule
      == rule_broken_in(each_lab_without(by), by, state => pass_run(edit state, "open", handover))
  }

  for by in ["bo", "cleo", manager, ""] {
    handover = RunHandover { ..ann_to_bo, by }
    expect rule_broken(by, state => pass_run(edit state, "open", handover)) == rule
  }

  for to in ["ann", "rita", "cleo", "nobody"] {
    handover = RunHandover { ..ann_to_bo, to }
    expect rule_broken("ann", state => pass_run(edit state, "open", handover)) == rule
  }

  for id in ["clean", "dirty", "abandoned"] {
    expect rule_broken("ann", state => pass_run(edit state, id, ann_to_bo)) == rule
  }
}

test "a run's handover says truly who gave it to whom, and when" {
  lie = each(
    RunHandover { ..ann_to_bo, from: "di" },
    RunHandover { ..ann_to_bo, to: "di" },
    RunHandover { ..ann_to_bo, by: "rita" },
    RunHandover { ..ann_to_bo, at: Moment.epoch() - 1h },
  )

  expect "an event says truly what happened" == rule_broken("ann", state => {
    pass_run(edit state, "open", ann_to_bo)
    state.run_handovers.put(("open", "0"), lie)
  })
}

test "a run's handover is never rewritten" {
  rule = "history is never rewritten"
  before = lab_after_handovers("open", ["bo"])
  noted = RunHandover { ..ann_to_bo, note: "An afterthought" }
  expect rule == rule_broken_in(before, "ann", state => state.run_handovers.remove(("open", "0")))
  expect rule
    == rule_broken_in(before, "ann", state => state.run_handovers.put(("open", "0"), noted))
}

test "only its analyst opens a run and enters its blank" {
  rule = "only its analyst opens a run and enters its blank"
  earlier = Moment.epoch() - 1h
  expect rule_broken("ann", state => state.runs.put("new", anns_run(none))) == ""
  for name in ["bo", "rita", "cleo", manager, ""] {
    expect rule_broken(name, state => state.runs.put("open", anns_run(0))) == rule
  }

  for (id, forged) in [
    ("new", anns_run(0)),
    ("new", Run { ..anns_run(none), opened_at: earlier }),
    ("open", Run { ..anns_run(none), blank: Blank { value: 0, at: earlier } }),
    ("abandoned", Run { ..anns_run(0), voiding: remark }),
  ] {
    expect rule_broken("ann", state => state.runs.put(id, forged)) == rule
  }

  later = each_lab_without("ann")
  expect rule_broken_in(later, "ann", state => state.runs.put("open", anns_run(0))) == rule
  expect rule_broken_in(later, "ann", state => state.runs.put("new", anns_run(none))) == rule
}

fn void_as(edit state: State, name: Str, at: Moment = Moment.epoch()) {
  expect state.runs.update("clean", run => run.voiding = Remark { ..remark, by: name, at })
}

test "only its analyst or a reviewer voids a run" {
  rule = "only its analyst or a reviewer voids a run"
  for name in ["ann", "rita"] {
    expect rule_broken(name, state => void_as(edit state, name)) == ""
    expect rule_broken(name, state => void_as(edit state, "di")) == rule
    expect rule_broken(name, state => void_as(edit state, name, Moment.epoch() - 1h)) == rule
    expect rule_broken_in(each_lab_without(name), name, state => void_as(edit state, name)) == rule
  }

  for name in ["bo", "cleo", manager, ""] {
    expect rule_broken(name, state => void_as(edit state, name)) == rule
  }

  born_void = Run { ..anns_run(none), voiding: remark }
  expect rule_broken("ann", state => state.runs.put("new", born_void)) == rule
}

test "a result is never rewritten" {
  rule = "a result is never rewritten"
  altered = LabResult { ..anns_result("clean"), value: 0 }
  expect rule_broken("ann", state => state.results.put("clean", altered)) == rule
  renamed = LabResult { ..anns_result("clean"), analyst: "bo" }
  expect rule_broken("ann", state => state.results.put("clean", renamed)) == rule
  for id in ["dirty", "rejected", "superseded"] {
    expect rule_broken("ann", state => state.results.put(id, anns_result("clean"))) == rule
  }

  expect rule_broken("ann", state => state.results.remove("dirty")) == rule
}

fn add_result(edit state: State, take row: LabResult) {
  change_aliquot(edit state, aliquot => { _ = aliquot.contents.empty_out() })
  state.results.put("new", row)
}

test "a result says truly who tested what, and when" {
  rule = "a result says truly who tested what, and when"
  genuine = anns_result("open")
  expect rule_broken("ann", state => add_result(edit state, genuine)) == ""
  expect rule_broken("ann", state => state.results.put("new", genuine)) == rule
  for forged in [
    LabResult { ..genuine, analyst: "bo" },
    LabResult { ..genuine, tested_at: Moment.epoch() - 1h },
    LabResult { ..genuine, run: "clean" },
    LabResult { ..genuine, run: "abandoned" },
    LabResult { ..genuine, sample: "spent" },
    LabResult { ..genuine, aliquot: "spent" },
  ] {
    expect rule_broken("ann", state => add_result(edit state, forged)) == rule
  }
}

test "a result isn't dated before its sample was collected" {
  rule = "a result says truly who tested what, and when"
  (collected_at, verdict) = each((Moment.epoch(), ""), (Moment.epoch() + 1ms, rule))
  var before = busy_lab()
  expect before.samples.update("s", sample => {
    sample.logged_at = collected_at
    sample.collected_at = collected_at
  })

  expect verdict
    == rule_broken_in(before, "ann", state => add_result(edit state, anns_result("open")))
}

fn correct(edit state: State, id: Str, row: LabResult) {
  expect state.results.update(id, original => original.superseded_by = "new")
  correction = Correction { of: id, at: Moment.epoch(), reason: "A slip" }
  state.results.put("new", LabResult { ..row, value: 1, correction })
}

test "a correction is its run's analyst's, and keeps its result's run and time" {
  rule = "a result says truly who tested what, and when"
  genuine = anns_result("clean")
  backdated = LabResult { ..genuine, tested_at: Moment.epoch() - 1h }
  expect rule_broken("ann", state => correct(edit state, "clean", genuine)) == ""
  expect rule_broken("bo", state => correct(edit state, "clean", genuine)) == rule
  expect rule_broken("ann", state => correct(edit state, "dirty", genuine)) == rule
  expect rule_broken("ann", state => correct(edit state, "clean", backdated)) == rule
  expect rule_broken_in(
    each_lab_without("ann"),
    "ann",
    state => correct(edit state, "clean", genuine),
  ) == rule
}

test "once a run is handed over, only its receiver corrects a result, in their own name" {
  (caller, analyst) = (each("ann", "bo", "di"), each("ann", "bo", "di"))
  row = LabResult { ..anns_result("open"), analyst }
  before = lab_after_handovers("open", ["bo"])
  rule = "a result says truly who tested what, and when"
  expect rule_broken_in(before, caller, state => correct(edit state, "open", row))
    == if caller == "bo" and analyst == "bo" { "" } else { rule }
}

test "a correction has a new value, and says truly when it was made" {
  backdated = Correction { of: "rejected", at: Moment.epoch() - 1h, reason: "A slip" }
  is_backdated = each(false, true)
  expect "a result says truly who tested what, and when" == rule_broken("ann", state => {
    correct(edit state, "rejected", anns_result("clean"))
    expect state.results.update("new", row => if is_backdated {
      row.correction = backdated
    } else {
      row.value = 4.2
    })
  })
}

test "no correction restores a rejected value" {
  rule = "no correction restores a rejected value"
  (aliquot, rejection, verdict) =
    each(("a", some(remark), rule), ("a", none, ""), ("spent", some(remark), ""))
  var before = busy_lab()
  before.results.put("earlier", LabResult { ..anns_result("clean"), aliquot, value: 1, rejection })
  expect verdict
    == rule_broken_in(before, "ann", state => correct(edit state, "clean", anns_result("clean")))
}

fn approve_as(edit state: State, id: Str, name: Str) {
  expect state.results.update(id, row => row.approvals.push(Approval {
    by: name,
    at: Moment.epoch(),
  }))
}

test "an approval is a reviewer's own, in a valid run" {
  rule = "an approval is a reviewer's own, in a valid run"
  expect rule_broken("rita", state => approve_as(edit state, "clean", "rita")) == ""
  expect rule_broken("rita", state => approve_as(edit state, "clean", "rex")) == rule
  expect rule_broken("bo", state => approve_as(edit state, "clean", "bo")) == rule
  for id in ["open", "dirty", "voided"] {
    expect rule_broken("rita", state => approve_as(edit state, id, "rita")) == rule
  }

  expect rule == rule_broken("ann", state => {
    add_result(edit state, anns_result("open"))
    approve_as(edit state, "new", "rita")
  })
}

fn reject_as(edit state: State, id: Str, name: Str, at: Moment = Moment.epoch()) {
  expect state.results.update(id, row => row.rejection = Remark { ..remark, by: name, at })
}

test "only a reviewer who didn't test it rejects a result" {
  rule = "only a reviewer who didn't test it rejects a result"
  expect rule_broken("di", state => reject_as(edit state, "clean", "di")) == ""
  expect rule_broken("di", state => reject_as(edit state, "di's", "di")) == rule
  expect rule_broken("di", state => reject_as(edit state, "clean", "rita")) == rule
  expect rule_broken("di", state => reject_as(edit state, "clean", "di", Moment.epoch() - 1h))
    == rule
  expect rule_broken_in(each_lab_without("di"), "di", state => reject_as(edit state, "clean", "di"))
    == rule
  for name in ["ann", "bo", "cleo", manager, ""] {
    expect rule_broken(name, state => reject_as(edit state, "clean", name)) == rule
  }

  born_rejected = LabResult { ..anns_result("open"), rejection: remark }
  expect rule_broken("ann", state => add_result(edit state, born_rejected)) == rule
}

test "nobody who has held a run approves or rejects a result in it" {
  holders: List<List<Str>> = [["di"], ["di", "bo"], ["bo", "di", "ann"]]
  before = lab_after_handovers("clean", each(holders))
  expect rule_broken_in(before, "rita", state => approve_as(edit state, "clean", "rita")) == ""
  expect rule_broken_in(before, "di", state => approve_as(edit state, "clean", "di"))
    == "an approval is a reviewer's own, in a valid run"
  expect rule_broken_in(before, "di", state => reject_as(edit state, "open", "di")) == ""
  expect rule_broken_in(before, "di", state => reject_as(edit state, "clean", "di"))
    == "only a reviewer who didn't test it rejects a result"
}

fn supersede(edit state: State, id: Str, next: Str) {
  expect state.results.update(id, row => row.superseded_by = next)
}

test "only a correction supersedes a result" {
  rule = "only a correction supersedes a result"
  for next in ["nope", "open", "clean"] {
    expect rule_broken("ann", state => supersede(edit state, "clean", next)) == rule
  }

  expect rule == rule_broken("ann", state => {
    correct(edit state, "clean", anns_result("clean"))
    supersede(edit state, "open", "new")
  })
}

test "a tested sample never gets younger" {
  for (shift, verdict) in [(-1h, ""), (1h, "a tested sample never gets younger")] {
    expect verdict == rule_broken(
      "cleo",
      state => change_sample(edit state, sample => sample.collected_at += shift),
    )
  }
}

test "no sample is given a collection time in the future" {
  rule = "no sample is given a collection time in the future"
  var before = busy_lab()
  expect before.samples.update("s", sample => {
    sample.logged_at += 2h
    sample.collected_at = sample.logged_at
  })

  for (ahead, verdict) in [(0ms, ""), (1ms, rule)] {
    expect verdict == rule_broken_in(before, "cleo", state => {
      change_sample(edit state, sample => sample.collected_at = Moment.epoch() + ahead)
    })
  }

  expect "" == rule_broken_in(before, "cleo", state => {
    change_sample(edit state, sample => sample.label = "Lake")
  })
}

// Checks that `truth` may be recorded for an edit, and that none of the `lies` may be added to it.
fn expect_only(
  user_id: Str,
  id: Str,
  truth: Happening,
  lies: [Happening],
  make_edit: fn(edit State),
) {
  for what in [truth] + lies {
    verdict = if what == truth { "" } else { "an event says truly what happened" }
    expect verdict == rule_broken(user_id, state => {
      make_edit(edit state)
      note(edit state, id, what)
    })
  }
}

test "an event has its change's caller and time" {
  (by, at) = each(("bo", Moment.epoch()), ("ann", Moment.epoch() - 1h))
  expect "an event says truly what happened" == rule_broken("ann", state => {
    give_to(edit state, "bo")
    state.history.put(("a", "forged"), Event { at, by, what: handed_over("ann", "bo") })
  })
}

test "an event says truly what was logged or corrected" {
  corrected = Corrected {
    label: "Lake",
    volume_ml: 100,
    collected_at: river().collected_at,
    reason: "A slip",
  }

  lies: List<Happening> = [
    :logged(Logged { ..river_logged, label: "Lake" }),
    :logged(Logged { ..river_logged, volume_ml: 99 }),
    :logged(Logged { ..river_logged, collected_at: Moment.epoch() }),
    :corrected(Corrected { ..corrected, label: none }),
  ]

  expect_only(
    "cleo",
    "new",
    :logged(river_logged),
    lies,
    state => state.samples.put("new", river()),
  )
  expect_only(
    "cleo",
    "s",
    :corrected(corrected),
    lies,
    state => change_sample(edit state, sample => sample.label = "Lake"),
  )
}

test "an event says truly what was drawn, and who got it" {
  drawn = Drawn { from: "s", into: "new", volume_ml: 5 }
  lies: List<Happening> = [
    :drawn(Drawn { ..drawn, from: "a" }),
    :drawn(Drawn { ..drawn, volume_ml: 4 }),
    :drawn(Drawn { from: "s", into: "a", volume_ml: 10 }),
  ]

  expect_only("ann", each("s", "new"), :drawn(drawn), lies, state => {
    change_sample(edit state, sample => sample.contents.draw(5))
    add_aliquot(edit state, portion(none, 5))
  })

  other_hands = [handed_over("di", "bo"), handed_over("ann", "di"), discarded(10)]
  expect_only(
    manager,
    "a",
    handed_over("ann", "bo"),
    other_hands,
    state => give_to(edit state, "bo"),
  )
}

test "an event says truly what was tested or discarded" {
  tested = Tested { run: "open", volume_ml: 10 }
  lies: List<Happening> = [
    :tested(Tested { ..tested, run: "clean" }),
    :tested(Tested { ..tested, volume_ml: 9 }),
  ]
  expect_only(
    "ann",
    "a",
    :tested(tested),
    lies,
    state => add_result(edit state, anns_result("open")),
  )
  expect_only("ann", "a", discarded(10), [discarded(9), :tested(tested)], state => {
    change_aliquot(edit state, aliquot => { _ = aliquot.contents.empty_out() })
  })

  expect_only("cleo", "s", discarded(90), [discarded(100)], state => {
    change_sample(edit state, sample => { _ = sample.contents.empty_out() })
  })
}

test "an event says truly what happened to a person, who did it and when" {
  (name, truth) = each(staff_changes)
  epoch = Moment.epoch()
  lies: List<(Text, StaffChange, Text, Moment)> = [
    (name, truth, "bo", epoch),
    (name, truth, manager, epoch - 1h),
    (name, :enrolled(Given { roles: [:clerk] }), manager, epoch),
    (name, :roles_changed(Given { roles: [:clerk] }), manager, epoch),
    (name, if truth == :token_revoked { :token_replaced } else { :token_revoked }, manager, epoch),
    ("rita", :enrolled(as_reviewer), manager, epoch),
    ("uma", :roles_changed(as_reviewer), manager, epoch),
    ("uma", :token_replaced, manager, epoch),
  ]

  (whose, lie, by, at) = each(lies)
  expect "an event says truly what happened" == rule_broken(manager, state => {
    change_staff(edit state, name, truth)
    note_staff(edit state, name, truth)
    note_staff(edit state, whose, lie, by, at)
  })
}

fn ordered(test: Str) -> Happening { :ordered(OrderPlaced { test }) }

fn order_nitrate(edit state: State) {
  state.orders.put(("s", "nitrate"), Order {})
  note(edit state, "s", ordered("nitrate"))
}

fn cancelled(test: Str) -> Happening {
  :order_cancelled(OrderCancelled { test, reason: "Withdrawn" })
}

fn cancel_nitrate(edit state: State) {
  state.orders.put(("s", "nitrate"), Order { is_cancelled: true })
  note(edit state, "s", cancelled("nitrate"))
}

fn lab_with_order() -> State {
  var state = busy_lab()
  order_nitrate(edit state)
  state
}

test "only clerks place or cancel orders" {
  rule = "only clerks place or cancel orders"
  other = each("ann", "rita", "manager")
  expect rule_broken("cleo", order_nitrate) == ""
  expect rule_broken(other, order_nitrate) == rule
  expect rule_broken_in(lab_with_order(), "cleo", cancel_nitrate) == ""
  expect rule_broken_in(lab_with_order(), other, cancel_nitrate) == rule
}

test "an order stays on record, with each change to it" {
  rule = "an order stays on record, with each change to it"
  expect rule == rule_broken("cleo", state => state.orders.put(("s", "nitrate"), Order {}))
  expect rule == rule_broken("cleo", state => {
    order_nitrate(edit state)
    state.orders.put(("spent", "nitrate"), Order {})
  })

  expect rule
    == rule_broken_in(lab_with_order(), "cleo", state => state.orders.remove(("s", "nitrate")))
}

test "an event says truly what was ordered" {
  expect_only("cleo", "s", ordered("nitrate"), [ordered("ph")], order_nitrate)
  expect rule_broken_in(lab_with_order(), "cleo", order_nitrate)
    == "an event says truly what happened"
}

test "an event says truly what was cancelled" {
  rule = "an event says truly what happened"
  expect rule_broken("cleo", cancel_nitrate) == rule
  expect rule == rule_broken_in(lab_with_order(), "cleo", state => {
    note(edit state, "s", cancelled("nitrate"))
  })
}

fn discard_river(edit state: State) {
  change_sample(edit state, sample => { _ = sample.contents.empty_out() })
}

test "no sample is discarded with an open order" {
  rule = "no sample is discarded with an open order"
  expect rule_broken_in(lab_with_order(), "cleo", discard_river) == rule
  expect rule == rule_broken("cleo", state => {
    order_nitrate(edit state)
    discard_river(edit state)
  })

  expect "" == rule_broken_in(lab_with_order(), "cleo", state => {
    cancel_nitrate(edit state)
    discard_river(edit state)
  })
}
