// The rules on the lab's tests and people.
part of state

fn limits_never_change(before: State, after: State, edit tx: Tx) {
  holds = after.lab_tests.all_old_rows(before.lab_tests, _ => false)
  kept = tx.keeps_rule("a test's limits never change", holds)
  proved require kept
}

fn names_keep_their_meaning(before: State, after: State, edit tx: Tx) {
  holds = after.people.all_changes(before.people, (name, was, now) => {
    now is not none and (was is not none or name != manager)
  })

  kept = tx.keeps_rule("a name always means the same person", holds)
  proved require kept
}

fn only_the_manager_sets_up(before: State, after: State, edit tx: Tx) {
  holds = tx.user_id == manager
    or (after.people.all_changes(before.people, (_, _, _) => false)
      and after.staff_history.all_changes(before.staff_history, (_, _, _) => false)
      and after.lab_tests.all_changes(before.lab_tests, (_, _, _) => false))
  tx.guard_rule("only the manager sets up people and tests", holds)
}

fn staff_changes_are_on_record(before: State, after: State, edit tx: Tx) {
  holds = after.people.all_changes(before.people, (name, was, now) => {
    is_staff_change_recorded(before, after, name, was, now else return true)
  })

  kept = tx.keeps_rule("each change of roles or token is on record", holds)
  proved require kept
}

// Whether there's a new event for each way in which the person's row has changed.
fn is_staff_change_recorded(
  before: State,
  after: State,
  name: Str,
  was: Person?,
  person: Person,
) -> Bool {
  given = Given { roles: person.roles }
  earlier = was else return adds_staff_event(before, after, name, :enrolled(given))
  token_change: StaffChange = if person.token_hash is none {
    :token_revoked
  } else {
    :token_replaced
  }

  (person.roles == earlier.roles or adds_staff_event(before, after, name, :roles_changed(given)))
    and (person.token_hash == earlier.token_hash
      or adds_staff_event(before, after, name, token_change))
}

fn adds_staff_event(before: State, after: State, name: Str, what: StaffChange) -> Bool {
  not after.staff_history.all_changes(before.staff_history, ((whose, _), was, now) => {
    not (was is none and whose == name and now?.what == what)
  })
}
