// How the rules tell who's making a change. They don't call access.stet, so that a slip there can't
// loosen them too.
part of state

fn State.has_role(self, name: Str, role: Role) -> Bool {
  @people.get(name) is some(person) and person.token_hash is not none and person.roles.has(role)
}

fn is_analyst_of(before: State, tx: Tx, run: Run) -> Bool {
  run.analyst == tx.user_id and before.has_role(tx.user_id, :analyst)
}

fn is_signed(remark: Remark, tx: Tx) -> Bool { remark.by == tx.user_id and remark.at == tx.now }
