// What each role may do. Anyone who's signed in may read whatever isn't listed here.
import error
import ./records { Role }
import ./state { State }

pub type Duty = log_samples

table may(role: Role, duty: Duty) -> Bool {
  :clerk | :log_samples => true
  _      | _            => false
}

pub fn permit(state: State, name: Str, duty: Duty) {
  if state.people.get(name) is some(person) and person.roles.any(role => may(role, duty)) { return }
  fail error.forbidden("none of your roles may do this", code: "wrong_role")
}
