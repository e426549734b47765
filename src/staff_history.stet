// What has happened to each person's roles and token, in order. No event holds a token or its hash.
import json { Json }
import ./records { Roles }

pub data Given { roles: Roles }
pub type StaffChange = enrolled(Given) | roles_changed(Given) | token_replaced | token_revoked
pub StaffChange is Json { tag = :member("event") }

pub data StaffEvent { at: Moment, by: Text, what: StaffChange }
