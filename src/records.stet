// The rows that the lab stores. What's true of a single row is in its type, and state.stet has the
// rules on how rows may change.
import json { Json }
import ./contents { Contents }

// A short name that goes in a path, such as "nitrate" or "ann.lee". It has no capitals, so two
// names can't differ only by case.
pub type Name = Text
  where is_name(it), "must be 1 to 40 of a-z, 0-9, '.', '_' and '-', and start with a-z or 0-9"

fn is_name(text: Str) -> Bool {
  text.size <= 40
    and text.get(0) is some('a'..='z' | '0'..='9')
    and text.bytes.all(byte => byte is 'a'..='z' | '0'..='9' | '.' | '_' | '-')
}

pub type Line = Text
  where not it.is_blank() and it.char_count() <= 500, "must have 1 to 500 characters"

// The body of a request that only needs a reason.
pub data Why { reason: Line }
pub Why is Json

// The body of a request to hand over an aliquot or a run.
pub data Handover { to: Name, note: Line? }
pub Handover is Json

// What an instrument reports, in its test's unit. Near zero, noise can make it negative.
pub type Reading = Decimal(6) where -1_000_000_000 <= it <= 1_000_000_000

pub type HoldingMinutes = Int where 1 <= it <= 100 * 366 * 24 * 60

pub data LabTest { unit: Line, blank_limit: Reading, holding_minutes: HoldingMinutes }

pub type Role = clerk | analyst | reviewer
pub type Roles = List<Role> where 1 <= it.size <= 3, "must have 1 to 3 roles"

// Someone who has left has no token. Their row stays, so that their name keeps its meaning.
pub data Person { roles: Roles, token_hash: Text? }

pub data Sample { label: Line?, collected_at: Moment, logged_at: Moment, contents: Contents }
  where collected_at <= logged_at

// A result that's released, unless someone has voided its run since.
pub data Answer { result: Text, run: Text }

// A request for one test on one sample. Whether it's open or done is worked out from the results.
// `answer` only spares the worklist from reading the orders that are done.
pub data Order { is_cancelled: Bool = false, answer: Answer? = none }

// `parent` is the aliquot that this one was drawn from, or none if it came straight from the
// sample. One with no `lab_test` is only there to be divided.
pub data Aliquot {
  sample: Text,
  parent: Text?,
  lab_test: Text?,
  custodian: Text,
  contents: Contents,
}

pub data Blank { value: Reading, at: Moment }
pub data Remark { by: Text, at: Moment, reason: Line }

// A run is open until it has its blank. `analyst` is who has it now, and `voiding` is set if
// someone voided it by hand.
pub data Run {
  lab_test: Text,
  analyst: Text,
  opened_at: Moment,
  blank: Blank? = none,
  voiding: Remark? = none,
}

pub data RunHandover { from: Text, to: Text, by: Text, at: Moment, note: Line? }
pub RunHandover is Json { writes_null = true }

pub data Approval { by: Text, at: Moment }
pub Approval is Json

pub data Correction { of: Text, at: Moment, reason: Line }
pub Correction is Json

// A value never changes. A correction is a new result, and the two name each other. `analyst` is
// who entered the value, and had the run at the time.
pub data LabResult {
  sample: Text,
  aliquot: Text,
  run: Text,
  analyst: Text,
  value: Reading,
  tested_at: Moment,
  approvals: List<Approval> = [],
  rejection: Remark? = none,
  correction: Correction? = none,
  superseded_by: Text? = none,
} where are_independent(approvals, analyst)

fn are_independent(approvals: [Approval], analyst: Str) -> Bool {
  match approvals {
    [] => true
    [only] => only.by != analyst
    [first, second] => first.by != analyst and second.by != analyst and first.by != second.by
    else => false
  }
}

// When it got its second approval. It may have been withdrawn since.
pub fn LabResult.released_at(self) -> Moment? { @approvals.get(1)?.at }
