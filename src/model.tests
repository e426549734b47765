// Compares the server with a plain model of SPEC.md and NOTES.md, which calls none of its code. The
// proofs show that nothing wrong is accepted, and this also shows that nothing right is refused.
import server/scenarios { TestClient, move_clock }
import ./lab {
  Lab, because, close_run, divide, draw, enter, hand, hire, ids_in, open_run, sign, with_lab,
}

table Who | analyzes: Bool | reviews: Bool {
  ann     | true           | false
  di      | true           | true
  rita    | false          | true
  rex     | false          | true
}

type Amount = Int where 1 <= it <= 4
type Pick = Int where 0 <= it <= 3  // counts back from the newest

type Step =
  | draw(Who, Amount)
  | divide(Who, Pick, Amount)
  | hand(Who, Pick, Who)
  | open(Who)
  | enter(Who, Pick, Pick)
  | close(Who, Pick, Bool)
  | void(Who, Pick)
  | approve(Who, Pick)
  | reject(Who, Pick)
  | wait_a_day

data Tube { id: Text, holder: Who, left: Int }
data Batch { id: Text, analyst: Who, is_open: Bool = true, is_void: Bool = false }

data Finding {
  id: Text,
  batch: Int,
  is_late: Bool,
  approvers: List<Who> = [],
  is_rejected: Bool = false,
}

data Model {
  lab: Lab,
  di: TestClient,
  sample: Text,
  left: Int = 20,
  days: Int = 0,
  tubes: List<Tube> = [],
  batches: List<Batch> = [],
  findings: List<Finding> = [],
}

fn Model.client(self, who: Who) -> TestClient {
  match who {
    :ann => @lab.ann
    :di => @di
    :rita => @lab.rita
    :rex => @lab.rex
  }
}

fn index(pick: Pick, size: Int) -> Int { size - 1 - pick % size }

// Expects the request to have worked exactly if it's allowed, and returns whether it did.
fn works_if(is_allowed: Bool, reply: scenarios.Reply) -> Bool {
  expect (if is_allowed { [200, 201] } else { [403, 409] }).has(reply.status())
  is_allowed
}

fn Model.take_step(edit self, step: Step) {
  match step {
    :draw(who, amount) => {
      reply = draw(@client(who), @sample, "{amount}")
      if not works_if(who.analyzes and amount <= @left, reply) { return }
      @left -= amount
      @tubes.push(Tube { id: reply.text_at("id"), holder: who, left: amount })
    }
    :divide(who, pick, amount) => {
      at = index(pick, @tubes.size)
      reply = divide(@client(who), @tubes[at].id, "{amount}")
      if not works_if(@tubes[at].holder == who and amount <= @tubes[at].left, reply) { return }
      @tubes[at].left -= amount
      @tubes.push(Tube { id: reply.text_at("id"), holder: who, left: amount })
    }
    :hand(who, pick, to) => {
      at = index(pick, @tubes.size)
      is_allowed = @tubes[at].holder == who and @tubes[at].left > 0 and to.analyzes and to != who
      if works_if(is_allowed, hand(@client(who), @tubes[at].id, to.name)) { @tubes[at].holder = to }
    }
    :open(who) => if who.analyzes {
      @batches.push(Batch { id: open_run(@client(who)), analyst: who })
    }
    :enter(who, run_pick, pick) => {
      (batch, at) = (index(run_pick, @batches.size), index(pick, @tubes.size))
      reply = enter(@client(who), @batches[batch].id, @tubes[at].id)
      is_own = @batches[batch].analyst == who and @tubes[at].holder == who
      if not works_if(is_own and @batches[batch].is_open and @tubes[at].left > 0, reply) { return }
      @tubes[at].left = 0

      // The sample was an hour old at the start, and nitrate may be held for two days.
      @findings.push(Finding { id: reply.text_at("id"), batch, is_late: @days >= 2 })
    }
    :close(who, pick, is_dirty) => {
      at = index(pick, @batches.size)
      reply = close_run(@client(who), @batches[at].id, if is_dirty { "0.051" } else { "0.05" })
      if not works_if(@batches[at].analyst == who and @batches[at].is_open, reply) { return }
      @batches[at].is_open = false
      @batches[at].is_void = is_dirty
    }
    :void(who, pick) => {
      at = index(pick, @batches.size)
      is_allowed = (who.reviews or @batches[at].analyst == who) and not @batches[at].is_void
      if not works_if(is_allowed, @client(who).post("/runs/{@batches[at].id}/void", because)) {
        return
      }

      @batches[at].is_open = false
      @batches[at].is_void = true
    }
    :approve(who, pick) => {
      at = index(pick, @findings.size)
      found = copy @findings[at]
      is_wanted = not @batches[found.batch].is_open
        and found.approvers.size < 2
        and not found.approvers.has(who)
      if works_if(@may_review(who, found) and is_wanted, sign(@client(who), found.id)) {
        @findings[at].approvers.push(who)
      }
    }
    :reject(who, pick) => {
      at = index(pick, @findings.size)
      reply = @client(who).post("/results/{@findings[at].id}/reject", because)
      if works_if(@may_review(who, @findings[at]), reply) { @findings[at].is_rejected = true }
    }
    :wait_a_day => {
      move_clock(24h)
      @days += 1
    }
  }
}

fn Model.stands(self, found: Finding) -> Bool {
  not found.is_rejected and not @batches[found.batch].is_void
}

fn Model.may_review(self, who: Who, found: Finding) -> Bool {
  who.reviews and who != @batches[found.batch].analyst and @stands(found)
}

fn Model.compare(self) {
  clerk = @lab.cleo
  expect clerk.get("/samples/{@sample}").json_at("remaining_ml") == "{@left}.000"
  for tube in @tubes {
    shown = clerk.get("/aliquots/{tube.id}")
    expect shown.text_at("custodian") == tube.holder.name
    expect shown.json_at("remaining_ml") == "{tube.left}.000"
  }

  for found in @findings {
    shown = @lab.rita.get("/results/{found.id}")
    expect shown.json_at("late") == "{found.is_late}"
    expect (shown.text_at("status") == "void") == @batches[found.batch].is_void
  }

  released = @findings.filter(found => found.approvers.size == 2 and @stands(found))
  expect ids_in(clerk.get("/samples/{@sample}/report")) == released.map(found => found.id)
}

// Leaves work at every stage, so that a few generated steps can reach any rule.
const opening: List<Step> = [
  :draw(:di, 2),
  :open(:di),
  :enter(:di, 0, 0),
  :close(:di, 0, false),
  :approve(:rita, 0),
  :wait_a_day,
  :draw(:ann, 2),
  :open(:ann),
  :enter(:ann, 0, 0),
  :open(:di),
  :draw(:di, 4),
  :draw(:ann, 4),
]

test "the server agrees with a plain model" (steps: List<Step>) with scenarios {
  set_time_limit(120s)
  with_lab(lab => {
    var model = Model { lab, di: hire("di", ["analyst", "reviewer"]), sample: lab.log_sample("20") }
    for step in opening + steps { model.take_step(step) }
    model.compare()
  })
}
