// Compares the server with a plain model of SPEC.md, README.md and NOTES.md, which calls none of
// its code. The proofs show that nothing wrong is accepted, and this also shows that nothing right
// is refused.
import json
import server/scenarios { Reply, TestClient, kill, move_clock, start }
import ./lab {
  Lab, ask_for, because, call_off, close_run, column, hand, hand_run, hire, reject_result, sign,
  void_run, with_lab, with_token,
}

type Who = cleo | ann | di | rita | rex | manager
type Job = clerk | analyst | reviewer

table Assay | holding_days: Int | max_blank: Int {
  nitrate   | 2                 | 50_000
  lead      | 1                 | 50_001
}

const lead = `{"name":"lead","unit":"ug/L","blank_limit":0.050001,"holding_minutes":1440}`

type Amount = Int where 1 <= it <= 4
type Pick = Int where 0 <= it <= 3  // counts back from the newest
type Value = Int where 0 <= it <= 2
type Shift = Int where -2 <= it <= 2                // in days
type BlankValue = Int where 50_000 <= it <= 50_002  // in millionths

type Step =
  | log(Shift)
  | log_for(Shift, Assay, Assay?)
  | redate(Pick, Shift)
  | resize(Pick, Shift)
  | discard_sample(Pick)
  | order(Pick, Assay)
  | cancel(Pick, Assay)
  | draw(Pick, Amount, Assay?)
  | divide(Pick, Amount, Assay?)
  | hand(Pick, Who)
  | discard(Pick)
  | open(Assay)
  | enter(Pick, Pick, Value)
  | hand_run(Pick, Who)
  | close(Pick, BlankValue)
  | void(Pick)
  | approve(Pick)
  | reject(Pick)
  | correct(Pick, Value)
  | move(Pick, Who)
  | set_jobs(Who, Job, Job)
  | revoke(Who)
  | reissue(Who)
  | restart
  | wait_a_day
  | set_back_a_day

// A step with nobody named is taken by whoever it's most likely to work for. Without those, nearly
// every drawn step would be refused.
type Move = (Who?, Step)

data Member {
  client: TestClient,
  jobs: List<Job>,
  has_token: Bool = true,
  changes: List<Text> = [],
}

// Days count from the start of the scene.
data Jar {
  id: Text,
  collected: Int,
  once_collected: List<Int> = [],  // what `collected` was before each correction of it
  logged: Int,
  volume: Int = 20,
  drawn: Int = 0,
  is_discarded: Bool = false,
  ordered: List<Assay> = [],
  cancelled: List<Assay> = [],
}

data Tube { id: Text, jar: Int, assay: Assay?, holder: Who, left: Int }

data Batch {
  id: Text,
  assay: Assay,
  analyst: Who,
  opened: Int,
  handovers: List<Passing> = [],
  is_open: Bool = true,
  is_void: Bool = false,
}

data Passing { from: Who, to: Who, by: Who }

data Finding {
  id: Text,
  tube: Int,
  batch: Int,
  analyst: Who,
  value: Value,
  tested: Int,
  corrected: Int? = none,
  rejected_before: List<Int> = [],  // the positions of the rejected ones earlier in its chain
  approvers: List<Who> = [],
  released_at: Text? = none,
  is_rejected: Bool = false,
  is_superseded: Bool = false,
}

data Model {
  members: List<Member>,
  auditor: TestClient,
  today: Int = 0,
  jars: List<Jar> = [],
  tubes: List<Tube> = [],
  batches: List<Batch> = [],
  findings: List<Finding> = [],
}

fn Model.new(lab: Lab) -> Model {
  expect lab.manager.post("/tests", lead).status() == 201
  Model {
    members: [
      Member { client: lab.cleo, jobs: [:clerk] },
      Member { client: lab.ann, jobs: [:analyst] },
      Member { client: hire("di", ["analyst", "reviewer"]), jobs: [:analyst, :reviewer] },
      Member { client: lab.rita, jobs: [:reviewer] },
      Member { client: lab.rex, jobs: [:reviewer] },
      Member { client: lab.manager, jobs: [] },
    ],
    auditor: hire("audrey", ["reviewer"]),
  }
}

fn Model.client(self, who: Who) -> TestClient { @members[Int(who)].client }

fn Model.is_a(self, who: Who, job: Job) -> Bool {
  @members[Int(who)].has_token and @members[Int(who)].jobs.has(job)
}

fn index(pick: Pick, size: Int) -> Int { size - 1 - pick % size }

// Samples are collected at 08:00, and the scene stays just past 09:00.
fn morning_of(day: Int) -> Text { "{Moment.from_seconds(1_803_888_000) + 24h * day}" }

// Expects the request to have worked exactly if the caller may make it and it's possible, and
// returns whether it did.
fn Model.works(
  self,
  who: Who,
  reply: Reply,
  may: Bool,
  is_possible: Bool,
  refusal: Int = 409,
) -> Bool {
  status = if [200, 201, 204].has(reply.status()) { 200 } else { reply.status() }
  if not @members[Int(who)].has_token {
    expect status == 401
    return false
  }

  expect status == if not may { 403 } else if not is_possible { refusal } else { 200 }
  may and is_possible
}

fn Model.take_step(edit self, who: Who?, step: Step) {
  match step {
    :log(shift) => @log(who else :cleo, @today + shift, [])
    :log_for(shift, first, none) => @log(who else :cleo, @today + shift, [first])
    :log_for(shift, first, some(second)) => @log(who else :cleo, @today + shift, [first, second])
    :redate(pick, shift) => @redate(who else :cleo, index(pick, @jars.size), shift)
    :resize(pick, shift) => @resize(who else :cleo, index(pick, @jars.size), shift)
    :discard_sample(pick) => @discard_sample(who else :cleo, index(pick, @jars.size))
    :order(pick, assay) => @order(who else :cleo, index(pick, @jars.size), assay)
    :cancel(pick, assay) => @cancel(who else :cleo, index(pick, @jars.size), assay)
    :draw(pick, amount, assay) => @draw(who else :ann, index(pick, @jars.size), amount, assay)
    :divide(pick, amount, assay) => @divide(who, index(pick, @tubes.size), amount, assay)
    :hand(pick, to) => @hand(who, index(pick, @tubes.size), to)
    :discard(pick) => @discard(who, index(pick, @tubes.size))
    :open(assay) => @open(who else :ann, assay)
    :enter(run, pick, value) =>
      @enter(who, index(run, @batches.size), index(pick, @tubes.size), value)
    :hand_run(pick, to) => @hand_run(who, index(pick, @batches.size), to)
    :close(pick, blank) => @close(who, index(pick, @batches.size), blank)
    :void(pick) => @void(who, index(pick, @batches.size))
    :approve(pick) => @approve(who, index(pick, @findings.size))
    :reject(pick) => @reject(who else :rita, index(pick, @findings.size))
    :correct(pick, value) => @correct(who, index(pick, @findings.size), value)
    :move(pick, to) => @hand(:manager, index(pick, @tubes.size), to)
    :set_jobs(member, first, second) => @set_jobs(who else :manager, member, [first, second])
    :revoke(member) => @revoke(who else :manager, member)
    :reissue(member) => @reissue(who else :manager, member)
    :restart => {
      kill()
      start([])
    }
    :wait_a_day => {
      move_clock(24h)
      @today += 1
    }
    :set_back_a_day => {
      move_clock(-24h)
      @today -= 1
    }
  }
}

// The manager isn't on the staff, so their own roles and token aren't found.
fn Model.manages(self, who: Who, member: Who, reply: Reply) -> Bool {
  @works(who, reply, who == :manager, member != :manager, refusal: 404)
}

fn Model.set_jobs(edit self, who: Who, member: Who, jobs: List<Job>) {
  names = jobs.map(job => copy job.name)
  body = json.object().put("roles", names)
  reply = @client(who).put("/staff/{member.name}/roles", body.finish())
  if not @manages(who, member, reply) { return }
  @members[Int(member)].changes.push(
    json.object().put("event", "roles_changed").put("roles", names).finish()
  )
  @members[Int(member)].jobs = jobs
}

fn Model.revoke(edit self, who: Who, member: Who) {
  reply = @client(who).delete("/staff/{member.name}/token")
  if not @manages(who, member, reply) { return }
  @members[Int(member)].has_token = false
  @members[Int(member)].changes.push(`{"event":"token_revoked"}`)
}

fn Model.reissue(edit self, who: Who, member: Who) {
  reply = @client(who).post("/staff/{member.name}/token", "")
  if not @manages(who, member, reply) { return }
  @members[Int(member)].client = with_token(member.name, reply.text_at("token"))
  @members[Int(member)].has_token = true
  @members[Int(member)].changes.push(`{"event":"token_replaced"}`)
}

fn Jar.left(self) -> Int {
  if @is_discarded { 0 } else { @volume - @drawn }
}

fn Model.log(edit self, who: Who, collected: Int, ordered: List<Assay>) {
  body = json.object().put("volume_ml", 20).put("collected_at", morning_of(collected))
  reply =
    @client(who).post("/samples", body.put("tests", ordered.map(assay => copy assay.name)).finish())
  is_possible = collected <= @today and not (ordered is [first, second] and first == second)
  if @works(who, reply, @is_a(who, :clerk), is_possible, refusal: 400) {
    @jars.push(Jar { id: reply.text_at("id"), collected, logged: @today, ordered })
  }
}

fn Model.redate(edit self, who: Who, at: Int, shift: Int) {
  collected = @jars[at].collected + shift
  body = json.object().put("collected_at", morning_of(collected)).put("reason", "Misread.")
  reply = @client(who).post("/samples/{@jars[at].id}/correct", body.finish())
  is_tested = @findings.any(found => @tubes[found.tube].jar == at)
  is_too_late = collected > @jars[at].logged or collected > @today
  is_possible = not is_too_late and (shift < 0 or (shift > 0 and not is_tested))
  if @works(who, reply, @is_a(who, :clerk), is_possible, if is_too_late { 400 } else { 409 }) {
    @jars[at].once_collected.push(@jars[at].collected)
    @jars[at].collected = collected
  }
}

// The new volume is close to what has been drawn, since that's where the limit is.
fn Model.resize(edit self, who: Who, at: Int, shift: Int) {
  jar = copy @jars[at]
  volume = max(jar.drawn + shift, 1)
  body = json.object().put("volume_ml", volume).put("reason", "Misread.")
  reply = @client(who).post("/samples/{jar.id}/correct", body.finish())
  is_possible = volume != jar.volume and volume >= jar.drawn and not jar.is_discarded
  if @works(who, reply, @is_a(who, :clerk), is_possible) { @jars[at].volume = volume }
}

fn Model.discard_sample(edit self, who: Who, at: Int) {
  reply = @client(who).post("/samples/{@jars[at].id}/discard", because)
  is_possible = @jars[at].left() > 0 and @owed(at).is_empty()
  if @works(who, reply, @is_a(who, :clerk), is_possible) { @jars[at].is_discarded = true }
}

fn Model.order(edit self, who: Who, at: Int, assay: Assay) {
  reply = ask_for(@client(who), @jars[at].id, assay.name)
  is_possible = not @jars[at].ordered.has(assay) or @jars[at].cancelled.has(assay)
  if not @works(who, reply, @is_a(who, :clerk), is_possible) { return }
  @jars[at].ordered.push_unique(assay)
  @jars[at].cancelled.retain(other => other != assay)
}

fn Model.cancel(edit self, who: Who, at: Int, assay: Assay) {
  reply = call_off(@client(who), @jars[at].id, assay.name)
  refusal = if @jars[at].ordered.has(assay) { 409 } else { 404 }
  if @works(who, reply, @is_a(who, :clerk), @owed(at).has(assay), refusal) {
    @jars[at].cancelled.push(assay)
  }
}

fn portion(amount: Int, assay: Assay?) -> Text {
  body = json.object().put("volume_ml", amount)
  if assay is some(chosen) { body.put("test", chosen.name).finish() } else { body.finish() }
}

fn Model.draw(edit self, who: Who, at: Int, amount: Int, assay: Assay?) {
  reply = @client(who).post("/samples/{@jars[at].id}/aliquots", portion(amount, assay))
  if not @works(who, reply, @is_a(who, :analyst), amount <= @jars[at].left()) { return }
  @jars[at].drawn += amount
  @tubes.push(Tube { id: reply.text_at("id"), jar: at, assay, holder: who, left: amount })
}

fn Model.holds(self, who: Who, at: Int) -> Bool {
  @is_a(who, :analyst) and @tubes[at].holder == who
}

fn Model.divide(edit self, named: Who?, at: Int, amount: Int, assay: Assay?) {
  who = named else @tubes[at].holder
  reply = @client(who).post("/aliquots/{@tubes[at].id}/aliquots", portion(amount, assay))
  if not @works(who, reply, @holds(who, at), amount <= @tubes[at].left) { return }
  @tubes[at].left -= amount
  @tubes.push(Tube {
    id: reply.text_at("id"),
    jar: @tubes[at].jar,
    assay,
    holder: who,
    left: amount,
  })
}

fn Model.hand(edit self, named: Who?, at: Int, to: Who) {
  who = named else @tubes[at].holder
  reply = hand(@client(who), @tubes[at].id, to.name)
  is_possible = @tubes[at].left > 0 and @is_a(to, :analyst) and to != @tubes[at].holder
  if @works(who, reply, @holds(who, at) or who == :manager, is_possible) { @tubes[at].holder = to }
}

fn Model.discard(edit self, named: Who?, at: Int) {
  who = named else @tubes[at].holder
  reply = @client(who).post("/aliquots/{@tubes[at].id}/discard", because)
  if @works(who, reply, @holds(who, at), @tubes[at].left > 0) { @tubes[at].left = 0 }
}

fn Model.open(edit self, who: Who, assay: Assay) {
  reply = @client(who).post("/runs", json.object().put("test", assay.name).finish())
  if @works(who, reply, @is_a(who, :analyst), true) {
    @batches.push(Batch { id: reply.text_at("id"), assay, analyst: who, opened: @today })
  }
}

fn Model.runs(self, who: Who, at: Int) -> Bool {
  @is_a(who, :analyst) and @batches[at].analyst == who
}

fn Model.enter(edit self, named: Who?, batch: Int, tube: Int, value: Value) {
  who = named else @batches[batch].analyst
  body = json.object().put("aliquot", @tubes[tube].id).put("value", value)
  reply = @client(who).post("/runs/{@batches[batch].id}/results", body.finish())

  // A run that's closed refuses every aliquot alike, whoever holds it.
  is_open = @batches[batch].is_open
  may = @runs(who, batch) and (@holds(who, tube) or not is_open)
  is_suitable = @tubes[tube].left > 0 and @tubes[tube].assay == @batches[batch].assay
  is_clock_behind = @today < @jars[@tubes[tube].jar].collected
    or @today < @batches[batch].opened
    or @findings.any(found => found.batch == batch and @today < found.tested)
  if not @works(who, reply, may, is_open and is_suitable and not is_clock_behind) { return }
  @tubes[tube].left = 0
  @findings.push(Finding {
    id: reply.text_at("id"),
    tube,
    batch,
    analyst: who,
    value,
    tested: @today,
  })
}

fn Model.hand_run(edit self, named: Who?, at: Int, to: Who) {
  from = @batches[at].analyst
  who = named else from
  reply = hand_run(@client(who), @batches[at].id, to.name)
  is_possible = @batches[at].is_open and @is_a(to, :analyst) and to != from
  if not @works(who, reply, @is_a(who, :reviewer) or @runs(who, at), is_possible) { return }
  @batches[at].analyst = to
  @batches[at].handovers.push(Passing { from, to, by: who })
}

fn Model.close(edit self, named: Who?, at: Int, blank: Int) {
  who = named else @batches[at].analyst
  reply = close_run(@client(who), @batches[at].id, "0.0{blank}")
  if not @works(who, reply, @runs(who, at), @batches[at].is_open) { return }
  @batches[at].is_open = false
  @batches[at].is_void = blank > @batches[at].assay.max_blank
}

fn Model.void(edit self, named: Who?, at: Int) {
  who = named else @batches[at].analyst
  reply = void_run(@client(who), @batches[at].id)
  if not @works(who, reply, @is_a(who, :reviewer) or @runs(who, at), not @batches[at].is_void) {
    return
  }

  @batches[at].is_open = false
  @batches[at].is_void = true
}

fn Model.may_review(self, who: Who, found: Finding) -> Bool {
  batch = @batches[found.batch]
  @is_a(who, :reviewer) and who != batch.analyst and batch.handovers.all(one => one.from != who)
}

fn Model.approve(edit self, named: Who?, at: Int) {
  found = copy @findings[at]
  who = named else (if found.approvers.has(:rita) { Who.rex } else { Who.rita })
  is_wanted = @status(found) == "in_review" and not found.approvers.has(who)
  reply = sign(@client(who), found.id)
  if not @works(who, reply, @may_review(who, found), is_wanted) { return }
  @findings[at].approvers.push(who)
  if @status(@findings[at]) == "released" {
    @findings[at].released_at = reply.text_at("released_at")
  }
}

fn Model.reject(edit self, who: Who, at: Int) {
  found = copy @findings[at]
  reply = reject_result(@client(who), found.id)
  stands = ["awaiting_blank", "in_review", "released"].has(@status(found))
  if @works(who, reply, @may_review(who, found), stands) { @findings[at].is_rejected = true }
}

fn Model.correct(edit self, named: Who?, at: Int, value: Value) {
  Finding { tube, batch, tested, .. } = copy @findings[at]
  who = named else @batches[batch].analyst
  body = json.object().put("value", value).put("reason", "Mistyped.")
  reply = @client(who).post("/results/{@findings[at].id}/correct", body.finish())
  is_current = not @batches[batch].is_void and not @findings[at].is_superseded
  var rejected_before = copy @findings[at].rejected_before
  if @findings[at].is_rejected { rejected_before.push(at) }
  is_new = value != @findings[at].value and rejected_before.all(i => @findings[i].value != value)
  if not @works(who, reply, @runs(who, batch), is_current and is_new) { return }

  @findings[at].is_superseded = true
  @findings.push(Finding {
    id: reply.text_at("id"),
    tube,
    batch,
    analyst: who,
    value,
    tested,
    corrected: @today,
    rejected_before,
  })
}

fn Model.status(self, found: Finding) -> Text {
  if @batches[found.batch].is_void { return "void" }
  if found.is_superseded { return "superseded" }
  if found.is_rejected { return "rejected" }
  if @batches[found.batch].is_open { return "awaiting_blank" }
  if found.approvers.size == 2 { "released" } else { "in_review" }
}

// The day on whose morning the aliquot's time runs out.
fn Model.due(self, tube: Tube) -> Int? { @jars[tube.jar].collected + (try tube.assay).holding_days }

fn Model.compare_results(self) {
  for at, found in @findings {
    (tube, batch) = (@tubes[found.tube], @batches[found.batch])
    due = @due(tube) else panic("only an aliquot with a test is tested")
    shown = @auditor.get("/results/{found.id}")
    expect shown.text_at("status") == @status(found)
    expect shown.json_at("late") == "{found.tested >= due}"
    was_overdue =
      @jars[tube.jar].once_collected.any(day => found.tested >= day + batch.assay.holding_days)
    expect shown.json_at("late_by_earlier_time") == "{was_overdue and found.tested < due}"
    expect shown.json_at("corrected_after_deadline")
      == "{found.corrected is some(day) and day >= due}"
    expect shown.text_at("deadline") == morning_of(due)
    expect shown.text_at("tested_at").starts_with(morning_of(found.tested).first_bytes(11) + "09:")
    expect shown.json_at("value") == "{found.value}.000000"
    expect ["sample", "aliquot", "run", "test", "analyst"].map(field => shown.text_at(field))
      == [@jars[tube.jar].id, tube.id, batch.id, batch.assay.name, found.analyst.name]
    expect List.filled_by(shown.int_at("approvals.size"), i => shown.text_at("approvals.{i}.by"))
      == found.approvers.map(who => copy who.name)
    rejected = @findings[..at].filter(other => {
      other.is_rejected
        and @tubes[other.tube].jar == tube.jar
        and @batches[other.batch].assay == batch.assay
    })

    expect shown.int_at("earlier_rejections.size") == rejected.size
    for i, other in rejected {
      expect shown.text_at("earlier_rejections.{i}.result") == other.id
      expect shown.json_at("earlier_rejections.{i}.value") == "{other.value}.000000"
    }
  }
}

fn Model.compare_runs(self) {
  for batch_at, batch in @batches {
    status = if batch.is_void { "void" } else if batch.is_open { "open" } else { "valid" }
    shown = @auditor.get("/runs/{batch.id}")
    expect shown.text_at("status") == status and shown.text_at("analyst") == batch.analyst.name
    expect shown.int_at("handovers.size") == batch.handovers.size
    for i, one in batch.handovers {
      expect ["from", "to", "by"].map(field => shown.text_at("handovers.{i}.{field}"))
        == [one.from.name, one.to.name, one.by.name]
    }

    expect column(@auditor.get("/runs/{batch.id}/results?limit=200"), "id")
      == @findings.filter(found => found.batch == batch_at).map(found => found.id)
  }
}

// Whatever was ever released is on its sample's report, in one list or the other.
fn Model.compare_reports(self) {
  for at, jar in @jars {
    var items = List<Text>(), withdrawn = List<Text>()
    for found in @findings.filter(found => @tubes[found.tube].jar == at) {
      released_at = found.released_at else continue
      if @status(found) == "released" {
        items.push(found.id)
      } else {
        notice = json.object().put("id", found.id).put("test", @batches[found.batch].assay.name)
        withdrawn.push(notice.put("released_at", released_at).finish())
      }
    }

    shown = @auditor.get("/samples/{jar.id}/report?limit=200")
    expect column(shown, "id") == items and shown.json_at("withdrawn") == "[{withdrawn.join(",")}]"
  }
}

fn Model.compare_containers(self) {
  for jar in @jars {
    shown = @auditor.get("/samples/{jar.id}")
    expect shown.json_at("remaining_ml") == "{jar.left()}.000"
    expect shown.text_at("collected_at") == morning_of(jar.collected)
  }

  for tube in @tubes {
    shown = @auditor.get("/aliquots/{tube.id}")
    expect shown.text_at("custodian") == tube.holder.name
    expect shown.text_at("sample") == @jars[tube.jar].id
    expect shown.json_at("remaining_ml") == "{tube.left}.000"
  }

  for who in Who.all.filter(who => who != :manager) {
    held = @tubes.filter(tube => tube.holder == who and tube.left > 0)
    expect column(@auditor.get("/staff/{who.name}/aliquots?limit=200"), "id")
      == held.map(tube => tube.id)
  }

  queue = @auditor.get("/deadlines?limit=200")
  waiting = @tubes.filter(tube => tube.left > 0).filter_map(tube => (try @due(tube), copy tube.id))
  expect queue.int_at("items.size") == waiting.size
  for i, (due, id) in waiting.sorted() {
    expect queue.text_at("items.{i}.aliquot.id") == id
    expect queue.json_at("items.{i}.overdue") == "{@today >= due}"
  }
}

fn Model.has_finding(self, at: Int, assay: Assay, status: Str) -> Bool {
  @findings.any(found => {
    @tubes[found.tube].jar == at
      and @batches[found.batch].assay == assay
      and @status(found) == status
  })
}

fn Model.order_status(self, at: Int, assay: Assay) -> Text {
  if @jars[at].cancelled.has(assay) { return "cancelled" }
  if @has_finding(at, assay, "released") { "done" } else { "open" }
}

fn Model.owed(self, at: Int) -> List<Assay> {
  @jars[at].ordered.filter(assay => @order_status(at, assay) == "open")
}

fn Model.stage(self, at: Int, assay: Assay) -> Text {
  if @has_finding(at, assay, "in_review") { return "in_review" }
  if @has_finding(at, assay, "awaiting_blank") { return "awaiting_blank" }
  filled = @tubes.filter(tube => tube.jar == at and tube.left > 0)
  if filled.any(tube => tube.assay == assay) { return "drawn" }
  if @jars[at].left() > 0 or not filled.is_empty() { "to_draw" } else { "exhausted" }
}

fn Model.compare_orders(self) {
  for at, jar in @jars {
    shown = @auditor.get("/samples/{jar.id}/orders")
    expect shown.int_at("items.size") == jar.ordered.size
    for i, assay in jar.ordered.sorted_by(one => one.name) {
      expect shown.text_at("items.{i}.test") == assay.name
      expect shown.text_at("items.{i}.status") == @order_status(at, assay)
    }

    expect @auditor.get("/samples/{jar.id}/report").json_at("outstanding")
      == json.encode(@owed(at).map(assay => copy assay.name).sorted())
  }
}

fn Model.compare_worklist(self) {
  var owed = List<(Int, Text, Text, Text)>()
  for at, jar in @jars {
    for assay in @owed(at) {
      owed.push((jar.collected + assay.holding_days, jar.id, assay.name, @stage(at, assay)))
    }
  }

  shown = @auditor.get("/orders?limit=200")
  expect shown.int_at("items.size") == owed.size
  for i, (due, id, test, stage) in owed.sorted() {
    expect ["deadline", "sample", "test", "stage"].map(field => shown.text_at("items.{i}.{field}"))
      == [morning_of(due), id, test, stage]
    is_untested = stage != "in_review" and stage != "awaiting_blank"
    expect shown.json_at("items.{i}.overdue") == "{is_untested and @today >= due}"
  }
}

fn Model.compare_staff(self) {
  for who in Who.all.filter(who => who != :manager) {
    shown = @auditor.get("/staff/{who.name}/history?limit=200")
    expect shown.text_at("items.0.what.event") == "enrolled"
    expect List.filled_by(shown.int_at("items.size") - 1, i => shown.json_at("items.{i + 1}.what"))
      == @members[Int(who)].changes
  }
}

const late_release: List<Move> = [
  (none, :wait_a_day),
  (none, :log_for(-1, :lead, none)),
  (none, :draw(0, 2, :lead)),
  (none, :open(:lead)),
  (none, :enter(0, 0, 1)),
  (none, :close(0, 50_001)),
  (none, :approve(0)),
  (none, :approve(0)),
]

// Leaves work at every stage, so that a few generated steps can reach any rule.
const more_work: List<Move> = [
  (none, :log_for(-1, :nitrate, :lead)),
  (:di, :draw(0, 2, :nitrate)),
  (:di, :open(:nitrate)),
  (none, :enter(0, 0, 0)),  // in time, with one approval
  (none, :close(0, 50_000)),
  (none, :approve(0)),
  (none, :draw(0, 2, :nitrate)),
  (none, :open(:nitrate)),
  (none, :enter(0, 0, 2)),  // with no blank yet
  (none, :log(-1)),
  (:di, :open(:lead)),
  (:di, :draw(0, 4, :lead)),
  (none, :draw(0, 4, :nitrate)),
]

fn agrees_on(moves: [Move]) {
  with_lab(lab => {
    var model = Model(lab)
    for (who, step) in moves { model.take_step(who, step) }
    model.compare_results()
    model.compare_runs()
    model.compare_reports()
    model.compare_containers()
    model.compare_orders()
    model.compare_worklist()
    model.compare_staff()
  })
}

// A plain list is usually too short to get a new result as far as its release.
test "the server agrees with a plain model" (moves: [Move; 50], more: List<Move>) with scenarios {
  set_time_limit(5m)
  agrees_on(late_release + more_work + moves[..] + more)
}

// What can happen to a late result after its release. Each picks the result, or its correction once
// it has one.
const afterthoughts: List<Move> = [
  (none, :reject(0)),
  (none, :correct(0, 0)),
  (none, :approve(0)),
  (none, :void(0)),
  (none, :redate(0, 1)),
  (none, :set_jobs(:ann, :reviewer, :clerk)),
  (:ann, :approve(0)),
]

test "the model agrees on every order of second thoughts about a late result" with scenarios {
  set_time_limit(5m)
  moves = List.filled_by(3, _ => each(afterthoughts))
  agrees_on(late_release + moves + [(:di, :approve(0))])
}

type Turn = reject | correct(Value) | approve | restart | wait_a_day | backdate

// Every turn is about the newest result or its sample, so its chain gets long enough for a value to
// come round.
test "the model agrees on a long chain of corrections" (turns: [Turn; 12]) with scenarios {
  set_time_limit(5m)
  moves: List<Move> = turns.map(turn => match turn {
    :reject => (none, :reject(0))
    :correct(value) => (none, :correct(0, value))
    :approve => (none, :approve(0))
    :restart => (none, :restart)
    :wait_a_day => (none, :wait_a_day)
    :backdate => (none, :redate(1, -1))
  })

  agrees_on(late_release + more_work + moves)
}

type Tick =
  | log(Shift)
  | redate(Shift)
  | open
  | test
  | correct(Value)
  | wait_a_day
  | set_back_a_day
  | restart

// Every tick is about the newest sample and run, so that the sample's time and the clock both
// change before and after its tests.
test "the model agrees on which tests were overdue" (ticks: [Tick; 12]) with scenarios {
  set_time_limit(5m)
  var steps: List<Step> = [:open(:nitrate), :log(-2)]
  for tick in ticks {
    steps += match tick {
      :log(shift) => [:log(shift)]
      :redate(shift) => [:redate(0, shift)]
      :open => [:open(:nitrate)]
      :test => [:draw(0, 1, :nitrate), :enter(0, 0, 1)]
      :correct(value) => [:correct(0, value)]
      :wait_a_day => [:wait_a_day]
      :set_back_a_day => [:set_back_a_day]
      :restart => [:restart]
    }
  }

  agrees_on(late_release + steps.map(step => (none, step)))
}

type Twist =
  | retest
  | release(Pick)
  | reject(Pick)
  | correct(Pick, Value)
  | void(Pick)
  | cancel
  | order

// Every twist is about one order, so that it gets several results that come and go.
test "the model agrees on an order that's answered and reopened" (twists: [Twist; 14])
    with scenarios {
  set_time_limit(5m)
  with_lab(lab => {
    var model = Model(lab)
    for (who, step) in late_release { model.take_step(who, step) }
    for twist in twists {
      steps: List<Step> = match twist {
        :retest => [:draw(0, 1, :lead), :open(:lead), :enter(0, 0, 1), :close(0, 50_000)]
        :release(pick) => [:approve(pick), :approve(pick)]
        :reject(pick) => [:reject(pick)]
        :correct(pick, value) => [:correct(pick, value)]
        :void(pick) => [:void(pick)]
        :cancel => [:cancel(0, :lead)]
        :order => [:order(0, :lead)]
      }

      for step in steps { model.take_step(none, step) }
      model.compare_reports()
      model.compare_orders()
      model.compare_worklist()
    }

    model.compare_results()
    model.compare_runs()
  })
}

// What can happen to an open run. Rex is an analyst too, so three people can take it.
const shift_work: List<List<Move>> = [
  [(none, :hand_run(0, :ann))],
  [(none, :hand_run(0, :di))],
  [(:ann, :hand_run(0, :rex))],
  [(:di, :hand_run(0, :di))],
  [(:rita, :hand_run(0, :ann))],
  [(:ann, :draw(0, 1, :lead)), (none, :enter(0, 0, 1))],
  [(:di, :draw(0, 1, :lead)), (:di, :enter(0, 0, 1))],
  [(none, :correct(0, 0))],
  [(:ann, :correct(1, 2))],
  [(:di, :reject(0))],
]

test "the model agrees on who finishes and reviews a run that changes hands" (picks: [u8; 8])
    with scenarios {
  set_time_limit(5m)
  var moves: List<Move> = [
    (none, :set_jobs(:rex, :analyst, :reviewer)),
    (none, :log_for(0, :lead, none)),
    (none, :draw(0, 1, :lead)),
    (none, :open(:lead)),
    (none, :enter(0, 0, 1)),
  ]

  for pick in picks { moves += shift_work[Int(pick) % shift_work.size] }
  moves.push((none, :close(0, 50_000)))
  moves.push((none, :set_jobs(:ann, :analyst, :reviewer)))
  for who in Who.all {
    for pick in 0..2 { moves.push((who, :approve(pick))) }
  }

  agrees_on(moves)
}
