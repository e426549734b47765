# Sample aliquot custody

This is an HTTP service for a testing lab. It tracks each sample from its arrival to its report: how
much of it remains, who has each portion of it, and when it has to be tested. It releases a result
only if the test was valid, and two people who didn't perform it have approved it.

- A **sample** is what arrives at the lab, such as a bottle of river water. A clerk logs it, and may
  place an **order** for each test that it needs.
- An **aliquot** is a measured portion that an analyst draws from a sample, or from another aliquot.
  The one person who has it is its **custodian**. Testing it uses it up, and gives a **result**.
- A **run** is a batch of aliquots that an analyst tests together, all for the same test.
- A **blank** is a clean sample that's tested with a run, to reveal contamination. If it reads over
  the test's blank limit, the run and every result in it are void.
- A test's **holding time** is the longest that a sample may wait between its collection and that
  test. It ends at the **deadline**, and a result that's recorded after that is marked late.

Clerks, analysts and reviewers sign in by token, and a person may have several roles. The lab's
manager defines the tests and gives out the tokens. SPEC.md is the owner's brief. NOTES.md has the
rules that must always hold, and some finer ones that aren't given here.

## Running it

Build the server and start it, from the project's top folder:

    stet build
    export MANAGER_TOKEN=$(python3 -c 'import secrets; print(secrets.token_hex(32))')
    DATA=$(mktemp -d) tmp/main &
    curl -s --retry 10 --retry-connrefused -o /dev/null 127.0.0.1:8080/healthz

It listens on `HOST`:`PORT` (127.0.0.1:8080), and `MANAGER_TOKEN` signs in the manager. It saves
each change in the folder `DATA` before it replies. That's a new, empty folder here. For a real lab,
name one that you'll keep, or leave it unset to use `data`.

In the same shell, this takes one sample through to its report:

    post() { curl -s "127.0.0.1:8080$2" -H "Authorization: Bearer $1" --json "$3"; }
    field() { python3 -c "import json, sys; print(json.load(sys.stdin)['$1'])"; }
    hire() { post $MANAGER_TOKEN /staff '{"name":"'$1'","roles":["'$2'"]}' | field token; }

    CLEO=$(hire cleo clerk) ANN=$(hire ann analyst) RITA=$(hire rita reviewer) REX=$(hire rex reviewer)
    post $MANAGER_TOKEN /tests '{"name":"nitrate","unit":"mg/L","blank_limit":0.05,"holding_minutes":2880}' | field name

    SAMPLE=$(post $CLEO /samples '{"volume_ml":250,"collected_at":"'$(date -u +%FT%TZ)'"}' | field id)
    ALIQUOT=$(post $ANN /samples/$SAMPLE/aliquots '{"volume_ml":10,"test":"nitrate"}' | field id)
    RUN=$(post $ANN /runs '{"test":"nitrate"}' | field id)
    RESULT=$(post $ANN /runs/$RUN/results '{"aliquot":"'$ALIQUOT'","value":4.2}' | field id)
    post $ANN /runs/$RUN/close '{"blank":0.01}' | field status
    post $RITA /results/$RESULT/approve '' | field status
    post $REX /results/$RESULT/approve '' | field status
    curl -s 127.0.0.1:8080/samples/$SAMPLE/report -H "Authorization: Bearer $CLEO"

That prints `nitrate` for the new test, and `valid` for the run, whose blank is within its limit.
The result is then `in_review` after Rita's approval, and `released` after Rex's. Last comes the
report, on one line. It's laid out here, with its ids and times left out:

    {"items": [{
       "id": "…", "sample": "…", "aliquot": "…", "run": "…",
       "test": "nitrate", "value": 4.200000, "unit": "mg/L", "analyst": "ann",
       "tested_at": "…", "deadline": "…",
       "late": false, "late_by_earlier_time": false, "corrected_after_deadline": false,
       "status": "released", "approvals": [{"by": "rita", "at": "…"}, {"by": "rex", "at": "…"}],
       "released_at": "…", "rejection": null, "superseded_by": null, "correction": null}],
     "next": null, "outstanding": [], "withdrawn": []}

The server also prints `ready 8080` as it starts, and logs to standard error. Stop it with
`kill $!`.

## Using it

### Sending a request

- Bodies are JSON, and in the tables below a field with `?` is optional. A write that takes no body
  accepts only an empty one or `{}`, and anything else gets 400.
- Volumes have up to 3 decimal places, and go up to 1,000,000 mL. Readings have up to 6, and go up
  to 1,000,000,000 either side of zero. Nothing is rounded. Times are RFC 3339.
- A list is `{"items": […], "next": …}`, with 50 items on a page. Pass `next` back as `?from=`, and
  `?limit=` for 1 to 200. A page of large items may end sooner, so go on until `next` is null.
- A history lists `{at, by, what}`, oldest first, and `what.event` says what kind of event it is.
- A refusal is `{"error": "not_enough", "message": "…"}`, with a 4xx status.
- Send an `Idempotency-Key` header with a write, and it's safe to retry for a day.
- `GET /healthz` needs no token. Below, "anyone" means anyone who's signed in.

### Setting up the lab

| Who | Request | Body |
|-|-|-|
| Manager | `POST /tests` | `name`, `unit`, `blank_limit`, `holding_minutes` |
| Manager | `POST /staff`, which shows the new token once | `name`, `roles` |
| Manager | `PUT /staff/:name/roles` | `roles` |
| Manager | `POST /staff/:name/token` replaces a token, and `DELETE` revokes it | |
| Anyone | `GET /tests`, `/staff`, `/staff/:name/history` | |

The roles are `clerk`, `analyst` and `reviewer`. In a person's history, `what.event` is `enrolled`
or `roles_changed`, each with the new `roles`, or `token_replaced` or `token_revoked`. Each accepted
request adds one, even if it changes nothing. Changes from before the server kept these histories
aren't in them.

### Receiving samples and ordering tests

| Who | Request | Body |
|-|-|-|
| Clerk | `POST /samples` | `volume_ml`, `collected_at`, `label?`, `tests?` (names to order) |
| Clerk | `POST /samples/:id/correct` | `reason`, `volume_ml?`, `collected_at?`, `label?` |
| Clerk | `POST /samples/:id/discard`, once it has no open order | `reason` |
| Clerk | `POST /samples/:id/orders`, which also reopens a cancelled order | `test` |
| Clerk | `POST /samples/:id/orders/:test/cancel`, while it's open | `reason` |
| Anyone | `GET /samples`, `/samples/:id`, `/samples/:id/history` | |
| Anyone | `GET /samples/:id/orders`, all the sample's orders, by test name | |

An order asks for one test on one sample, and shows `{sample, label, test, deadline, status}`.
Unless it's `cancelled`, it's `done` while the sample has a released result for that test, and
otherwise `open`. So withdrawing that result reopens it. Work needs no order.

### Finding what to do next

| Who | Request |
|-|-|
| Anyone | `GET /orders`, `/orders?test=ph`: the worklist of open orders, by deadline, sample id and test |
| Analyst or reviewer | `GET /orders?stage=to_draw`, with or without `test` |
| Anyone | `GET /deadlines`, the untested aliquots, most urgent first |

Only for analysts and reviewers, an order also has `stage` and `overdue`. An open order's stage is
the first of these that applies:

1. It's `in_review` if a result for it has that status.
2. It's `awaiting_blank` if a result for it has that status.
3. It's `drawn` if something remains in an aliquot for its test.
4. It's `to_draw` if something remains in the sample or any of its aliquots.
5. Otherwise it's `exhausted`.

An order is `overdue` at the last three, once its deadline has passed. One that isn't open has null
and false.

### Drawing aliquots and handing them on

| Who | Request | Body |
|-|-|-|
| Analyst | `POST /samples/:id/aliquots` | `volume_ml`, `test?` |
| Custodian | `POST /aliquots/:id/aliquots` | `volume_ml`, `test?` |
| Custodian or manager | `POST /aliquots/:id/handover` | `to`, `note?` |
| Custodian | `POST /aliquots/:id/discard` | `reason` |
| Anyone | `GET /aliquots/:id`, `/aliquots/:id/history`, `/samples/:id/aliquots`, `/staff/:name/aliquots` | |

An aliquot is drawn for one test, or for none if it's only to be divided. Only one with a test has a
deadline. It doesn't inherit its parent's test, so **name the test again when you divide one,** or
the parts won't be on `/deadlines`.

### Testing in a run

| Who | Request | Body |
|-|-|-|
| Analyst | `POST /runs` | `test` |
| The run's analyst | `POST /runs/:id/results` | `aliquot`, `value` |
| The run's analyst | `POST /runs/:id/close` | `blank` |
| The run's analyst, or a reviewer | `POST /runs/:id/void` | `reason` |
| The run's analyst, or a reviewer | `POST /runs/:id/handover`, while it's open | `to`, `note?` |
| Analyst or reviewer | `GET /runs`, `/runs/:id`, `/runs/:id/results` | |

A run is `open` until its blank is entered or someone voids it. It's then `valid` or `void`, and
takes no more aliquots. A blank at exactly its limit is valid.

A run has `handovers`, oldest first, each as `{from, to, by, at, note}`. The receiver is its
`analyst` at once, and may correct any of its results. No aliquot changes hands, and a result's
`analyst` is still whoever entered its value. A handover gets the first 409 that applies:
`run_not_open`, `not_an_analyst` or `already_analyst`.

Recording a result gets 409 `clock_is_behind` if the server's clock is earlier than its sample's
collection time, its run's `opened_at` or any `tested_at` in that run. Other runs don't count, so
once a fast clock is put right, go on in a new run.

### Reviewing and correcting results

| Who | Request | Body |
|-|-|-|
| Analyst or reviewer | `GET /results`, `/results?status=in_review`, `/results/:id` | |
| Reviewer | `POST /results/:id/approve`. The second approval releases the result | |
| Reviewer | `POST /results/:id/reject` | `reason` |
| The run's analyst | `POST /results/:id/correct` | `value`, `reason` |

A result is `awaiting_blank`, `in_review`, `released`, `rejected`, `superseded` or `void`. **Nobody
who has ever been a run's analyst reviews any of its results:** they get 403 `own_work`. One
reviewer's rejection is final, even after a release, but the analyst may answer it with a correction
to another value.

A correction is for a value that was written down wrong. **Testing again calls for a new aliquot,
and not a correction,** though the server can't tell. A correction is a new result with the
original's run and time, and needs two approvals of its own. There's no time limit on making one. A
result's `correction` is null or `{of, at, reason}`.

A result's chain is the first result and each correction that follows from it. A correction gets 409
`unchanged` if it repeats the value that it corrects, and otherwise 409 `was_rejected` if its value
was rejected anywhere in the chain. A value that was only superseded may come back, and a retest may
have any value.

Except in a report, a result has `earlier_rejections`, with `{result, value, by, at, reason}` for
each rejected result for the same sample and test that was made before it, whatever its aliquot or
run, and even if that has since been corrected or voided. They're in the order in which they were
made, and a correction counts from when it was entered. The server can't tell whether 4.200001 is an
honest correction of a rejected 4.2, or 4.2 an honest retest. Their reviewers have to judge.

### Telling whether a result was in time

Every result has three marks, also on a report. None of them stops its release.

- It's `late` if it was recorded after its deadline, and not at it. That goes by the server's clock,
  so a value that was read in time but typed in afterwards is late. A correction keeps its result's
  time, and so its `late`.
- It's `corrected_after_deadline` if it's a correction that was made after its deadline. This mark
  and `late` both follow a corrected collection time.
- It's `late_by_earlier_time` if it isn't `late`, but would be by the earliest collection time that
  its sample has ever had. **The server can't tell whether the change of time was honest,** so the
  mark is there for a typo too, and the sample's history has the reason.

**Only `late_by_earlier_time` goes by an earlier collection time.** `deadline`, `overdue` and
`corrected_after_deadline` go by the present one. So if a sample's time was moved later, and it was
tested in time by both, a value that's corrected between the two deadlines has no mark.

### Reading a report

Anyone may `GET /samples/:id/report`. Its items are the sample's released results, in which
`correction` is just null or `{at}`. Every page also has these two lists:

- `outstanding` names the tests of the sample's open orders.
- `withdrawn` has `{id, test, released_at}` for each of the sample's results that was released and
  has since been voided, rejected or corrected. They're in the order in which the results were made,
  and stay listed for good. Nothing says why. A result moves there at once and **nobody is
  notified,** so whoever sent the report out has to read it again.

## Its limits

**Some mistakes can't be undone.**

- A test can't be changed or retired. To change its limits, define a new one under a new name. The
  old one can still be ordered and used, even if its limit was mistyped.
- A draw or a discard can't be undone or corrected, even if it leaves too little for another test.
- Once a sample has a result, a correction can only move its collection time earlier. That may mark
  its results late or corrected after their deadline, even released ones, and a typo does so for
  good.
- A blank can't be corrected. If it was mistyped, void the run and retest.
- An approval can't be taken back. It still counts after its reviewer's token or role is revoked,
  even if the token had been stolen. To stop the result, reject it.
- A closed run can't be handed over. So once its analyst has left, nobody can correct its results.
  That leaves a rejection and a retest, if any of the sample remains.

**It trusts people.**

- The manager is trusted to give each person one account, and to hand over its token. One who uses
  two reviewers' new tokens can release a result alone, in their names. Only those reviewers'
  histories show the replacements.
- A clerk alone can relabel a sample that has released results. They stay released, with no mark and
  no new review, and only the sample's history shows the change.
- A reviewer who's also an analyst can hand any open run to themselves, and correct its values. Two
  others still have to approve those, but the report then doesn't name whoever did the test.
- A run's receiver doesn't confirm its handover. So an analyst can keep a reviewer who's also an
  analyst from reviewing a run, by handing it to them.

**It checks only so much.**

- A blank has no lower limit, so any negative one is valid.
- An open run has no time limit. A blank that's entered months after its results makes the run
  valid, with no mark, and their orders aren't `overdue` while they wait.
- A wrong clock can go unnoticed in a new run, and in corrections, blanks and approvals. A slow one
  can make a late result count as in time. A fast one can mark a good result late for good, and its
  approvals may then be dated before its test.

**It keeps all its rows in memory,** as well as on disk.

- With 300,000 results, we measured about 400 MB, and 5 seconds to start. Asking for
  `/results?status=in_review` then took 0.2 s, or up to 11 s with 100 callers who never paused.
- If its memory or its disk is full, a write gets 507, and nothing that was saved is lost.
- It won't start if its journal of changes in `DATA` is damaged. But one whose end was cut off after
  a crash opens without those writes, and the log says that it was torn.

## What's proved

**About what's saved.** These hold for every change that any route can make. Most also have a rule
that runs before each change is saved, as a second line of defense.

- The aliquots drawn from a container never add up to more than its volume, and nothing is drawn
  once it has been tested or discarded. The check of a draw's volume refuses only an amount that's
  more than remains.
- No sample is given a collection time that's ahead of the server's clock, or after it was logged.
  The check that compares a time with its limit accepts every earlier time.
- Only a current clerk logs, corrects or discards a sample, and only a current analyst draws.
- Every aliquot has one custodian, who was a current analyst when they got it. Only they can use it
  or hand it on, and only while they're an analyst, except that the manager may move it.
- A divided aliquot belongs to its parent's sample. A result has its aliquot's sample and test, and
  its analyst is or was its run's.
- Only a run's present analyst enters its blank, and records or corrects its results. Only that
  analyst or a reviewer voids it or hands it over. Only a reviewer who has never been its analyst
  approves or rejects a result, and an approval needs a valid run. Each of those is done by someone
  who has the role at that moment, and is saved with the server's time, in no name but their own.
- A run has one analyst, who changes only while it's open, and only to another current analyst. Each
  such change adds a handover that says truly who had the run and who got it.
- Nobody who approved a result has been its run's analyst, before or since, or has entered any value
  in that run.
- A test's limits, a run's blank, and a result's value, analyst, run and time never change. That
  time is the server's when the result was first recorded, and is never before its sample was
  collected. Only a correction supersedes a result.
- No test is recorded with a time before its run was opened, or before one that the run already has.
  The check of that refuses no other time.
- No change clears a late mark, whether the result stands or not, and a late result's correction is
  late too. A void run stays void, and a rejected or superseded result is never released again.
- No new correction has a value that was rejected in its chain. One that an earlier build saved may
  have such a value, and can still be released.
- Only a current clerk places or cancels an order, and no order is ever removed. That only an open
  one can be cancelled is only tested.
- No sample is discarded while it has an open order. It can still be emptied by draws, or by
  correcting its volume, and its aliquots can be discarded.
- Changing a sample or an aliquot, or placing or cancelling an order, adds to that container's
  history. Each event has the right person, time, volumes, details, custodians, test and run. That
  the history gets every event that it should, such as one for each order, is only tested.
- Enrolling someone, or changing their roles or token, adds an event of that kind to their history,
  with who did it, when, and any new roles. An event has no place for a token.
- No event in a history, and no handover of a run, is ever changed or removed.

For all histories and handovers, it's only tested that nothing is recorded twice, that a reason or a
note is the one that was given, and that they're shown in full and in order.

**About what's sent.** These are proved of the functions that work out the replies, such as
`results.view` and `orders.view`. That each route uses them, for the right caller, is only tested.

- Every field of a result agrees with what's saved, including its value, time, analyst and
  approvals.
- A result is late exactly if it was first recorded more than its holding time after its sample's
  collection time. Until the sample has a result, a clerk can still move that time later.
- A result is marked `late_by_earlier_time` exactly if it isn't late, but would be by a collection
  time in its sample's history, which has every one that the sample has had. So a test that was
  overdue by any of them has one of the two marks.
- A result is marked `corrected_after_deadline` exactly if it's a correction that was made more than
  its holding time after collection. So a value that was entered that late has one of the two marks.
- A result is void exactly if its run's blank is over the limit, or someone voided the run.
- A result is released exactly if its run's blank is within the limit, nobody has voided, rejected
  or corrected it, and two different people other than its analyst have approved it.
- `earlier_rejections` has just the rejected results for its sample and test that come before it, in
  order. The proof goes by their ids. That a later result gets a higher id is only tested.
- A report's items are only released results, of its own sample. They have no place for
  `earlier_rejections`, a correction's reason or the result that a correction replaced. Its
  `outstanding` names just the tests of the sample's open orders.
- A report's `withdrawn` has just the sample's results that were once released and no longer are,
  each with its test and the time of its release. So none is also one of that page's items.
- An order has its sample's present label and deadline. Unless it's cancelled, it's `done` exactly
  if its sample has a released result for its test.
- An order's `stage` is the first that applies, and only an analyst or a reviewer is shown `stage`
  or `overdue`. That they do get both, and the value of `overdue`, are only tested.
- The worklist has only open orders. If they all fit on its first page, and there's no filter, it
  has every one. That a longer or a filtered worklist leaves none out is only tested.
- A run's status and an aliquot's deadline agree with what's saved. The rest of what's shown of a
  run, a sample or an aliquot is only tested, including its analyst, custodian or remaining volume.

It's only tested that `outstanding`, `withdrawn` and the paged lists are sorted and have no repeats,
that a report's items have every released result, and that the other paged lists, such as
`/deadlines` and what someone holds, have just the rows that they should.

**Where the proofs stop.**

- They trust the library's store, which makes one change at a time. They take the caller's name from
  sign-in, and the time from the machine's clock.
- They start from an empty lab, so they don't vouch for what an earlier build saved.
- They don't see a request or the bytes of a reply. So they don't show that a route saves the number
  that it was sent, answers about the row that was asked for, or accepts any request at all.
- They don't cover who may call a route that only reads. That clerks and the manager are kept out of
  `/runs` and `/results` is only tested.

## What's only tested, or checked at run time

- Checked on every change: only the manager sets up people and tests, and a revoked token saves
  nothing.
- Tested against a plain model: that a legitimate request is accepted and saves what it says, that
  any other gets the right status, and that reports, the worklist, deadlines, custody lists and
  people's histories are complete. The model has several samples and tests, orders that are answered
  and reopened, runs that change hands, long chains of corrections, discards, changes of role and
  token, the manager's moves, restarts, passing days and a clock that's set back.
- Tested by slow/worklist.sh, which the gate doesn't run: with 100,000 done orders and 2,000 open, a
  page of the worklist takes under a quarter of a second. We measured about 10 ms. The time grows
  with the open orders and the aliquots drawn for them. A done order costs as much as an open one if
  the run that last answered it was voided, and another result keeps it done.
- Tested in two worlds that differ in one secret: no reply tells a clerk, the manager or a stranger
  an unreleased result's value, its run's blank, or how its review is going, even once a correction
  of it is released. Nor does one tell whether a withdrawn result was voided or rejected. A
  container's history does show them that a test was done, and in which run.
- Also tested: sign-in, who may read what, paging, the JSON that's sent, bodies that are refused,
  requests that race, data from an earlier build, and crashes, power failures and disk faults.
- The server trusts what people type in, and its machine's clock. One that's behind can still make a
  late result count as in time, if no time in its run is later than the clock.
