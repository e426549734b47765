# Sample aliquot custody

An HTTP service that tracks a lab's samples, the aliquots drawn from them, their custody and their
deadlines, and releases results only from valid runs, after two reviews. SPEC.md is the brief, and
NOTES.md has the rules that were left to us.

## Running it

    stet build
    export MANAGER_TOKEN=$(python3 -c 'import secrets; print(secrets.token_hex(32))')
    tmp/main &

It listens on `HOST`:`PORT` (127.0.0.1:8080), and saves each change in the folder `DATA` (data)
before it replies. All rows are also kept in memory, which takes about 400 MB for 300,000 results.
`MANAGER_TOKEN` signs in the lab's manager, who defines the tests and gives everyone else a token.
This takes one sample through to its report:

    post() { curl -s "127.0.0.1:8080$2" -H "Authorization: Bearer $1" --json "$3"; }
    field() { python3 -c "import json, sys; print(json.load(sys.stdin)['$1'])"; }
    hire() { post $MANAGER_TOKEN /staff '{"name":"'$1'","roles":["'$2'"]}' | field token; }

    CLEO=$(hire cleo clerk) ANN=$(hire ann analyst) RITA=$(hire rita reviewer) REX=$(hire rex reviewer)
    post $MANAGER_TOKEN /tests '{"name":"nitrate","unit":"mg/L","blank_limit":0.05,"holding_minutes":2880}'

    SAMPLE=$(post $CLEO /samples '{"volume_ml":250,"collected_at":"'$(date -u +%FT%TZ)'"}' | field id)
    ALIQUOT=$(post $ANN /samples/$SAMPLE/aliquots '{"volume_ml":10,"test":"nitrate"}' | field id)
    RUN=$(post $ANN /runs '{"test":"nitrate"}' | field id)
    RESULT=$(post $ANN /runs/$RUN/results '{"aliquot":"'$ALIQUOT'","value":4.2}' | field id)
    post $ANN /runs/$RUN/close '{"blank":0.01}'
    post $RITA /results/$RESULT/approve ''
    post $REX /results/$RESULT/approve ''
    curl -s 127.0.0.1:8080/samples/$SAMPLE/report -H "Authorization: Bearer $CLEO"

## Routes

Bodies are JSON, and a field with `?` is optional. A write that takes no body accepts only an empty
one or `{}`, and anything else gets 400. A person may have several roles.

| Who | Request | Body |
|-|-|-|
| Manager | `POST /tests` | `name`, `unit`, `blank_limit`, `holding_minutes` |
| Manager | `POST /staff`, which shows the new token once | `name`, `roles` |
| Manager | `PUT /staff/:name/roles` | `roles` |
| Manager | `POST /staff/:name/token` replaces a token, and `DELETE` revokes it | |
| Clerk | `POST /samples` | `volume_ml`, `collected_at`, `label?`, `tests?` (names to order) |
| Clerk | `POST /samples/:id/correct` | `reason`, `volume_ml?`, `collected_at?`, `label?` |
| Clerk | `POST /samples/:id/discard`, once it has no open order | `reason` |
| Clerk | `POST /samples/:id/orders`, which also reopens a cancelled order | `test` |
| Clerk | `POST /samples/:id/orders/:test/cancel`, while it's open | `reason` |
| Analyst | `POST /samples/:id/aliquots` | `volume_ml`, `test?` |
| Custodian | `POST /aliquots/:id/aliquots` | `volume_ml`, `test?` |
| Custodian or manager | `POST /aliquots/:id/handover` | `to`, `note?` |
| Custodian | `POST /aliquots/:id/discard` | `reason` |
| Analyst | `POST /runs` | `test` |
| The run's analyst | `POST /runs/:id/results` | `aliquot`, `value` |
| The run's analyst | `POST /runs/:id/close` | `blank` |
| The run's analyst, or a reviewer | `POST /runs/:id/void` | `reason` |
| The run's analyst, or a reviewer | `POST /runs/:id/handover`, while it's open | `to`, `note?` |
| The run's analyst | `POST /results/:id/correct` | `value`, `reason` |
| Reviewer | `POST /results/:id/approve`. The second approval releases the result | |
| Reviewer | `POST /results/:id/reject` | `reason` |
| Analyst or reviewer | `GET /runs`, `/runs/:id`, `/runs/:id/results` | |
| Analyst or reviewer | `GET /results`, `/results?status=in_review`, `/results/:id` | |
| Anyone signed in | `GET /samples/:id/report`, the sample's released results. Each page also has `outstanding`, the tests of its open orders, and `withdrawn` | |
| Anyone signed in | `GET /samples/:id/orders`, all the sample's orders, by test name | |
| Anyone signed in | `GET /orders`, `/orders?test=ph`: the worklist of open orders, by deadline, sample id and test | |
| Analyst or reviewer | `GET /orders?stage=to_draw`, with or without `test` | |
| Anyone signed in | `GET /deadlines`, the untested aliquots, most urgent first | |
| Anyone signed in | `GET /samples`, `/samples/:id`, `/samples/:id/aliquots`, `/samples/:id/history` | |
| Anyone signed in | `GET /aliquots/:id`, `/aliquots/:id/history` | |
| Anyone signed in | `GET /tests`, `/staff`, `/staff/:name/aliquots`, `/staff/:name/history` | |
| Anyone | `GET /healthz` | |

- An order asks for one test on one sample, and shows `{sample, label, test, deadline, status}`.
  Unless it's `cancelled`, it's `done` while the sample has a released result for that test, and
  otherwise `open`. So withdrawing that result reopens it. Work needs no order.
- Only for analysts and reviewers, an order also has `stage` and `overdue`. An open order's stage is
  the first that applies: `in_review` or `awaiting_blank` if a result for it has that status,
  `drawn` if something remains in an aliquot for its test, `to_draw` if something remains in the
  sample or any of its aliquots, and otherwise `exhausted`. It's `overdue` at the last three, once
  its deadline has passed. An order that isn't open has null and false.
- A run is `open`, `valid` or `void`. A result is `awaiting_blank`, `in_review`, `released`,
  `rejected`, `superseded` or `void`, and always says whether it's `late`.
- A run has `handovers`, oldest first, each as `{from, to, by, at, note}`. The receiver is its
  `analyst` at once, and may correct any of its results. No aliquot changes hands. A handover gets
  the first 409 that applies: `run_not_open`, `not_an_analyst` or `already_analyst`.
- Recording a result gets 409 `clock_is_behind` if the server's clock is earlier than its sample's
  collection time, its run's `opened_at` or any `tested_at` in that run. Other runs don't count, so
  once a fast clock is put right, go on in a new run. **A wrong clock can still go unnoticed** in a
  new run, and in corrections, blanks and approvals.
- A result's `analyst` is whoever entered its value. **Nobody who has ever been a run's analyst
  reviews any of its results:** they get 403 `own_work`.
- A result's chain is the first result and each correction that follows from it. A correction gets
  409 `unchanged` if it repeats the value that it corrects, and otherwise 409 `was_rejected` if its
  value was rejected anywhere in the chain. A value that was only superseded may come back, and a
  retest may have any value.
- Except in a report, a result has `earlier_rejections`, with `{result, value, by, at, reason}` for
  each rejected result for the same sample and test that was made before it, whatever its aliquot or
  run, and even if that has since been corrected or voided. They're in the order in which they were
  made, and a correction counts from when it was entered. The server can't tell whether 4.200001 is
  an honest correction of a rejected 4.2, or 4.2 an honest retest. Their reviewers have to judge.
- Every page of a report has `withdrawn`, with `{id, test, released_at}` for each of the sample's
  results that was released and has since been voided, rejected or corrected. They're in the order
  in which the results were made, and stay listed for good. Nothing says why.
- A result's `correction` is null or `{of, at, reason}`. In a report it's null or `{at}`.
- A correction keeps its result's time, and so its `late`. Every result also has
  `corrected_after_deadline`, which is true if it's a correction that was made after its deadline.
  Both follow a corrected collection time. A correction is for a value that was written down wrong.
  **Testing again calls for a new aliquot, and not a correction,** though the server can't tell.
- Every result, also on a report, has `late_by_earlier_time`. It's true exactly if the result isn't
  `late`, but would be by the earliest collection time that its sample has ever had. It doesn't stop
  a release. **The server can't tell whether the change of time was honest,** so the mark is there
  for a typo too, and the sample's history has the reason.
- Only that mark goes by an earlier collection time. `deadline`, `overdue` and
  `corrected_after_deadline` go by the present one. So if a sample's time was moved later, and it
  was tested in time by both, a value that's corrected between the two deadlines has no mark.
- A history lists `{at, by, what}`, oldest first. In a person's, `what.event` is `enrolled` or
  `roles_changed`, each with the new `roles`, or `token_replaced` or `token_revoked`. Each accepted
  request adds one, even if it changes nothing. Changes from before the server kept these histories
  aren't in them.
- Volumes have up to 3 decimal places, and go up to 1,000,000 mL. Readings have up to 6, and go up
  to 1,000,000,000 either side of zero. Nothing is rounded. Times are RFC 3339.
- A list is `{"items": […], "next": …}`. Pass `next` back as `?from=`, and `?limit=` for up to 200.
  A page of large items may end sooner, so go on until `next` is null.
- A refusal is `{"error": "not_enough", "message": "…"}`, with a 4xx status.
- Send an `Idempotency-Key` header with a write, and it's safe to retry for a day.

## What's proved

**About what's saved.** These hold for every change that any route can make. Most also have a rule
that runs before each change is saved, as a second line of defense.

- The aliquots drawn from a container never add up to more than its volume, and nothing is drawn
  once it has been tested or discarded. The check of a draw's volume refuses only an amount that's
  more than remains.
- No sample is given a collection time that's ahead of the server's clock, or after it was logged.
  The check that compares a time with its limit accepts every earlier time.
- Only a current clerk logs, corrects or discards a sample, and only a current analyst draws.
- Every aliquot has one custodian, who was a current analyst when they got it. Only they can use it
  or hand it on, and only while they're an analyst, except that the manager may move it.
- A divided aliquot belongs to its parent's sample. A result has its aliquot's sample and test, and
  its analyst is or was its run's.
- Only a run's present analyst enters its blank, and records or corrects its results. Only that
  analyst or a reviewer voids it or hands it over. Only a reviewer who has never been its analyst
  approves or rejects a result, and an approval needs a valid run. Each of those is done by someone
  who has the role at that moment, and is saved with the server's time, in no name but their own.
- A run has one analyst, who changes only while it's open, and only to another current analyst. Each
  such change adds a handover that says truly who had the run and who got it.
- Nobody who approved a result has been its run's analyst, before or since, or has entered any value
  in that run.
- A test's limits, a run's blank, and a result's value, analyst, run and time never change. That
  time is the server's when the result was first recorded, and is never before its sample was
  collected. Only a correction supersedes a result.
- No test is recorded with a time before its run was opened, or before one that the run already has.
  The check of that refuses no other time.
- No change clears a late mark, whether the result stands or not, and a late result's correction is
  late too. A void run stays void, and a rejected or superseded result is never released again.
- No new correction has a value that was rejected in its chain. One that an earlier build saved may
  have such a value, and can still be released.
- Only a current clerk places or cancels an order, and no order is ever removed. That only an open
  one can be cancelled is only tested.
- No sample is discarded while it has an open order. It can still be emptied by draws, or by
  correcting its volume, and its aliquots can be discarded.
- Changing a sample or an aliquot, or placing or cancelling an order, adds to that container's
  history. Each event has the right person, time, volumes, details, custodians, test and run. That
  the history gets every event that it should, such as one for each order, is only tested.
- Enrolling someone, or changing their roles or token, adds an event of that kind to their history,
  with who did it, when, and any new roles. An event has no place for a token.
- No event in a history, and no handover of a run, is ever changed or removed.

For all histories and handovers, it's only tested that nothing is recorded twice, that a reason or a
note is the one that was given, and that they're shown in full and in order.

**About what's sent.** These are proved of the functions that work out the replies, such as
`results.view` and `orders.view`. That each route uses them, for the right caller, is only tested.

- Every field of a result agrees with what's saved, including its value, time, analyst and
  approvals.
- A result is late exactly if it was first recorded more than its holding time after its sample's
  collection time. Until the sample has a result, a clerk can still move that time later.
- A result is marked `late_by_earlier_time` exactly if it isn't late, but would be by a collection
  time in its sample's history, which has every one that the sample has had. So a test that was
  overdue by any of them has one of the two marks.
- A result is marked `corrected_after_deadline` exactly if it's a correction that was made more than
  its holding time after collection. So a value that was entered that late has one of the two marks.
- A result is void exactly if its run's blank is over the limit, or someone voided the run.
- A result is released exactly if its run's blank is within the limit, nobody has voided, rejected
  or corrected it, and two different people other than its analyst have approved it.
- `earlier_rejections` has just the rejected results for its sample and test that come before it, in
  order. The proof goes by their ids. That a later result gets a higher id is only tested.
- A report's items are only released results, of its own sample. They have no place for
  `earlier_rejections`, a correction's reason or the result that a correction replaced. Its
  `outstanding` names just the tests of the sample's open orders.
- A report's `withdrawn` has just the sample's results that were once released and no longer are,
  each with its test and the time of its release. So none is also one of that page's items.
- An order has its sample's present label and deadline. Unless it's cancelled, it's `done` exactly
  if its sample has a released result for its test.
- An order's `stage` is the first that applies, and only an analyst or a reviewer is shown `stage`
  or `overdue`. That they do get both, and the value of `overdue`, are only tested.
- The worklist has only open orders. If they all fit on its first page, and there's no filter, it
  has every one. That a longer or a filtered worklist leaves none out is only tested.
- A run's status and an aliquot's deadline agree with what's saved. The rest of what's shown of a
  run, a sample or an aliquot is only tested, including its analyst, custodian or remaining volume.

It's only tested that `outstanding`, `withdrawn` and the paged lists are sorted and have no repeats,
that a report's items have every released result, and that the other paged lists, such as
`/deadlines` and what someone holds, have just the rows that they should.

**Where the proofs stop.**

- They trust the library's store, which makes one change at a time. They take the caller's name from
  sign-in, and the time from the machine's clock.
- They start from an empty lab, so they don't vouch for what an earlier build saved.
- They don't see a request or the bytes of a reply. So they don't show that a route saves the number
  that it was sent, answers about the row that was asked for, or accepts any request at all.
- They don't cover who may call a route that only reads. That clerks and the manager are kept out of
  `/runs` and `/results` is only tested.

## What's only tested, or checked at run time

- Checked on every change: only the manager sets up people and tests, and a revoked token saves
  nothing.
- Tested against a plain model: that a legitimate request is accepted and saves what it says, that
  any other gets the right status, and that reports, the worklist, deadlines, custody lists and
  people's histories are complete. The model has several samples and tests, orders that are answered
  and reopened, runs that change hands, long chains of corrections, discards, changes of role and
  token, the manager's moves, restarts, passing days and a clock that's set back.
- Tested by slow/worklist.sh, which the gate doesn't run: with 100,000 done orders and 2,000 open, a
  page of the worklist takes under a quarter of a second. We measured about 10 ms. The time grows
  with the open orders and the aliquots drawn for them. A done order costs as much as an open one if
  the run that last answered it was voided, and another result keeps it done.
- Tested in two worlds that differ in one secret: no reply tells a clerk, the manager or a stranger
  an unreleased result's value, its run's blank, or how its review is going, even once a correction
  of it is released. Nor does one tell whether a withdrawn result was voided or rejected. A
  container's history does show them that a test was done, and in which run.
- Also tested: sign-in, who may read what, paging, the JSON that's sent, bodies that are refused,
  requests that race, data from an earlier build, and crashes, power failures and disk faults.
- The server trusts what people type in, and its machine's clock. One that's behind can still make a
  late result count as in time, if no time in its run is later than the clock.
