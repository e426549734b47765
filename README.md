# Sample aliquot custody

An HTTP service that tracks a lab's samples, the aliquots drawn from them, their custody and their
deadlines, and releases results only from valid runs, after two reviews. SPEC.md is the brief, and
NOTES.md has the open questions and the rules that were left to us.

## Running it

    stet build
    export MANAGER_TOKEN=$(python3 -c 'import secrets; print(secrets.token_hex(32))')
    tmp/main &

It listens on `HOST`:`PORT` (127.0.0.1:8080), and saves each change in the folder `DATA` (data)
before it replies. All rows are also kept in memory. `MANAGER_TOKEN` signs in the lab's manager, who
defines the tests and gives everyone else a token. This takes one sample through to its report:

    post() { curl -s "127.0.0.1:8080$2" -H "Authorization: Bearer $1" --json "$3"; }
    field() { python3 -c "import json, sys; print(json.load(sys.stdin)['$1'])"; }
    hire() { post $MANAGER_TOKEN /staff '{"name":"'$1'","roles":["'$2'"]}' | field token; }

    CLEO=$(hire cleo clerk) ANN=$(hire ann analyst) RITA=$(hire rita reviewer) REX=$(hire rex reviewer)
    post $MANAGER_TOKEN /tests '{"name":"nitrate","unit":"mg/L","blank_limit":0.05,"holding_minutes":2880}'

    SAMPLE=$(post $CLEO /samples '{"volume_ml":250,"collected_at":"'$(date -u +%FT%TZ)'"}' | field id)
    ALIQUOT=$(post $ANN /samples/$SAMPLE/aliquots '{"volume_ml":10,"test":"nitrate"}' | field id)
    RUN=$(post $ANN /runs '{"test":"nitrate"}' | field id)
    RESULT=$(post $ANN /runs/$RUN/results '{"aliquot":"'$ALIQUOT'","value":4.2}' | field id)
    post $ANN /runs/$RUN/close '{"blank":0.01}'
    post $RITA /results/$RESULT/approve ''
    post $REX /results/$RESULT/approve ''
    curl -s 127.0.0.1:8080/samples/$SAMPLE/report -H "Authorization: Bearer $CLEO"

## Routes

Bodies are JSON, and a field with `?` is optional. A person may have several roles.

| Who | Request | Body |
|-|-|-|
| Manager | `POST /tests` | `name`, `unit`, `blank_limit`, `holding_minutes` |
| Manager | `POST /staff`, which shows the new token once | `name`, `roles` |
| Manager | `PUT /staff/:name/roles` | `roles` |
| Manager | `POST /staff/:name/token` replaces a token, and `DELETE` revokes it | |
| Clerk | `POST /samples` | `volume_ml`, `collected_at`, `label?` |
| Clerk | `POST /samples/:id/correct` | `reason`, `volume_ml?`, `collected_at?`, `label?` |
| Clerk | `POST /samples/:id/discard` | `reason` |
| Analyst | `POST /samples/:id/aliquots` | `volume_ml`, `test?` |
| Custodian | `POST /aliquots/:id/aliquots` | `volume_ml`, `test?` |
| Custodian or manager | `POST /aliquots/:id/handover` | `to`, `note?` |
| Custodian | `POST /aliquots/:id/discard` | `reason` |
| Analyst | `POST /runs` | `test` |
| The run's analyst | `POST /runs/:id/results` | `aliquot`, `value` |
| The run's analyst | `POST /runs/:id/close` | `blank` |
| The run's analyst, or a reviewer | `POST /runs/:id/void` | `reason` |
| The run's analyst | `POST /results/:id/correct` | `value`, `reason` |
| Reviewer | `POST /results/:id/approve`. The second approval releases the result | |
| Reviewer | `POST /results/:id/reject` | `reason` |
| Analyst or reviewer | `GET /runs`, `/runs/:id`, `/runs/:id/results` | |
| Analyst or reviewer | `GET /results`, `/results?status=in_review`, `/results/:id` | |
| Anyone signed in | `GET /samples/:id/report`, the sample's released results | |
| Anyone signed in | `GET /deadlines`, the untested aliquots, most urgent first | |
| Anyone signed in | `GET /samples`, `/samples/:id`, `/samples/:id/aliquots`, `/samples/:id/history` | |
| Anyone signed in | `GET /aliquots/:id`, `/aliquots/:id/history` | |
| Anyone signed in | `GET /tests`, `/staff`, `/staff/:name/aliquots` | |
| Anyone | `GET /healthz` | |

- A run is `open`, `valid` or `void`. A result is `awaiting_blank`, `in_review`, `released`,
  `rejected`, `superseded` or `void`, and always says whether it's `late`.
- Volumes have up to 3 decimal places, and go up to 1,000,000 mL. Readings have up to 6, and go up
  to 1,000,000,000 either side of zero. Nothing is rounded. Times are RFC 3339.
- A list is `{"items": […], "next": …}`. Pass `next` back as `?from=`, and `?limit=` for up to 200.
- A refusal is `{"error": "not_enough", "message": "…"}`, with a 4xx status.
- Send an `Idempotency-Key` header with a write, and it's safe to retry for a day.

## What's proved

These hold for every change that any route can make, and all but the last two are checked again
before each change is saved. The proofs trust the library's store, which makes one change at a time.

- The aliquots drawn from a container never add up to more than its volume, and nothing is drawn
  once it has been used up or discarded. A draw's test of the volume refuses only an amount that's
  more than remains.
- Every aliquot has one custodian, who was a current analyst when they got it. Only they can use it
  or hand it on, except that the manager may move it.
- Each change to a sample or an aliquot adds an event to its history, and no event is ever changed
  or removed. What the event says is only tested.
- A test's limits, a run's blank, and a result's value, analyst, run and time never change. That
  time is the server's when the result was first recorded. A sample's collection time can't move
  later once a result is found for it. Finding a sample's results is only tested.
- Each approval was given by the reviewer that it names, while the run was valid.
- The function that builds every result in a reply marks it late exactly if it was tested more than
  its holding time after collection, and void if its run's blank is over the limit. It says released
  only if the blank is within the limit, nobody has voided, rejected or corrected the result, and
  two different people other than its analyst have approved it.
- A report has only released results.

## What's only tested, or checked at run time

- Checked on every change: only the manager sets up people and tests, and a revoked token saves
  nothing.
- Tested: sign-in, the other limits on each role, that legitimate requests are accepted (against a
  plain model), the list of deadlines, paging, the JSON that's sent, requests that race, and
  crashes, power failures and disk faults.
- The server trusts its machine's clock, and what people type in.
