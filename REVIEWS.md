# Reviews

## 2027-01-06, at commit 1f6dad2

**No bug found.**

### What I tried
All on the built server, except for the clock, which I set back in a simulated scene.
- Edges: blanks at and just over the limit, results either side of their deadline and exactly at it,
  odd numbers, times, text, bodies and cursors, and lists read one item at a time.
- Callers: strangers, wrong roles, revoked tokens, people with two roles or a changed one, and
  retries with one `Idempotency-Key`, also at once and after a restart.
- Races: 200 draws on one sample, and 300 rounds of three run handovers against a blank, a result
  and an aliquot's handover.
- Storage: five kills while busy lost no sample that had been acknowledged. I also tried a second
  server, a linked or replaced folder, damaged files, and the data of earlier builds. A damaged
  journal is refused, except that one whose end is cut off after a crash opens without those writes,
  and the log says that it was torn.
- Size: 100,000 done orders and 2,000 open, then 22,000 open, 6,000 orders on one sample, an aliquot
  divided 5,000 deep, 400 rejections in a chain, and 1,000 handovers of a run. The slowest request
  that I timed took 0.2 s.

### For the owner to decide
I saw each of these. They follow README.md and NOTES.md, but could hurt a user. The worst are first.

1. **An overdue sample can be reported as in time.** A nitrate sample (48 hours) was three days old,
   and its order was `overdue`. Someone who's both clerk and analyst corrected its collection time
   to a minute ago, and tested it. It was released with `late: false`. Only the sample's history
   shows the change. Should the result tell its reviewers?
2. **A slow clock does the same.** A result three days after collection was late. After a restart
   with the clock two days back, a second one for that sample, in the same run, had `late: false`,
   and a `tested_at` two days before the run's `opened_at`. Should a result that's dated before its
   own run was opened be refused?
3. **A clerk's typo can mark good results late for good.** Correcting a tested sample's collection
   year from 2027 to 2026 got 200, and its released result became late. Putting the first time back
   got 409 `already_tested`. Should there be a way to undo it?
4. **A clerk alone can relabel a sample that has released results.** They stay released, with no
   mark and no new review, though the label may now name another client's sample. Only the sample's
   history shows it. Should that need a review?
5. **A released result leaves its report without notice.** After its run was voided, the report had
   no items, and the sample's history had no event. The only sign for a clerk was that the order
   reopened, and work needs no order. Should whoever sent the report out be told?
6. **Nobody can correct a closed run's results once its analyst has left.** With 42 released for
   4.2, and the analyst's token revoked, a colleague's correction got 403 `not_your_run`, and a
   reviewer's handover got 409 `run_not_open`. That leaves a rejection and a retest, for which
   nothing may remain. Should someone be able to take over?
7. **A retest doesn't show an earlier rejection.** Roy rejected 4.2. Ann drew 0.001 mL more, and
   recorded 4.2 in the same run. It had `earlier_rejections: []`, and Rita and Rex released it.
   Should reviewers see every rejection for that sample and test?
8. **A rejected value can still be released in two other ways,** though its reviewers are shown the
   rejection. One is a correction of 4.2 to 4.200001. The other is a restored 4.2 that the build at
   45f68e0 left in review.
9. **An analyst can shut out a reviewer who's also an analyst.** Ann handed her run to one, who
   handed it straight back, and then got 403 `own_work` for both a rejection and an approval. Should
   a receiver have to accept a run?
10. **Such a reviewer can take any open run, and replace its values.** One rejected Ann's 4.2, handed
    the run to themselves, corrected the value to 9.9 and entered the blank. Two others approved it,
    and the report doesn't name Ann, who did the test. See also NOTES.md's second open question.
11. **The manager can release a result alone,** with two reviewers' new tokens. The approvals are in
    those reviewers' names, and only their histories show the replacements.
12. **A clerk can empty a sample that has an open order.** With 1 of its 100 mL drawn for another
    test, correcting the volume to 1 mL got 200 and left nothing, where a discard is refused.

## 2027-01-06, a second review, at commit fcc3689

**One small bug found.** It needs a server clock that was fast and has been put right.

### Bug: a correction accepts a collection time that's ahead of the server's clock
I saw this in a simulated scene, where the real time is 2027-03-01 09:00 UTC.
- **Input:** With the server's clock a day fast, Cleo logs a sample collected at
  `2027-03-01T08:00:00Z`. The clock is put right. She then sends `POST /samples/:id/correct` with
  `{"collected_at":"2027-03-02T08:00:00Z","reason":"typo"}`, which is 23 hours ahead of the clock.
- **Right answer:** 400 `not_yet_collected`, which `POST /samples` gave for that time just before.
  NOTES.md says, "A collection time that's ahead of the server's clock is refused, even by a second."
- **What it did:** It answered 200, and saved the time. A nitrate result (48 hours) then got 409
  `clock_is_behind`, though the clock was right. One recorded 61 hours after the real collection was
  released with `late: false`.

### What I tried
All on the built server, except for the clock and passing days, which were simulated.
- Mixed races: 192,000 random writes from 16 callers with overlapping roles, of which 19,000 were
  accepted. Volumes, custody, verdicts, reports and the worklist matched my own recount, before and
  after a kill. I also took away a token or a role while its request's body was still arriving.
- Input: names like `null` or an id, repeated JSON keys, huge exponents, leap seconds, times before
  1970, invisible text, chunked and zipped bodies, encoded paths, and one list's cursor on another.
- Leaks: a report's cursor named no unreleased result, and neither the log nor the data had a token.
- Storage: full memory and a limit on file size each gave 507, and lost nothing. Two earlier builds
  refused data that they couldn't keep, and left it intact.
- Retries: one key from several people, across an upgrade, and either side of its day.
- Size: 300,000 released results took 380 MB, and 5 s to open. `/results?status=in_review` then took
  0.2 s, or up to 11 s with 100 callers asking without a pause. No request failed.

### For the owner to decide
I saw each of these too. They break no written rule, and are numbered on from the list above.

13. **A test with a mistyped limit can't be withdrawn.** `lead` was defined with a blank limit of 5
    for 0.05. After `lead2` was defined to replace it, `lead` could still be ordered, and a result
    with a blank of 0.6 was released. Should the manager be able to retire a test?
14. **An approval made with a stolen token still counts.** After its token was revoked, one more
    approval released the result. Should there be a way to withdraw an approval?
15. **A mistaken draw or discard can't be undone.** Ann drew 100 mL for 10, and tested it. The
    sample's other order became `exhausted`, and getting the 90 mL back took a false correction of
    its volume to 190. A sample that was discarded by mistake refuses even that. Should either be
    correctable?
16. **A blank may come months after its results.** One entered 90 days later made its run valid, and
    the result was released with no mark. Just before that blank, its order still wasn't `overdue`.
    Should an open run have a time limit?
17. **Any negative blank is valid.** With a limit of 0.05, a blank of -600 let a result be released.
    Should a blank have a lower limit?
18. **A fast clock marks a good result late for good.** Recorded with the clock three days ahead, it
    was released as late once the clock was right, with a `tested_at` after its `released_at`.
    Should an approval that's dated before the test be refused?
19. **Dividing an aliquot can take it off `/deadlines`.** Ann split a nitrate aliquot in two without
    repeating `test`, and neither half was listed. With no order, nothing then shows its deadline.
    Should a part inherit its parent's test?
20. **Someone who logged a sample and drew its aliquot may approve its result,** if they have all
    three roles. Is preparing it part of performing the test?
