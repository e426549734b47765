# Notes

## Rules that must always hold
1. Nobody draws more than remains in a container, even when two people try at once.
2. Every aliquot has exactly one custodian, and nobody but the manager can take it from them.
3. A blank over its limit voids every result in its run, for good.
4. A result that was tested past its holding time is always marked late. That goes by the sample
   that its aliquot came from, however often it was divided, and the mark is never cleared.
   A result is refused if the server's clock would date it before its sample was collected, before
   its run was opened, or before another test in that run.
5. A result is released only from a valid run, after approval by two different reviewers who didn't
   perform the test. So neither has ever been its run's analyst.
6. History is never lost or rewritten: a correction adds to the record.
7. Only clerks keep samples, and place or cancel orders. Only a run's analyst enters its blank, only
   they or a reviewer void it, and only a reviewer who didn't perform the test rejects a result.
   Each acts in their own name.
8. A result is shown as it was recorded. Only analysts and reviewers learn anything of one that
   isn't released, though a container's history shows anyone that a test was done. So nobody else
   sees an order's `stage` or `overdue`, and a report says of a correction only when it was made. Of
   a result that was released and has been withdrawn, it gives just the id, test and release time.
9. No correction restores a value that was rejected in its chain. A chain is a first result and each
   correction that follows from it.
10. Every change to someone's roles or token is in their history, for good.
11. An ordered test is on the worklist exactly while it's neither cancelled nor answered by a
    released result.
12. No sample is discarded while it has an open order, even when two people act at once.
13. A run has exactly one analyst at a time, even when two people hand it over at once. Only that
    analyst or a reviewer hands it over, only while it's open, and only to another current analyst.
14. Every handover of a run stays on its record, for good.
15. No correction of a collection time lets an overdue test look like any other.
16. A result that was ever released is always on its sample's report, as an item or as withdrawn,
    and never both.
17. A result's reviewers see every rejection of an earlier result for its sample and test.

## Other rules
- The server's clock dates a result when it's recorded. So one that was read in time but typed in
  after the deadline is late.
- If the clock steps back by up to a minute while the server runs, its time stands still until the
  clock catches up, and no result is refused for that.
- A collection time that's ahead of the server's clock is refused, even by a second. That goes for
  a correction too, even one that repeats the sample's present time or moves it earlier.
- Everyone who has been the run's analyst performed the test. Someone who only drew or carried the
  aliquot may review its result, and so may a reviewer who only moved the run between other people.
- A reviewer who's also an analyst may hand a run to themselves. A rejection that they made before
  they got the run stands.
- A result's `analyst` is whoever recorded it, or made it as a correction. Handing over its run
  doesn't change that.
- A late result may be released, with its mark.
- The manager sets up people and tests, does no lab work, and is trusted to give each person one
  account and to hand over its token. One who uses reviewers' new tokens can release a result alone,
  and those reviewers' histories then show the replacements. The manager isn't on the staff, so has
  no history, and their own token is a setting.
- One person may be both clerk and analyst. They can then move an untested sample's collection time
  later before they test it, which its history and `late_by_earlier_time` show.
- A sample is in shared storage and has no custodian, so any analyst may draw from it. Whoever draws
  an aliquot is its first custodian.
- A handover takes effect at once, and the receiver doesn't confirm it. An empty aliquot stays with
  its last custodian, and is left out of the list of what they hold.
- Revoking someone's token or role leaves their aliquots with them until the manager moves those,
  and their approvals stand. Their open run stays theirs until a reviewer hands it over.
- Once someone's roles have changed, a repeat of an earlier request of theirs gets 409, and not its
  first reply.
- A name is never reused, and "manager" is reserved. Names have only a-z, 0-9, `.`, `_` and `-`, and
  at most 40 of them. Labels, units, notes and reasons have at most 500 characters.
- To change a test's limits, define a new test under a new name. The old one stays usable.
- An aliquot is drawn for one test, or for none if it's only to be divided. It doesn't inherit its
  parent's test. Only an aliquot with a test has a deadline.
- The holding time runs from collection. A result at exactly its deadline is in time, and a blank at
  exactly its limit is valid.
- A run has one test. Its blank closes it, and it takes no new aliquots after that.
- Recording a result uses up the aliquot. A retest needs a new aliquot, and is judged by its own
  time and run. A report lists every released result, even several for one test.
- A blank can't be corrected. If it was mistyped, void the run and retest.
- Voiding a run, rejecting a result or correcting it moves a released result to its report's
  `withdrawn` at once. Nobody is notified, so whoever sent the report out has to read it again.
- One reviewer's rejection is final. The analyst may answer it with a correction to another value.
  A result that's already saved with a value that was rejected earlier in its chain keeps its
  status, so one that's in review can still be approved.
- A correction is a new result with the original's run and time, and needs two approvals of its own.
  There's no time limit on making one.
- A sample's collection time can't be after it was logged, or after the clock, though one that's
  later in the same millisecond is saved as that time. Once it has a result, a correction can only
  move it earlier, which may mark results late or corrected after their deadline, even released
  ones.
- A sample's volume can't be corrected to less than has been drawn, or after it's discarded. Its
  label can be replaced but not removed, since a null counts as left out.
- A done order can't be cancelled, but one that has reopened can. An order may be placed or reopen
  after its sample was discarded, and stays on the worklist until it's answered or cancelled.
- Correcting a sample's volume down to what has been drawn isn't a discard, so an open order doesn't
  stop it.
- On the worklist, an empty `?test=` or `?stage=` narrows nothing. A stage that doesn't exist gets
  400, even from someone who may not use `?stage=`.
- A corrected collection time moves its sample's orders in the worklist, so someone who's partway
  through its pages may miss them or see them twice.
