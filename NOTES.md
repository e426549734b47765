# Notes

## Rules that must always hold
1. Nobody draws more than remains in a container, even when two people try at once.
2. Every aliquot has exactly one custodian, and nobody but the manager can take it from them.
3. A blank over its limit voids every result in its run, for good.
4. A result that was tested past its holding time is always marked late. That goes by the sample
   that its aliquot came from, however often it was divided. The mark is never cleared, and no
   correction of a collection time lets an overdue test look like any other. A result is refused if
   the server's clock would date it before its sample was collected, before its run was opened, or
   before another test in that run.
5. A result is released only from a valid run, after approval by two different reviewers who didn't
   perform the test. Everyone who has ever been its run's analyst counts as having performed it.
6. History is never lost or rewritten. A correction adds to the record, and so does every change to
   someone's roles or token, and every handover of a run.
7. Only clerks keep samples, and place or cancel orders. Only a run's analyst enters its blank, only
   they or a reviewer void it or hand it over, and only a reviewer who didn't perform the test
   rejects a result. Each acts in their own name.
8. A run has exactly one analyst at a time, even when two people hand it over at once. It changes
   hands only while it's open, and only to another current analyst.
9. A result is shown as it was recorded. Only analysts and reviewers learn anything of one that
   isn't released, though a container's history shows anyone that a test was done. So nobody else
   sees an order's `stage` or `overdue`, and a report says of a correction only when it was made.
10. A result that was ever released is always on its sample's report, as an item or as withdrawn,
    and never both. Of a withdrawn one, the report gives just the id, test and release time.
11. No correction restores a value that was rejected in its chain, and a result's reviewers see
    every rejection of an earlier result for its sample and test.
12. An ordered test is on the worklist exactly while it's neither cancelled nor answered by a
    released result.
13. No sample is discarded while it has an open order, even when two people act at once.

## Other rules

### People
- The manager does no lab work. They aren't on the staff, so they have no history.
- A name is never reused, and "manager" is reserved. Names have only a-z, 0-9, `.`, `_` and `-`, and
  at most 40 of them. Labels, units, notes and reasons have at most 500 characters.
- Revoking someone's token or role leaves their aliquots with them until the manager moves those.
  Their open run stays theirs until a reviewer hands it over.
- Once someone's roles have changed, a repeat of an earlier request of theirs gets 409, and not its
  first reply.

### Samples and orders
- A collection time is refused if it's after the sample was logged, or ahead of the server's clock
  even by a second. That goes for a correction too, even one that repeats the sample's present time
  or moves it earlier. One that's only later in the same millisecond is saved as the limit itself.
- Someone who's both clerk and analyst may move an untested sample's collection time later, and then
  test it.
- A sample's volume can't be corrected to less than has been drawn, or after it's discarded. Its
  label can be replaced but not removed, since a null counts as left out.
- An order may be placed or reopen after its sample was discarded, and stays on the worklist until
  it's answered or cancelled.
- On the worklist, an empty `?test=` or `?stage=` narrows nothing. A stage that doesn't exist gets
  400, even from someone who may not use `?stage=`.
- A corrected collection time moves its sample's orders in the worklist, so someone who's partway
  through its pages may miss them or see them twice.

### Aliquots
- A sample is in shared storage and has no custodian, so any analyst may draw from it. Whoever draws
  an aliquot is its first custodian.
- An aliquot's handover takes effect at once, and the receiver doesn't confirm it. An empty aliquot
  stays with its last custodian, and is left out of the list of what they hold.

### Results and reviews
- If the clock steps back by up to a minute while the server runs, its time stands still until the
  clock catches up, and no result is refused for that.
- A retest is judged by its own time and run. A report lists every released result, even several for
  one test.
- Someone who only logged the sample, or drew or carried the aliquot, may review its result. So may
  a reviewer who only moved the run between other people.
- A rejection stands even if its reviewer later becomes the run's analyst.
