# Notes

## Open questions for the owner
- **When was a result tested?** SPEC.md doesn't say. We use the server's time when the result is
  recorded, so that nobody can backdate one. A result that was read in time but typed in after the
  deadline is therefore marked late, and so may be one from a test that takes days to finish.
- **Who "performed the test"?** We take it to be the analyst whose run it is. Someone who only drew
  or carried the aliquot may review its result.
- **May a late result be released?** SPEC.md only asks for the mark, so it may, with the mark.
- **Who sets up people and tests?** SPEC.md names nobody, so we added a manager, who does no lab
  work. The manager is trusted to give each person one account, and to hand over its token.

## Rules that must always hold
1. Nobody draws more than remains in a container, even when two people try at once.
2. Every aliquot has exactly one custodian, and nobody but the manager can take it from them.
3. A blank over its limit voids every result in its run, for good.
4. A result that was tested past its holding time is always marked late.
5. A result is released only from a valid run, after approval by two different reviewers who didn't
   perform the test.
6. History is never lost or rewritten: a correction adds to the record.
