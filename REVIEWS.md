# Reviews

## 2027-01-09, of 60f72af

One bug, and five things for the owner to decide.

### What was tried
- **On the built server:** odd names, dates, bodies, queries and cursors, strangers, and repeated
  idempotency keys. Races for one place, one project name and one password. Kills during a stream of
  renamings, a damaged journal, two servers on one folder, and data from before withdrawals.
  Replacing an administrator, with a name that's taken or a bad password.
- **At size:** 3,000 stacks of about 10,000 exposures, 300,000 small stacks in one tile, and 3,000
  people at one institution. No request that was timed took a second, so the 422 that NOTES.md gives
  for a slow withdrawal wasn't reached.
- **In scenes that aren't committed,** for what takes days: renamings that meet late departures,
  canceled returns, withdrawals and a clock that's set back.

The cases below start from `with_projects` in src/scenes/corrections.tests. On 2027-03-01, Ann gets a
place and declares `lensnig` and `dwarfs`. Stack `a` is public, and `b` is private until 2028-02-19.

### Bug: a leaver gets private data for a project that was declared after they left
**Input.**
1. On March 4, Ann renames `lensnig` to `lensing`.
2. On March 5, she declares a new project, `{"name": "lensnig", "summary": "A new idea"}`.
3. An administrator then enters her departure, dated March 3.
4. Ask `GET /tiles/t1/best-stack?project=lensnig` for Ann.

**Right answer:** `a`, with `b` on 2028-02-19. Her list has `lensnig` as "A new idea", declared on
March 5, which is after she left. SPEC.md keeps a leaver's rights "only for projects they had already
declared", as does rule 3. NOTES.md says that a late departure withdraws rights "including projects
declared since".

**What it did:** it gave `b`, and called its private exposure available. For `lensing`, the project
that she did declare in time, it gave only `a`.

She can also bring this about once her departure is on record. If the project of step 2 is called
`voids`, it gets `a`. She renames it to `lensnig`, which is accepted, and it then gets `b`.

NOTES.md does say that the old name counts after a late departure, and the test "after a late
departure, rights go by the name…" expects `b` here. But neither NOTES.md nor README.md's account of
corrections allows for that name now being a different project. The harm is small: she gets no
exposure that her old project had no right to.

### For the owner to decide
README.md or NOTES.md names each of these, apart from the last. Each was seen.
1. **Should a mended name be lost to a departure on that day or earlier?** Ann renames `lensnig` to
   `lensing`, and her departure is entered later that day, with no `on`. Her list shows `lensing`,
   declared in time, but `?project=lensing` gets only `a`, with no warning. Only `lensnig` gets `b`.
   No route shows that name any more, and renaming it back gets 403. The ticket says that
   `?project=` takes the corrected name. The answer to this may settle the bug too.
2. **Should a leaver be able to rewrite a summary?** After leaving, Ann changes that of `dwarfs` to
   "A wholly new idea". It keeps its date and still gets `b`, and the old summary is gone. So she can
   turn an old declaration into a new project in all but name.
3. **Should a mistaken departure be mendable?** One entered as March 5 can't be moved to March 8 once
   that has passed (409 `no_change`), or undone (400). One with the wrong year is refused with
   `later_move`, but sent again with `replace` it gets 204 and erases all of the person's moves, and
   their rights as a leaver. The only cure is a new place, which gives them all the data up to then.
4. **Should the clock be trusted over midnight?** Just after her departure takes effect, Ann's
   renaming gets 403. With the clock set back ten minutes it's accepted, and the new name still gets
   `b` once the clock has caught up.
5. **Should renamings have a limit?** One member made 1.6 million in four minutes, and each is kept
   for good. The server then used about 70 MB after a restart, and still worked.
