# Reviews

Settled since these were written: the first review's bug and its questions 1 to 3, and the second's
questions 1 and 4, as far as README.md and NOTES.md now say. The owner left the rest as built.

## 2027-01-09, of 60f72af

One bug, and five things for the owner to decide.

### What was tried
- **On the built server:** odd names, dates, bodies, queries and cursors, strangers, and repeated
  idempotency keys. Races for one place, one project name and one password. Kills during a stream of
  renamings, a damaged journal, two servers on one folder, and data from before withdrawals.
  Replacing an administrator, with a name that's taken or a bad password.
- **At size:** 3,000 stacks of about 10,000 exposures, 300,000 small stacks in one tile, and 3,000
  people at one institution. No request that was timed took a second, so the 422 that NOTES.md gives
  for a slow withdrawal wasn't reached.
- **In scenes that aren't committed,** for what takes days: renamings that meet late departures,
  canceled returns, withdrawals and a clock that's set back.

The cases below start from `with_projects` in src/scenes/corrections.tests. On 2027-03-01, Ann gets a
place and declares `lensnig` and `dwarfs`. Stack `a` is public, and `b` is private until 2028-02-19.

### Bug: a leaver gets private data for a project that was declared after they left
**Input.**
1. On March 4, Ann renames `lensnig` to `lensing`.
2. On March 5, she declares a new project, `{"name": "lensnig", "summary": "A new idea"}`.
3. An administrator then enters her departure, dated March 3.
4. Ask `GET /tiles/t1/best-stack?project=lensnig` for Ann.

**Right answer:** `a`, with `b` on 2028-02-19. Her list has `lensnig` as "A new idea", declared on
March 5, which is after she left. SPEC.md keeps a leaver's rights "only for projects they had already
declared", as does rule 3. NOTES.md says that a late departure withdraws rights "including projects
declared since".

**What it did:** it gave `b`, and called its private exposure available. For `lensing`, the project
that she did declare in time, it gave only `a`.

She can also bring this about once her departure is on record. If the project of step 2 is called
`voids`, it gets `a`. She renames it to `lensnig`, which is accepted, and it then gets `b`.

NOTES.md does say that the old name counts after a late departure, and the test "after a late
departure, rights go by the name…" expects `b` here. But neither NOTES.md nor README.md's account of
corrections allows for that name now being a different project. The harm is small: she gets no
exposure that her old project had no right to.

### For the owner to decide
README.md or NOTES.md names each of these, apart from the last. Each was seen.
1. **Should a mended name be lost to a departure on that day or earlier?** Ann renames `lensnig` to
   `lensing`, and her departure is entered later that day, with no `on`. Her list shows `lensing`,
   declared in time, but `?project=lensing` gets only `a`, with no warning. Only `lensnig` gets `b`.
   No route shows that name any more, and renaming it back gets 403. The ticket says that
   `?project=` takes the corrected name. The answer to this may settle the bug too.
2. **Should a leaver be able to rewrite a summary?** After leaving, Ann changes that of `dwarfs` to
   "A wholly new idea". It keeps its date and still gets `b`, and the old summary is gone. So she can
   turn an old declaration into a new project in all but name.
3. **Should a mistaken departure be mendable?** One entered as March 5 can't be moved to March 8 once
   that has passed (409 `no_change`), or undone (400). One with the wrong year is refused with
   `later_move`, but sent again with `replace` it gets 204 and erases all of the person's moves, and
   their rights as a leaver. The only cure is a new place, which gives them all the data up to then.
4. **Should the clock be trusted over midnight?** Just after her departure takes effect, Ann's
   renaming gets 403. With the clock set back ten minutes it's accepted, and the new name still gets
   `b` once the clock has caught up.
5. **Should renamings have a limit?** One member made 1.6 million in four minutes, and each is kept
   for good. The server then used about 70 MB after a restart, and still worked.

## 2027-01-09, a second review, of 67f5067

No new bug, and six more things for the owner to decide. The code is as it was for the review above,
so that one's bug and questions are still open.

### What was tried
- **On the built server:** changes to plans that have later plans behind them, the years 0 and 9999,
  overlong ids, bad UTF-8, repeated query names, another person's cursor, and odd values of
  `PRIVATE_DAYS`. Replacing an administrator among 550 accounts.
- **Its data:** full memory, a file that can't grow, a folder behind a link, a folder that's replaced
  while in use, and going back to the release before corrections. Nothing that was confirmed was lost.
- **At size:** a million exposures in 1,000 tiles, with one withdrawal across all of them. 32 callers
  at once on a deep field, 200 people on a weekly rota for ten years, and one person's 11,000 moves.
- **In scenes that aren't committed:** a one-day return and its undoing, a leaver's new account, and
  two projects that swap names between two departures.

### For the owner to decide
Each was seen. The likeliest to hurt come first.
1. **Should a postponement that postpones nothing get 204?** Bo is due to arrive on 2027-03-01 and
   leave on 2029-03-01. To put off his start, an administrator sends his arrival again, with `on`
   2027-06-01. That gets 409 `later_move`, and then with `replace` it gets 204. But his only move is
   now the arrival on **March 1**, so he gets private data three months early, and never leaves.
   Likewise, putting off a departure keeps its old date, and drops a planned return. With no later
   plan, the same request gets 409 `no_change`. README.md and rule 8 allow this, as a canceled plan,
   but neither says how to postpone. What works is to cancel the move on its own day, and send the
   new one and the later plans after it.
2. **Should a lost password cost a leaver their rights?** NOTES.md says that it can't be reset. A new
   account gets only public data, and can't be given the old days of membership (400). The only cure
   is a new place, which gives too much, as in the next item.
3. **Should a one-day return open everything?** Ann leaves on March 2, and has a place again for just
   March 12. From then on she keeps a private exposure of March 10, both for her old projects and for
   one that she declared on that day. NOTES.md says so, but SPEC.md says that a leaver "gains no
   private exposure taken after departure".
4. **Should a slip be able to shorten a private period for good?** A server that ran with
   `PRIVATE_DAYS=730` is restarted with it unset or empty. New exposures then get 365 days, and
   neither the log nor the 204 says so. An exposure of 2027-01-08 that's sent as 2026-01-08 is public
   at once. Neither can be corrected, other than by withdrawing it and using new ids for it and its
   stacks.
5. **Should the server accept more than it can restart with?** With `STET_MEMORY=1G`, register 10,000
   exposures with 36-character ids, and 750 stacks of all of them. Each gets 204. After a clean stop,
   the server exits with 2 as it starts, and asks for more memory. With 700 stacks it starts, but a
   login gets 503 and a withdrawal 507. With 600 it works. A higher limit brings it all back, and the
   log warns once half is used, so this is counted as the library's way of starting. README.md says
   nothing of memory, which takes about 100 bytes for each exposure in each stack.
6. **Should a tile be able to outgrow withdrawals?** The 422 in NOTES.md was reached with 12,000
   stacks of about 10,000 such exposures in one tile (12 GB), though not with 9,000. Withdrawing just
   one exposure that's late in their lists failed on all four tries, with "ask for less at once", so
   it stayed in use. A stack could still be withdrawn by its own id.
