# Sky Survey Data Rights

An HTTP service that decides which exposures and stacks each astronomer in a sky survey may use. It
holds the decisions' facts, and no images.

- An exposure is open to everyone once its private period ends.
- Until then it's open to members, who are the people with a place at an institution.
- A leaver keeps the exposures taken before they left, for the projects that they had declared.
- A stack is open only if all of its exposures are.
- A withdrawn exposure is open to nobody. Nor is a *blocked* stack, which is one that's withdrawn
  itself or has a withdrawn exposure.

[NOTES.md](NOTES.md) has the rules that must always hold, and the finer ones.

## Running it

    stet build
    ADMIN_NAME=admin ADMIN_PASSWORD='a long password' tmp/main

| Setting | Default | Meaning |
|-|-|-|
| `ADMIN_NAME`, `ADMIN_PASSWORD` | | Adds an administrator, the first time that the name is given. It never resets a password |
| `REMOVE_ADMIN` | | Makes the account with that name an ordinary astronomer's, for good |
| `PRIVATE_DAYS` | the last one given, or else 365 | The private period of exposures that are registered from now on |
| `HOST`, `PORT` | 127.0.0.1, 8080 | Where it listens |
| `DATA` | data | The folder for its data |

`PRIVATE_DAYS` is saved with the data, and a start that leaves it unset or empty keeps it. Earlier
releases left none on record, so **give it once when you upgrade,** unless it's 365. They won't
start on data that this one has written, so take a backup first if you may go back.

`REMOVE_ADMIN` applies after `ADMIN_NAME`, so one restart can replace an administrator. It holds for
the account's existing tokens too, and leaves its password, moves and projects as they are. If
there's no such account, or it's the last administrator, the server removes nobody and exits with an
error. No request gives or takes away the role.

The server trusts its clock. If that's set back over midnight (UTC), that day's leavers are members
again until it catches up. They get no newer exposure, but after a step of over a minute they can
declare or correct a project, which they keep, and an institution whose places were just cut shows
too many members.

In another shell, register two exposures and two stacks, and ask on behalf of Ann:

```sh
api=127.0.0.1:8080
field() { python3 -c "import json, sys; print(json.load(sys.stdin)['$1'])"; }
ann=$(curl -s $api/join --json '{"name": "ann", "password": "her long password"}' | field id)
token=$(curl -s $api/login --json '{"name": "admin", "password": "a long password"}' | field token)
admin() { curl -s -H "Authorization: Bearer $token" "$@"; }

admin $api/exposures --json '{"exposures": [
  {"id": "e1", "tile": "t1", "taken_on": "2020-01-01", "seconds": 30},
  {"id": "e2", "tile": "t1", "taken_on": "'$(date -u +%F)'", "seconds": 60}]}'
admin $api/stacks --json '{"id": "shallow", "tile": "t1", "exposures": ["e1"]}'
admin $api/stacks --json '{"id": "deep", "tile": "t1", "exposures": ["e1", "e2"]}'
admin "$api/tiles/t1/best-stack?person=$ann"
```

On 2027-01-08, that prints:

    {"today":"2027-01-08","stack":{"id":"shallow","seconds":30},"better":{"id":"deep","seconds":90,"opens_on":"2028-01-08"}}

Once she has a place, she gets the deep stack, and `better` is null:

```sh
admin -X PUT $api/institutions/kavli --json '{"places": 1}'
admin $api/moves --json '{"moves": [{"person": "'$ann'", "to": "kavli"}]}'
admin "$api/tiles/t1/best-stack?person=$ann"
```

## Routes

`POST /join` and `POST /login` take `{name, password}`, and return the account's `id` and a bearer
`token`, which lasts 30 days. `GET /healthz` is public too. Every other route needs the token.

| For any astronomer | |
|-|-|
| `GET /tiles/:tile/best-stack` | The deepest available `stack`, and the `better` one that opens next, among the unblocked ones. Either may be null |
| `GET /stacks/:id` | Whether it's `available`, or else when it `opens_on`, and the same for each of its exposures |
| `GET /tiles/:tile/stacks` | The same for each of a tile's stacks, by id, without their exposures |
| `GET /exposures/:id`, `GET /tiles/:tile/exposures` | The same for an exposure, or for each of a tile's |
| `GET /notices` | One `{on, action, kind, id, tile, reason}` for each id that was `withdrawn` or `reinstated`, oldest first. `kind` is `exposure` or `stack` |
| `POST /projects` | Declares `{name, summary}`, if the caller is a member |
| `PATCH /projects/:name` | Corrects the `{name, summary}` of one of the caller's projects, and answers `{name, summary, declared_on}` |
| `GET /people/:id`, `GET /people/:id/projects` | The caller's moves and projects, or for an administrator anyone's |
| `POST /password` | Takes `{old_password, new_password}`, ends all of the account's tokens, and answers as `POST /login` does. A wrong old password gets 403 `bad_password`, and a new one that `POST /join` would refuse gets 400 |
| `POST /logout` | Ends the session |

The first four rows take `?person=ID&project=NAME`. An administrator has to give `person`, even if
it's their own id, or gets 400. Other astronomers may leave it out, and can only ask about
themselves. On these routes, any other name in the query gets 400 `unknown_name`, with that name as
`field`, except for `limit` and `from` on the lists. Names are case-sensitive.

Beside `available`, each exposure and stack has `withdrawn`, which is the `{on, reason}` of its own
withdrawal or null, and a stack has `blocked`. What's withdrawn or blocked has `available` false and
`opens_on` null.

A correction has the limits of a declaration, and may leave out either field, which then stays as it
is. The project keeps its `declared_on`, and its old name is undeclared again. These are refused, in
this order:
- a body with neither field (400), or with a bad one (400, with that `field`)
- a project that the caller hasn't declared (404)
- a new name that another of their projects has (409 `already_declared`)
- a leaver's new name or summary for a project that they declared before leaving (403
  `no_membership`). Sending what it already has gets 200

`?project=` always means the project that has that name in the person's list now. It gives a leaver
rights exactly when its `declared_on` is before their latest departure. **Mend a project before you
leave,** since nobody can do that for you afterward.

**An accepted correction stands, even if a departure that's entered afterward precedes it.** Nobody
can tell a mended typo from a new idea. So until their departure is on record, a leaver can turn an
old declaration into a new project that keeps its rights. Enter departures in time.

| For administrators | |
|-|-|
| `PUT /institutions/:name` | Adds one, or changes its `{places}` |
| `GET /institutions`, `GET /institutions/:name` | Places, and today's members |
| `GET /people` | Each account's `id` and `name`, and whether it's an `administrator` |
| `POST /moves` | Makes up to 1,000 `{moves: [{person, to, on, replace}]}`, all or none |
| `POST /exposures` | Registers up to 1,000 `{exposures: [{id, tile, taken_on, seconds}]}`, all or none |
| `POST /stacks` | Registers `{id, tile, exposures}`, with up to 10,000 exposure ids, none of them withdrawn |
| `POST /withdrawals`, `POST /reinstatements` | Withdraws or reinstates `{exposures, stacks, reason}`, all or none. Answers `{stacks: [{id, tile}]}`, with the stacks that it blocked or unblocked, by id |

In a move, `to` is an institution, or null for a departure, and `on` is today if it's left out. A
move is refused if the person has another on that day or later, unless `replace` is true, which
drops those. Moves are read in the order that they're sent, so send each person's in order of date.

**To cancel a plan,** replace it with a move to where the person would be anyway, dated today or on
the day of one of their recorded moves. On any other day, or if there's nothing to cancel, such a
move gets 409 `no_change`, with or without `replace`.

**To postpone a move,** cancel it on its own day. That drops the later plans too, so send them again
after the new move, in the same request. This puts off an arrival from March 1 to June 1, and keeps
the departure that was planned:

```json
{"moves": [
  {"person": "ID", "to": null, "on": "2028-03-01", "replace": true},
  {"person": "ID", "to": "kavli", "on": "2028-06-01"},
  {"person": "ID", "to": null, "on": "2030-03-01"}]}
```

To put off a departure, the first move is to the institution that they're leaving. **A departure
that's dated before today can't be put off or undone,** since nobody is given a place on a past day.

**A departure's `on` is the first day without a place, and not the last day with one.** The leaver
keeps no exposure that's taken that day, and no project that's declared on it. If someone's last day
is June 30, send July 1.

A withdrawal or a reinstatement has 1 to 1,000 ids, and may leave out either list. Its `reason` has 1
to 500 bytes, and **anyone who signs up can read it, for good.** An unknown or repeated id gets 400.
Otherwise, withdrawing what's itself withdrawn, or reinstating what isn't, gets 409 `no_change`.
Either names the first id at fault as its `field`, such as `exposures[1]`. Each withdrawal stands
alone, so reinstating one id reinstates no other. Private periods keep running, and a withdrawn id
stays in use, so register a correction under a new one. Once anything has been withdrawn, a release
from before withdrawals won't start on the data.

A list is `{items, next}`, and takes `?limit=N&from=NEXT`. An error is `{error, message}`, with
details such as the `field` at fault, or for `no_place` the `institution` and the day it's short `on`.

## What's proved, and what isn't

**Proved of the answers,** from the stored rows, for any day:
- A withdrawn exposure or a blocked stack is never called available, given an `opens_on`, or named
  as the best or the better stack.
- Any other exposure is called available exactly when the policy above allows it, and any other
  stack exactly when that's so of every exposure in it, for that person and project. Otherwise,
  `opens_on` is the first day on which it is. Withdrawals have no part in that.
- No stack offered to a leaver for today has a private exposure from after they left. They keep the
  older ones for just the projects that are now on record with a date before their latest departure.
- Someone who never has a place during an exposure's private period doesn't get it early, even if
  the clock has stepped back to a day when they had one.
- If any stack of the tile is available, the reply has one, and none that's available is deeper. The
  better one is deeper, and is available on its date. No deeper, unblocked stack opens sooner, and
  none is missed. A stack's depth is the total of its exposures' seconds.
- The rights that are looked up for an administrator are those of the `person` whom they named, and
  none are if they named nobody. Every route that calls `State.rights` goes through that check.
  Reading the query's text, and refusing unknown names, are only tested.
- Someone else's moves, declarations or corrections make no difference to what an astronomer is told
  about exposures, stacks, notices or their own moves, or to whether they may declare or correct a
  project. That includes refusals. Their list of projects has only their own. That its pages give
  nothing away is only tested.

These proofs stop at the record that's sent as JSON, and take today's date and the signed-in caller
as given. The one on privacy covers the functions that src/privacy.stet lists, and not how long they
take. That each route sends what its function returns is only tested.

**Proved of every route that saves,** and also checked on every change, which isn't saved if it
fails:
- No institution has more members than places, today or on any later day. That holds on a new
  server, and each change keeps it so.
- Only an administrator changes places, members, the catalog or what's withdrawn.
- No route can give someone a place on a past day, change a registered exposure or stack, or save a
  stack that disagrees with its tile's exposures.
- No signed-in caller changes the private period, and each new exposure gets the one on record.
- No route can change someone else's projects, backdate a declaration, change its date, or leave its
  owner with fewer projects.
- While someone is a leaver, no route can add, change or remove a project of theirs that's dated
  before their latest departure. That starts once the departure is on record and in effect.
- No route can backdate a withdrawal or edit one, or change or remove a notice.

The rules on places, dates and leavers assume that the clock isn't set back to an earlier day.

So that deep fields stay fast, the server saves which stacks have a withdrawn exposure, and its
answers rely on that. It's proved to be right on a new server, on data from before withdrawals, and
after every change, but isn't checked as the server runs.

**Proved of moves, declarations, corrections, exposures, stacks and withdrawals:**
- A valid move is accepted, and puts that person where it says from its day on. Nobody else moves.
  `no_place` is only given if the institution would be short.
- An accepted request makes all of its moves, in order. Each is then on record for the day that was
  sent, unless a later one replaced it, or it's a cancellation, dated today or on the day of one of
  that person's moves. A request without `replace` leaves all of its own moves on record, and all
  earlier ones.
- Apart from the limit on projects, a declaration is accepted exactly when it's a member's, and is
  new to them.
- A well-formed correction is accepted unless the project is undeclared, the new name is taken, or
  it would change a leaver's project from before they left. The project then has the name and
  summary that were sent, keeps the rest, and is in the reply. No other project changes, and its
  owner has as many as before.
- A new exposure that isn't in the future is accepted, and is private for just the set period.
- A stack's exposures are accepted exactly when they're all different, registered, of its tile and
  not withdrawn.
- An accepted withdrawal or reinstatement applies to each id that it names, and to no other. It
  changes no move, project, exposure or stack. A stack is in its reply exactly when it was blocked
  or unblocked by it.

Here, "accepted" means that the survey's rules allow it. The server may still refuse a request that
takes too long, or that it has no room to save. For a new declaration, exposure or stack, the proofs
cover whether it's accepted and what its record says. That it's then saved is only tested.

The compiler also checks that no route reaches the library's calls that set a role, add an
administrator, or close an account. Nor does one reach the call that saves a private period, which
is proved to get only what `PRIVATE_DAYS` gave.

All of the proofs take the store's word for how its tables work.

**Only tested:**
- Signing in, changing a password, removing an administrator, and which routes only an administrator
  may read.
- Reading requests, settings and the clock, writing JSON, and surviving races and crashes.
- That an institution's number of places, a withdrawal's reason and a start's private period are
  saved as they were given, and that a start without a period keeps the last.
- Breaking ties between stacks, and which rows are on a page.
- The limits on projects, and the status and order of a correction's refusals.
- That the check on places, which is made on every change, stops no good one.
- Which withdrawals and reinstatements are refused, the order of their replies, and what their
  notices say. That each has a notice is checked on every change.

One test compares the server with a separate day-by-day model over random histories, asking both as
each astronomer and as an archive would. Others play a scene with and without one person's move or
project, and compare what every route sends to other astronomers. One draws queries, and another
draws restarts and checks that only the remaining administrators can do more than a new astronomer.
A third draws starts with and without a private period, and checks each exposure's `public_on`. A
fourth draws corrections around a late departure, and compares the leaver's rights with their list.
test/run.stet sends the built server its largest requests, and times the best stack of a deep field.
