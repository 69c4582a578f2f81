# Sky Survey Data Rights

This HTTP service tells each astronomer in a sky survey which images they may use. An *exposure* is
one image of a *tile* of the sky, and is private for a while after it's taken. A *stack* combines
exposures of one tile, and its *depth* is their total time in seconds. Asked about a tile, the
service answers with the deepest stack that the astronomer may use today, and the day on which a
better one opens to them. It stores the facts behind those answers, and no images.

Its rules on rights and places are proved, while signing in, HTTP and surviving a crash are only
tested. [The last section](#whats-proved-and-whats-only-tested) says just which is which.

## Try it

You need `stet`, `curl` and `python3`. Run these commands in one shell, from this folder. The first
ones build the server, and start it with an empty folder for its data and its log in tmp/log.

```sh
stet build
DATA=$(mktemp -d) ADMIN_NAME=admin ADMIN_PASSWORD='a long password' tmp/main > tmp/log 2>&1 &
server=$!
api=127.0.0.1:8080
curl -s -o /dev/null --retry 10 --retry-connrefused $api/healthz
```

Ann signs up. The administrator registers two exposures and two stacks, and asks on her behalf.

```sh
field() { python3 -c "import json, sys; print(json.load(sys.stdin)['$1'])"; }
ann=$(curl -s $api/join --json '{"name": "ann", "password": "her long password"}' | field id)
token=$(curl -s $api/login --json '{"name": "admin", "password": "a long password"}' | field token)
admin() { curl -s -w '\n' -H "Authorization: Bearer $token" "$@"; }

admin $api/exposures --json '{"exposures": [
  {"id": "e1", "tile": "t1", "taken_on": "2020-01-01", "seconds": 30},
  {"id": "e2", "tile": "t1", "taken_on": "'$(date -u +%F)'", "seconds": 60}]}'
admin $api/stacks --json '{"id": "shallow", "tile": "t1", "exposures": ["e1"]}'
admin $api/stacks --json '{"id": "deep", "tile": "t1", "exposures": ["e1", "e2"]}'
admin "$api/tiles/t1/best-stack?person=$ann"
```

She has to wait a year for the deep stack. On 2027-01-09, the answer is:

    {"today":"2027-01-09","stack":{"id":"shallow","seconds":30},"better":{"id":"deep","seconds":90,"opens_on":"2028-01-09"}}

Now give her a place at an institution, ask again, and stop the server.

```sh
admin -o /dev/null -X PUT $api/institutions/kavli --json '{"places": 1}'
admin $api/moves --json '{"moves": [{"person": "'$ann'", "to": "kavli"}]}'
admin "$api/tiles/t1/best-stack?person=$ann"
kill $server
```

This time she gets the deep stack:

    {"today":"2027-01-09","stack":{"id":"deep","seconds":90},"better":null}

## Who may use what

- An exposure is open to everyone once its private period ends.
- Until then it's open to *members*, who are the people with a place at an institution. A member
  needs no project.
- A *leaver* is someone who had a place, and has none now. They keep the exposures that were taken
  before they left, for the projects that they had declared by then.
- A stack is open only if all of its exposures are.
- A withdrawn exposure is open to nobody. Nor is a *blocked* stack, which is one that's withdrawn
  itself or has a withdrawn exposure.

Days are in UTC, by the server's clock. [NOTES.md](NOTES.md) has the rules that must always hold,
and the finer ones that this page leaves out.

## Settings

The server reads these environment variables as it starts.

| Setting | Default | Meaning |
|-|-|-|
| `HOST`, `PORT` | 127.0.0.1, 8080 | Where it listens |
| `DATA` | data | The folder for its data |
| `ADMIN_NAME`, `ADMIN_PASSWORD` | | Adds an administrator, the first time that the name is given. It never resets a password |
| `REMOVE_ADMIN` | | Makes the account with that name an ordinary astronomer's, for good |
| `PRIVATE_DAYS` | the last one given, or else 365 | The private period of exposures that are registered from now on, from 0 to 36,500 days |
| `STET_MEMORY` | the container's or the machine's | Its [memory limit](#memory), such as `2G` |

`PRIVATE_DAYS` is saved with the data, and a start that leaves it unset or empty keeps it.

`REMOVE_ADMIN` applies after `ADMIN_NAME`, so one restart can replace an administrator. It holds for
the account's existing tokens too, and leaves its password, moves and projects as they are. If
there's no such account, or it's the last administrator, the server removes nobody and exits with an
error.

## Routes

`POST /join`, `POST /login` and `GET /healthz` are public. Every other route needs a bearer token,
and those that are marked *admin* need an administrator's.

A list is `{items, next}`, and takes `?limit=N&from=NEXT`. An error is `{error, message}`, with
details such as the `field` at fault.

### Accounts

| Route | What it does |
|-|-|
| `POST /join`, `POST /login` | Takes `{name, password}`, and answers with the account's `id` and a `token`, which lasts 30 days |
| `POST /logout` | Ends the token that it's sent with |
| `POST /password` | Takes `{old_password, new_password}`, ends all of the account's tokens, and answers as `POST /login` does |
| `GET /people` (admin) | Lists each account's `id` and `name`, and whether it's an `administrator` |

A wrong old password gets 403 `bad_password`, and a new one that `POST /join` would refuse gets 400.

### Asking about rights

| Route | What it does |
|-|-|
| `GET /tiles/:tile/best-stack` | Gives the deepest available `stack`, and the `better` one that opens next, among the unblocked ones. Either may be null |
| `GET /stacks/:id` | Says whether it's `available`, or else when it `opens_on`, and the same for each of its exposures |
| `GET /tiles/:tile/stacks` | Says the same for each of a tile's stacks, by id, without their exposures |
| `GET /exposures/:id`, `GET /tiles/:tile/exposures` | Says the same for an exposure, or for each of a tile's |

These routes take `?person=ID&project=NAME`. An administrator has to give `person`, even if it's
their own id, or gets 400. Other astronomers may leave it out, and can only ask about themselves.
Any other name in the query gets 400 `unknown_name`, with that name as `field`, except for `limit`
and `from` on the lists. The query's names are case-sensitive.

Beside `available`, each exposure and stack has `withdrawn`, which is the `{on, reason}` of its own
withdrawal or null, and a stack has `blocked`. What's withdrawn or blocked has `available` false and
`opens_on` null.

### Institutions

| Route | What it does |
|-|-|
| `PUT /institutions/:name` (admin) | Adds an institution, or changes its `{places}` |
| `GET /institutions`, `GET /institutions/:name` (admin) | Gives the places, and today's members |

A move or a cut that would leave an institution short of places, today or later, gets 409
`no_place`, with the `institution` and the first day that it's short `on`.

### Moves

| Route | What it does |
|-|-|
| `POST /moves` (admin) | Makes `{moves: [{person, to, on, replace}]}`, all or none |
| `GET /people/:id` | Gives the caller's moves, or for an administrator anyone's |

A move is an arrival, a transfer or a departure. Its `to` is an institution, or null for a
departure. It takes effect at the start of the day `on`, which is today if that's left out. It gets
409 `later_move` if the person has another on that day or later, unless `replace` is true, which
drops those. Moves are read in the order that they're sent, so send each person's in order of date.

#### The day of a departure

**A departure's `on` is the first day without a place, and not the last day with one.** The leaver
keeps no exposure that's taken that day, and no project that's declared on it. If someone's last day
is June 30, send July 1.

Only a departure may be backdated. **One that's dated before today can't be put off or undone,**
since nobody is given a place on a past day.

#### Canceling a plan

Replace the plan with a move to where the person would be anyway, dated today or on the day of one
of their recorded moves. On any other day, or if there's nothing to cancel, such a move gets 409
`no_change`, with or without `replace`.

#### Postponing a move

Cancel the move on its own day. That drops the later plans too, so send them again after the new
move, in the same request. This puts off an arrival from March 1 to June 1, and keeps the departure
that was planned:

```json
{"moves": [
  {"person": "ID", "to": null, "on": "2028-03-01", "replace": true},
  {"person": "ID", "to": "kavli", "on": "2028-06-01"},
  {"person": "ID", "to": null, "on": "2030-03-01"}]}
```

To put off a departure, the first move is to the institution that they're leaving.

### Projects

| Route | What it does |
|-|-|
| `POST /projects` | Declares `{name, summary}`, if the caller is a member |
| `PATCH /projects/:name` | Corrects the `{name, summary}` of one of the caller's projects, and answers `{name, summary, declared_on}` |
| `GET /people/:id/projects` | Lists the caller's projects, or for an administrator anyone's |

`?project=` always means the project that has that name in the person's list now. It gives a leaver
rights exactly when its `declared_on` is before their latest departure.

#### Correcting a project

A correction has the limits of a declaration, and may leave out either field, which then stays as it
is. The project keeps its `declared_on`, and its old name is undeclared again. A correction is
refused for the first of these faults that it has:
1. The body has neither field (400), or a bad one (400, with that `field`).
2. The caller hasn't declared the project (404).
3. Another of their projects has the new name (409 `already_declared`).
4. They're a leaver, and it would change a project that they declared before leaving (403
   `no_membership`). Sending what the project already has gets 200.

So **mend a project before you leave,** since nobody can do that for you afterward.

**An accepted correction stands, even if a departure that's entered afterward precedes it.** Nobody
can tell a mended typo from a new idea. So until their departure is on record, a leaver can turn an
old declaration into a new project that keeps its rights. Enter departures in time.

### Exposures and stacks

| Route | What it does |
|-|-|
| `POST /exposures` (admin) | Registers `{exposures: [{id, tile, taken_on, seconds}]}`, all or none |
| `POST /stacks` (admin) | Registers `{id, tile, exposures}`, where `exposures` is a list of ids |

An exposure can't be dated in the future. A stack lists each of its exposures once, and they have to
be registered, of its tile and not withdrawn. An id that's in use gets 409 `already_registered`.
Neither an exposure nor a stack can be changed or removed, so withdraw a bad one.

### Withdrawals

| Route | What it does |
|-|-|
| `POST /withdrawals`, `POST /reinstatements` (admin) | Withdraws or reinstates `{exposures, stacks, reason}`, all or none. It answers `{stacks: [{id, tile}]}`, with the stacks that it blocked or unblocked, by id |
| `GET /notices` | Lists one `{on, action, kind, id, tile, reason}` for each id that was `withdrawn` or `reinstated`, oldest first. `kind` is `exposure` or `stack` |

A request may leave out either list. **Anyone who signs up can read its `reason`, for good.**

An unknown or repeated id gets 400. Otherwise, withdrawing what's itself withdrawn, or reinstating
what isn't, gets 409 `no_change`. Either refusal names the first id at fault as its `field`, such as
`exposures[1]`.

Each withdrawal stands alone, so reinstating one id reinstates no other. Private periods keep
running, and a withdrawn id stays in use, so register its replacement under a new one.

## Limits

### Sizes

| What | Limit |
|-|-|
| The name of an institution, project, tile, exposure or stack | 1 to 64 ASCII letters, digits or `-_.+:`, with no dot first |
| Moves, exposures, or ids to withdraw or reinstate | 1 to 1,000 in a request |
| An exposure | 1 to 1,000,000 whole seconds |
| A stack | 1 to 10,000 exposures |
| Projects | 1,000 for each person, each with a summary of 1 to 4,000 bytes |
| The reason for a withdrawal or a reinstatement | 1 to 500 bytes |
| A page of a list | Up to `limit` items, which is 1 to 1,000, and 100 if it's left out |
| Tokens | 20 for each account. Another login ends the least recently used one |
| Signing up | 600 accounts an hour from one address |

Those names are case-sensitive. In a query, send `+` as `%2B`.

### Memory

The server keeps all of its data in memory. With 36-character ids, that takes about 105 bytes for
each exposure in each stack, so a stack of 10,000 exposures takes about 1 MB.

**Near its memory limit, the server accepts more than it can restart with.** With `STET_MEMORY=1G`,
it accepted 750 such stacks, and then exited as it started again, asking for more memory. With 700
it started, but refused logins and withdrawals, and with 600 it worked. Nothing is lost, and a
higher limit brings it all back. The log warns once half of the limit is in use, so raise it then.

### Withdrawals in a very large tile

A withdrawal or a reinstatement rereads every stack of its exposures' tiles. If that takes over
about a second, it gets 422 and saves nothing. 100,000 small stacks take half of that. It was
reached with 12,000 stacks of about 10,000 exposures in one tile, and not with 9,000. A stack can
still be withdrawn by its own id.

### The clock

The server trusts its clock. If that's set back over midnight, that day's leavers are members again
until it catches up. They get no newer exposure, since a private one that's now dated in the future
is closed to members too. But after a step of over a minute they can declare or correct a project,
which they keep, and an institution whose places were just cut shows too many members.

## Upgrading

This only matters if you have data from an older build of the server. That data opens as it is, but
take a backup first if you may go back.

- Older builds didn't save the private period with the data. If yours didn't, **give `PRIVATE_DAYS`
  at the first start,** unless it's 365. Such a build won't start on the data afterward.
- A build that has no `POST /withdrawals` won't start on data in which anything has been withdrawn.

## What's proved, and what's only tested

A proof covers every input, and a test covers only those that it tries. `stet prove` checks the
proofs, and `stet test --scripts` runs the tests. In short, it's proved that:
- Nobody is offered an exposure or a stack that they may not use, and the best stack and the opening
  dates are right.
- No institution has more members than places.
- Only an administrator changes places, members, exposures, stacks or what's withdrawn.
- No request gives someone a place on a past day, or backdates a project.
- The survey's rules don't refuse a valid move, declaration, correction, exposure or stack.

Signing in, reading requests, writing JSON, and surviving races and crashes are only tested. The
rest of this section says just what each proof covers, and where it stops. All of them take the
store's word for how its tables work.

### Proved of the answers

These are proved from the stored rows, for any day:
- A withdrawn exposure or a blocked stack is never called available, given an `opens_on`, or named
  as the best or the better stack.
- Any other exposure is called available exactly when [the policy](#who-may-use-what) allows it, and
  any other stack exactly when that's so of every exposure in it, for that person and project.
  Otherwise, `opens_on` is the first day on which it is. Withdrawals have no part in that.
- No stack offered to a leaver for today has a private exposure from after they left. They keep the
  older ones for just the projects that are now on record with a date before their latest departure.
- Someone who never has a place during an exposure's private period doesn't get it early, even if
  the clock has stepped back to a day when they had one.
- If any stack of the tile is available, the reply has one, and none that's available is deeper. The
  better one is deeper, and is available on its date. No deeper, unblocked stack opens sooner, and
  none is missed. A stack's depth is the total of its exposures' seconds.
- The rights that are looked up for an administrator are those of the `person` whom they named, and
  none are if they named nobody. Every route that calls `State.rights` goes through that check.
  Reading the query's text, and refusing unknown names, are only tested.
- Someone else's moves, declarations or corrections make no difference to what an astronomer is told
  about exposures, stacks, notices or their own moves, or to whether they may declare or correct a
  project. That includes refusals. Their list of projects has only their own. That its pages give
  nothing away is only tested.

These proofs stop at the record that's sent as JSON, and take today's date and the signed-in caller
as given. The one on privacy covers the functions that src/privacy.stet lists, and not how long they
take. That each route sends what its function returns is only tested.

So that tiles with many deep stacks stay fast, the server saves which stacks have a withdrawn
exposure, and its answers rely on that. It's proved to be right for data that has never had a
withdrawal, and after every change, but isn't checked as the server runs.

### Proved of every route that saves

These are also checked on every change, which isn't saved if it breaks one:
- No institution has more members than places, today or on any later day. That holds on a new
  server, and each change keeps it so.
- Only an administrator changes places, members, exposures, stacks or what's withdrawn.
- No route can give someone a place on a past day, change a registered exposure or stack, or save a
  stack that disagrees with its tile's exposures.
- No signed-in caller changes the private period, and each new exposure gets the one on record.
- No route can change someone else's projects, backdate a declaration, change its date, or leave its
  owner with fewer projects.
- While someone is a leaver, no route can add, change or remove a project of theirs that's dated
  before their latest departure. That starts once the departure is on record and in effect.
- No route can backdate a withdrawal or edit one, or change or remove a notice.

The rules on places, dates and leavers assume that the clock isn't set back to an earlier day.

The compiler also checks that no route reaches the library's calls that set a role, add an
administrator, or close an account. Nor does one reach the call that saves a private period, which
is proved to get only what `PRIVATE_DAYS` gave.

### Proved of each kind of change

- A valid move is accepted, and puts that person where it says from its day on. Nobody else moves.
  `no_place` is only given if the institution would be short.
- An accepted request makes all of its moves, in order. Each is then on record for the day that was
  sent, unless a later one replaced it, or it's a cancellation, dated today or on the day of one of
  that person's moves. A request without `replace` leaves all of its own moves on record, and all
  earlier ones.
- Apart from the limit on projects, a declaration is accepted exactly when it's a member's, and is
  new to them.
- A well-formed correction is accepted unless the project is undeclared, the new name is taken, or
  it would change a leaver's project from before they left. The project then has the name and
  summary that were sent, keeps the rest, and is in the reply. No other project changes, and its
  owner has as many as before.
- A new exposure that isn't in the future is accepted, and is private for just the set period.
- A stack's exposures are accepted exactly when they're all different, registered, of its tile and
  not withdrawn.
- An accepted withdrawal or reinstatement applies to each id that it names, and to no other. It
  changes no move, project, exposure or stack. A stack is in its reply exactly when it was blocked
  or unblocked by it.

Here, "accepted" means that the survey's rules allow it. The server may still refuse a request that
takes too long, or that it has no room to save. For a new declaration, exposure or stack, the proofs
cover whether it's accepted and what its record says. That it's then saved is only tested.

### Only tested

These have tests, and no proof:
- Signing in, changing a password, removing an administrator, and which routes only an administrator
  may read.
- Reading requests, settings and the clock, writing JSON, and surviving races and crashes.
- That an institution's number of places, a withdrawal's reason and a start's private period are
  saved as they were given, and that a start without a period keeps the last.
- Breaking ties between stacks, and which rows are on a page.
- The limits on projects, and the status and order of a correction's refusals.
- That the check on places, which is made on every change, stops no good one.
- Which withdrawals and reinstatements are refused, the order of their replies, and what their
  notices say. That each has a notice is checked on every change.

Most tests run the real server on a simulated network, disk and clock. The broadest ones do this:
- They compare the server with a separate day-by-day model over random histories, asking both as
  each astronomer and as an administrator would.
- They play a scene with and without one person's move or project, and compare what every route
  sends to other astronomers.
- They draw random queries, random restarts with different administrators and private periods, and
  random corrections around a late departure.

test/run.stet sends the built server its largest requests, and times the best stack of a tile that
has hundreds of deep stacks.
