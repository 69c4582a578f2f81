# Notes

## Open questions about the spec
None.

## Rules that must always hold
1. I'm offered a stack only if I may use every exposure in it, for the project that I named.
2. Of the unblocked stacks, I'm told the deepest that I may use, and the first day on which a deeper
   one opens to me.
3. Once I've left, I get no private exposure that was taken after I left.
4. Once I've left, I keep older private exposures for the projects that my list dates before my
   latest departure, under the names that they have now, and for no others. Once that departure is
   on record and in effect, I can't change those projects.
5. My institution never has more members than places, today or on any day that's planned, counting
   all of that day's moves.
6. A move that's confirmed is recorded for the day that I sent, and stands until one with `replace`
   drops it. Only a cancellation leaves no record, and it's dated today or on a recorded move's day.
7. Nobody gains rights by rewriting the past: a day of membership, a declaration's date, an
   exposure's dates or a stack's ingredients. So a correction leaves me as many projects as before,
   each with the date that it had, and changes only the one of mine that I named.
8. The private period changes only when a start gives a new one.
9. I'm never offered a withdrawn exposure or a blocked stack, or told a day on which it opens.
   Everything else is open to just the people, for just the projects and from just the day, that it
   would be if nothing had ever been withdrawn.
10. Each id that's withdrawn or reinstated gets one notice, which is never changed or removed, and
    doesn't say who sent it.
11. Only an administrator changes places, members, the catalog or what's withdrawn. A removed one
    can do nothing that an ordinary astronomer can't, and no request gives or takes away the role.
12. No other astronomer sees my record, and an administrator is only ever told the rights of the
    person whom they named.
13. Once I've changed my password, neither the old one nor any earlier token works, even after a
    restart.

## Other rules
These are the ones that neither SPEC.md nor README.md gives.

### Places and moves
- An institution has one number of places, which holds from today on, and it can't be removed.
- Someone who moves counts only at the new institution on the day of the move. So a place can be
  handed over on one day, and two full institutions can swap members.
- A backdated move to an institution gets 400, even if the person was there anyway. So people who
  left before the service started can't be given rights.
- Each move of a request is judged by the record as the moves before it have left it. So a move that
  the request has just made can be canceled on its day, and one that it has just dropped can't.

### Leavers and projects
- A leaver keeps exposures from before they joined too. After a return, even for one day, it's the
  latest departure that counts, for all of their projects.
- A departure that's entered late takes away rights from its own day on, including those of projects
  that were accepted on that day or since.
- Declarations are personal, so a colleague's project of the same name gives no rights.
- In a correction, a null `name` or `summary` is a bad one. A path with an invalid name is just an
  undeclared project's.

### Answers
- A question about rights is refused for its first unknown name, then for an administrator's missing
  `person`, and only then for a bad value or an unknown id. Other routes skip unknown query names.
- Asking with no project, or an undeclared one, isn't an error. A leaver then gets public data only.
- The date on which something opens counts the person's planned arrival, and assumes that plans, the
  catalog and withdrawals stay as they are.
- The better stack is the deepest of the deeper ones that open first. Among equals, the id that
  sorts first wins.
- A tile that has no stacks or exposures gets an empty answer, and not 404.

### Withdrawals
- A withdrawn exposure shows its `public_on`, which says when its private period ends, and not that
  it will open.
- An exposure and a stack may have the same id, and one request may withdraw both.
- In a withdrawal or a reinstatement, an id that isn't a valid name is just an unknown one.
- Notices are in the order that their requests were accepted, even if the clock has stepped back.

### Accounts and starting the server
- Anyone may sign up, and see the ids, dates and depths of private data. An account's name isn't
  verified, so an administrator should get a new member's id from that person.
- Accounts can't be deleted, and a forgotten password can't be reset.
- A new password may be the same as the old one, which just ends the account's tokens. After five
  wrong old passwords, further tries are slowed down.
- `ADMIN_NAME` never promotes an account that exists. So someone who was removed needs a new account
  to be an administrator again.
- `REMOVE_ADMIN` ignores case, as a login does, and an empty one is the same as none. If it stops
  the server, an administrator that `ADMIN_NAME` had just added stays.
- A start that's refused for a bad setting, such as `REMOVE_ADMIN`, leaves the private period as it
  was. One that only fails to listen has already saved its own. If a new period can't be saved, as
  on a full disk, the server doesn't start.
