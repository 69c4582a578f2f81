# Notes

## Open questions about the spec
None.

## Rules that must always hold
1. I'm offered a stack only if I may use every exposure in it, for the project that I named.
2. Once I've left, I get no private exposure that was taken after I left.
3. Once I've left, I keep older private exposures for the projects that my list dates before my
   latest departure, under the names that they have now, and for no others.
4. My institution never has more members than places, today or on any day that's planned, counting
   all of that day's moves.
5. Of the unblocked stacks, I'm told the deepest that I may use, and the first day on which a deeper
   one opens to me. A stack is blocked while it, or any exposure in it, is withdrawn.
6. Nobody gains rights by rewriting the past: a day of membership, a declaration's date, an
   exposure's dates or a stack's ingredients.
7. Only an administrator changes places, members, the catalog or what's withdrawn, and no other
   astronomer sees my record.
8. A move that's confirmed is recorded for the day that I sent, and stands until one with `replace`
   drops it. Only a cancellation leaves no record, and it's dated today or on a recorded move's day.
9. An administrator is only ever told the rights of the person whom they named.
10. A removed administrator can do nothing that an ordinary astronomer can't, and no request over
    HTTP gives or takes away that role.
11. Once I've changed my password, neither the old one nor any earlier token works, even after a
    restart.
12. I'm never offered a withdrawn exposure or a blocked stack, or told a day on which it opens.
13. Withdrawing and reinstating give nobody a new right. What's neither withdrawn nor blocked is
    open to just the people, for just the projects and from just the day, that it would be if
    nothing had ever been withdrawn.
14. Each id that's withdrawn or reinstated gets one notice, which is never changed or removed, and
    doesn't say who sent it.
15. A correction changes only the project that I named: none of my others, and nobody else's.
16. After a correction I have as many projects as before, each with the date that it had.
17. The private period changes only when a start gives a new one.
18. Once my departure is on record and in effect, I can't change the projects that my list dates
    before it.

## Other rules
- Days are in UTC, by the server's clock. A move takes effect at the start of its day, so a leaver
  doesn't keep an exposure that's taken on the day they leave.
- The server's clock is trusted. If it steps back, a private exposure that's now dated in the future
  is closed to members too, until its day.
- Someone who moves counts only at the new institution on the day of the move. So a place can be
  handed over on one day, and two full institutions can swap members.
- A stack's depth is its total exposure time.
- A start that's refused for a bad setting, such as `REMOVE_ADMIN`, leaves the private period as it
  was. One that only fails to listen has already saved its own. If a new period can't be saved, as
  on a full disk, the server doesn't start.
- A member needs no project. Projects only matter to leavers.
- A leaver keeps exposures from before they joined too. After a return, even for one day, it's the
  latest departure that counts, for all of their projects.
- Only a departure may be backdated, so people who left before the service started can't be given
  rights. Any other backdated move gets 400, even if it's to where the person was anyway.
- Each move of a request is judged by the record as the moves before it have left it. So a move that
  the request has just made can be canceled on its day, and one that it has just dropped can't.
- A project that's declared on the day of departure doesn't count, even if it was accepted before
  the departure was entered.
- A transfer isn't a departure.
- A late departure withdraws rights from its own day on, including projects declared since.
- An administrator can't correct anyone else's project, so a leaver's typo stays until they return.
- In a correction, a null `name` or `summary` is a bad one. A path with an invalid name is just an
  undeclared project's.
- An institution has one number of places, which holds from today on. It can't be cut below the
  members that it has or is due to have, and an institution can't be removed.
- Declarations are personal: a colleague's project of the same name gives no rights. Each person
  may have 1,000, with a summary of up to 4,000 bytes.
- A question about rights is refused for its first unknown name, then for an administrator's missing
  `person`, and only then for a bad value or an unknown id. Other routes skip unknown query names.
- Asking with no project, or an undeclared one, isn't an error. A leaver then gets public data only.
- The date on which something opens counts the person's planned arrival, and assumes that plans, the
  catalog and withdrawals stay as they are.
- The better stack is the first strictly deeper one to open, and the deepest of those that open that
  day. Among equals, the id that sorts first wins.
- A tile that has no stacks or exposures gets an empty answer, and not 404.
- An exposure lasts 1 to 1,000,000 whole seconds, and can't be dated in the future. A stack lists
  each exposure once. Neither can be changed or removed once it's registered, only withdrawn.
- A withdrawn exposure still shows its `public_on`, which says when its private period ends, and not
  that it will open.
- An exposure and a stack may have the same id, and one request may withdraw both.
- In a withdrawal or a reinstatement, an id that isn't a valid name is just an unknown one.
- One withdrawal or reinstatement rereads every stack of its exposures' tiles, and gets 422, with
  nothing saved, if that takes over about a second. 100,000 small stacks take half of that.
- Notices are in the order that their requests were accepted, even if the clock has stepped back.
- Anyone may sign up, and see the ids, dates and depths of private data, and the reasons for its
  withdrawal. An account's name isn't verified, so an administrator should get a new member's id
  from that person.
- `REMOVE_ADMIN` ignores case, as a login does, and an empty one is the same as none. If it stops
  the server, an administrator that `ADMIN_NAME` had just added stays.
- `ADMIN_NAME` never promotes an account that exists. So someone who was removed needs a new account
  to be an administrator again.
- Accounts can't be deleted, and a forgotten password can't be reset.
- A new password may be the same as the old one, which just ends the account's tokens. After five
  wrong old passwords, further tries are slowed down.
- An account's 21st login ends its least recently used token. One address may sign up 600 accounts
  an hour.
- The names of institutions, projects, tiles, exposures and stacks are case-sensitive. They have 1
  to 64 ASCII letters, digits or `-_.+:`, and don't begin with a dot. In a query, send `+` as `%2B`.
