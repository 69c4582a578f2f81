# Notes

## Open questions about the spec
- **What does "counting moves on the same day" mean?** Taken as: someone who moves on a day counts
  at the new institution that day, and not at the old one. So a place can be handed over on one day,
  and two full institutions can swap members. The other reading would count the mover at both.
- **How long is the private period?** The spec doesn't say. It's a setting, and 365 days by default.
- **What makes a stack deeper?** Taken as: a greater total exposure time.
- **Does a member need a declared project?** Taken as no. Projects only matter to leavers.
- **Does a leaver keep exposures from before they joined?** Taken as yes, since those are "older
  exposures" too, and they could use them as a member.
- **May history be entered late?** Only a departure may be backdated, since that only takes rights
  away. So people who left before the service started can't be given rights.

## Rules that must always hold
1. I'm offered a stack only if I may use every exposure in it, for the project that I named.
2. Once I've left, I get no private exposure that was taken after I left.
3. Once I've left, I keep older private exposures for the projects that I had already declared, and
   for no others.
4. My institution never has more members than places, today or on any day that's planned, counting
   all of that day's moves.
5. I'm told the deepest stack that I may use, and the first day on which a deeper one opens to me.
6. Nobody gains rights by rewriting the past: a day of membership, a declaration's date, an
   exposure's dates or a stack's ingredients.
7. Only an administrator changes places, members or the catalog, and no other astronomer sees my
   record.
