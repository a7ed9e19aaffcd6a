# Notes

## Open questions about the spec

None.

## Rules that must always hold

1. A department never pledges more than its allowance for a quarter.
2. No pledge or move takes a request past its price, even when several heads act at once.
3. A request joins the build queue at the moment that it's fully backed, and not before. It takes the
   next place, and from then on its pledges, its price and its place are final.
4. The web team starts requests in the order of their places. One that's abandoned leaves the queue.
   One that's put back returns to its own place, ahead of all that have never been started.
5. Only a head of a department pledges its days, or withdraws or moves its pledges. Nobody on the web
   team can. A pledge only moves from a duplicate to its kept request.
6. A head gets just what she confirmed, or nothing changes. For a pledge, that's completing the
   request. For a move, it's where the days go, that request's price, how many move, and whether that
   completes it.
7. The question before completing a request with new days tells a head of any that she could move
   there.
8. Only the web team prices, starts, ships and puts back requests, and it only puts back one that's
   being built.
9. Only the web team merges a request: one that's unpriced, open or closed, into another that's open.
   That's final. If the kept one is merged in turn, the end of the chain is the kept one for them all.
10. No merge, move or putting back changes what any department is allowed, or has pledged, in any
    quarter. Each pledged day is on just one request, and putting back changes no pledge or price.
11. Only a lead abandons a request, and only one that's waiting or being built. That's final. Each
    backer gets its days back just once, and never more than it pledged.
12. Only a lead sets up departments, chooses their heads and sets their allowances.
13. What a request asks for can't change once it has a price.
14. A request's history is never rewritten, and nobody writes in it under another's name. So no comment
    is edited or deleted, and nobody can take a name that someone else has.
15. Nobody posts, rewords, prices, pledges, reopens, comments, merges, moves a pledge or puts a
    request back more than 300 times in all in a day, which ends at midnight UTC. Withdrawing,
    closing, starting, shipping and abandoning have no limit.
16. Nobody sees the board without signing in, and only a lead sees email addresses.
17. Nobody joins but by a lead's invitation, which can't be accepted once the lead who last sent it has
    been disabled or demoted. That leaves out any that was last sent before senders were recorded.
18. Every link in the menu opens its screen, for everyone who is shown it.

## Other rules

### People

- Everyone who is signed in sees every request, pledge and allowance, and may comment on any request.
  A head who has no department can do no more than that.
- A department may have several heads, who share its requests and its pledges.
- Leads can't demote or disable themselves.
- Disabling a head takes her off her department, and she can't be given one until she's enabled.
- Disabling or demoting a lead removes everyone whose unaccepted invitation they were the last to
  send. Whoever did it sees their names, addresses and positions, until they clear that list or leave
  the People screen. Enabling or promoting the lead again brings nobody back.
- Changing an invitee's position doesn't count as sending their invitation. So if a lead promotes
  someone whom another lead invited, and is then disabled, that invitation stays, with its new role.

### Names and titles

- Two people's or departments' names count as the same if they differ only in case, spacing,
  punctuation or invisible characters. Someone who is disabled, or only invited, still holds theirs.
- A new name needs a letter or a digit. No new name or title can have the invisible characters that
  set the direction of text. A saved title that has them stays, even if the rest is reworded.
- A lead who is added by ADMIN_EMAIL is called "Web team lead", with a number if that's taken.
- A line of history shows its author's present name, beside the role or department that they had then.

### Allowances and pledges

- Days are whole. A price is 1 to 999 days, and an allowance 0 to 999.
- A department gets its usual allowance every quarter, and days that aren't pledged don't carry over.
  A lead can change this quarter's separately, but not to less than the department has pledged. To
  retire a department, set its allowance to 0.
- A pledge that's more than the request still needs is refused, and isn't trimmed to fit.
- A pledge is refused if the price, the quarter or the head's department has changed since she saw it.
- A head confirms a pledge of all that her screen says a request needs. If it no longer needs just
  that, she's told what it does. A smaller one isn't confirmed, even if it turns out to complete it.
- That question counts all of her department's days on the request's duplicates, from any quarter and
  even if fewer would fit, and says that moving them costs nothing more. It goes by her screen at the
  moment that she's asked, and she may still go ahead.
- A pledge still counts toward its request after its quarter has ended.
- A pledge is withdrawn whole. A head is warned first if its quarter has ended.
- A head is prompted to move each pledge that she can, from any quarter. She's prompted to withdraw one
  that's on a closed request, or on a duplicate and can't be moved, but only if it's this quarter's.
  Her overview and the request's page agree on that.

### Closing, building and abandoning

- Closing or abandoning a request needs a reason.
- Several requests can be in progress at once, and they can ship in any order.
- Any developer can put a request back, which is confirmed first, and needs no reason. It's accepted
  even if someone else has put it back and started it again since the question.
- An abandoned request can only be commented on.
- The lead first sees what each backer will get back, and is refused if that or the quarter has
  changed since. Each department's page then says where its extra days came from.

### Duplicates

- A head who is writing a request isn't pointed to similar ones that are closed or abandoned. A title
  that sounds like a duplicate's points to the kept request instead, once.
- A merge is refused if either request's wording, price or backers have changed since they were shown.
- A duplicate can only be commented on, and have its pledges moved or withdrawn.
- Days that wait on a duplicate reserve nothing, and don't count as the kept request's backing. They
  aren't given back if that's abandoned.
- A department that posted or backs a duplicate follows the kept request.
- A head moves one pledge at a time, and any part that doesn't fit stays on the duplicate. Moved days
  are listed as a pledge by her, on the day that she moved them, with their quarter if it's earlier.
- A merge or a move is in both requests' histories. It counts as one change, and is listed once under
  "Lately on the board".
