# Notes

## Open questions about the spec

None.

## Rules that must always hold

1. A department never pledges more than its allowance for a quarter.
2. A request is never pledged past its price, even when several heads pledge at once.
3. A request joins the build queue at the moment that it's fully backed, and not before.
4. Requests queue in the order they became fully backed, and the web team starts them in that order.
   One that's abandoned leaves the queue, and the rest keep their order. One that's put back returns
   to its own place, which is ahead of all that have never been started.
5. Only a head of a department can pledge its days, or withdraw its pledge.
6. Once a request is fully backed, its pledges, its price and its place are final.
7. Only the web team prices, starts and ships requests.
8. Only a lead sets up departments, chooses their heads and sets their allowances.
9. What a request asks for can't change once it has a price.
10. A request's history is never rewritten, and nobody writes in it under another's name. So nobody
    can take a name that someone else has.
11. Nobody sees the board without signing in, and only a lead sees email addresses.
12. Nobody posts, rewords, prices, pledges, reopens, comments, merges, moves a pledge or puts a
    request back more than 300 times in all in a day, which ends at midnight UTC. Withdrawing,
    closing, starting, shipping and abandoning have no limit.
13. Only a lead abandons a request, and only one that's waiting or being built. That's final.
14. Each backer of an abandoned request gets its days back just once, and never more than it pledged.
15. An invitation can't be accepted once the lead who last sent it has been disabled or demoted.
    That leaves out any that was last sent before senders were recorded.
16. A pledge that was confirmed as completing a request either completes it or costs nothing.
17. Only the web team merges a request: one that's unpriced, open or closed, into another that's open.
    That's final. If the kept one is merged in turn, the end of the chain is the kept one for them all.
18. Only a head of its department moves a pledge, and only from a duplicate to its kept request.
19. No merge or move changes what any department is allowed, or has pledged, in any quarter. Each
    pledged day is on just one request.
20. A move never takes a request past its price, even when heads move and pledge at once.
21. A move does just what the head confirmed, or nothing: where the days go, its price, how many move,
    and whether that completes it.
22. Only the web team puts a request back, and only one that's being built.
23. Putting a request back changes no price, pledge or allowance.
24. Every link in the menu opens its screen, for everyone who is shown it.
25. The question before completing a request with new days tells a head of any that she could move
    there.

### Who may do what

Everyone who is signed in sees every request, pledge and allowance, and may comment on a request.
There's no way to join but by a lead's invitation.

- **A department head** posts requests for her department, rewords them until they're priced, pledges
  its days, and withdraws or moves its pledges. A department may have several heads, who share all of
  that. A head who has no department can only read and comment.
- **A developer** prices, closes, reopens and merges requests, and starts and ships those in the queue.
  They can put back one that's being built, whoever started it.
- **A lead** is a developer who also abandons requests, and manages departments, allowances and
  people. Leads are trusted to choose heads, with no second approval. They can demote or disable each
  other, but not themselves. Nobody on the web team can pledge, withdraw or move a pledge.

## Other rules

- Days are whole. A price is 1 to 999 days, and an allowance 0 to 999.
- Quarters are the calendar's, and change at midnight UTC. Days that aren't pledged don't carry over.
- A request is nearly backed once at least half of its price is pledged.
- A department gets its usual allowance every quarter. A lead can change this quarter's separately,
  but not to less than the department has pledged.
- Two departments can't have the same name. A department is never deleted, since pledges refer to
  it. To retire one, set its allowance to 0.
- People choose their own names. A line of history shows its author's present name, beside the role or
  department that they had at the time.
- Two people's or departments' names count as the same if they differ only in case, spacing,
  punctuation or invisible characters. Someone who is disabled, or only invited, still holds theirs.
  Any that shared a name before this rule keep it until one of them changes it. A Turkish dotted or
  dotless i can make two names count as different.
- A new name, of a person or a department, needs a letter or a digit, and can't have the invisible
  characters that set the direction of text. Nor can a new title. One that's already saved stays, even
  if the rest of its request is reworded.
- The words, numbers and arrows around a right-to-left name or title are drawn in the same order as
  for an English one.
- A lead who is added by ADMIN_EMAIL is called "Web team lead", with a number if that's taken.
- Disabling or demoting a lead removes everyone whose unaccepted invitation they were the last to
  send. Whoever did it sees their names, addresses and positions, until they clear that list or leave
  the People screen. Enabling or promoting the lead again brings nobody back.
- Changing an invitee's position doesn't count as sending their invitation. So if a lead promotes
  someone whom another lead invited, and is then disabled, that invitation stays, with its new role.
- Disabling a head also takes her off her department, and she can't be given one until she's enabled.
  Its pledges stay.
- A pledge that's more than the request still needs is refused, and isn't trimmed to fit.
- A pledge is refused if the price, the quarter or the head's department has changed since she saw it.
- A head confirms a pledge of all that her screen says a request needs. If it no longer needs just
  that, she's refused and told what it does. Any other pledge that fits is accepted, even if it turns
  out to complete the request.
- That question tells her how many days her department has waiting on the request's duplicates, from
  any quarter and even if fewer would fit, and that moving them costs nothing more. It goes by her
  screen at the moment that she's asked. She may still go ahead, which leaves those days where they are.
- A pledge outlives its quarter, and stays charged to it. If it's withdrawn later, its days go back to
  that quarter, where they can't be used. The page warns of that.
- A request's page names the quarter of each of her department's pledges that's from an earlier one.
- A pledge is withdrawn whole. To give less, withdraw it and pledge again.
- An open request can be repriced, but not below what's pledged. Repricing it to exactly that amount
  makes it fully backed.
- Until a request is fully backed, the web team can close it, giving a reason. So can the department
  that posted it, unless another department is backing it or a request has been merged into it.
- Closing hands nothing back. The pledges stay. A head is prompted to withdraw, on her overview and
  on the request's page, only if her department has some of this quarter's days on it.
- The web team can reopen a closed request, which keeps its price and its remaining pledges.
- A late Close or Reopen is accepted even if the request has been closed and reopened in between,
  since it's recorded and can be undone.
- Several requests can be in progress at once, and they can ship in any order.
- Putting a request back is confirmed first, and needs no reason. Only its stage at that moment counts,
  so it's accepted even if someone else has put it back and started it again since the question.
- A request that's been put back waits like any other, and has to be started again before it ships.
  The queue says when it was fully backed. Its history keeps each start, and says who put it back.
- A lead gives a reason for abandoning a request. After that it can only be commented on. Its price
  and pledges stay on record, charged to the quarters that they were made in.
- Abandoning raises each backer's allowance for the current quarter by all that it pledged to the
  request, in whatever quarter, stopping at 999. Its usual allowance doesn't change.
- The lead first sees what each backer will get back, and is refused if that or the quarter has
  changed since. Each department's page then says where its extra days came from.
- A head who is writing a request isn't pointed to similar ones that are closed or abandoned.
- A merge is refused if either request's wording, price or backers have changed since they were shown.
- Merging moves no days, and doesn't change the kept request. A duplicate can only be commented on,
  and have its pledges moved or withdrawn.
- Days that wait on a duplicate reserve nothing, and don't count as the kept request's backing. They
  aren't given back if that's abandoned.
- A department that posted or backs a duplicate follows the kept request. A title that sounds like a
  duplicate's points to the kept request, once, unless that's closed or abandoned.
- A pledge can be moved while the kept request is open. All of it moves if it fits. Otherwise the rest
  stays on the duplicate. A department that made several pledges moves them one at a time.
- Moved days stay charged to their own quarter, even one that has ended. They're listed as a pledge by
  the head who moved them, on the day that she did, with their quarter if that was an earlier one.
- A head is prompted to move each pledge that she can, from any quarter. If it can't be moved, she's
  prompted to withdraw it, as for a closed request.
- A merge or a move is in both requests' histories. It counts as one change, and is listed once under
  "Lately on the board".
- A comment can't be edited or deleted.
