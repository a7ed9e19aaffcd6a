# Notes

## Open questions about the spec

- **May a lead act for a department?** Only its department may withdraw a pledge, but a lead chooses
  the heads. So a lead can invite a second address of their own as one, and then spend or withdraw
  that department's days. The history shows those lines, but not who invited their author. To stop
  it, a department's head or a second lead would have to approve each new head.
- **Should a lead's invitations end when that lead is disabled?** They don't, even one to become a
  lead. So after disabling a lead, look on the People screen for anyone whom they invited.
- **What happens to a pledge when its quarter ends?** Only its department may withdraw it, so it
  stays on the request, and stays charged to the quarter in which it was made. If it's withdrawn
  later, its days go back to that past quarter, where they can't be used. The page warns of that.
  Days that were never pledged don't carry over.
- **What happens to the pledges on a request that's closed?** Handing them back would be a
  withdrawal by someone other than their department. So they stay, and each head is prompted to take
  hers back. If its quarter has ended by then, her department loses those days for nothing.
- **What if a queued request turns out to be impossible, or dearer than its price?** Its pledges and
  its price are final, and it can't be closed. Nothing behind it can be started until it has been, and
  it then shows as being built until it's marked as shipped. The lead can make it up to the backers
  by raising their allowances. The alternative is to let a lead abandon it.
- **Should a decision be stopped by more of what has changed since it was made?** A pledge isn't
  stopped by other pledges or withdrawals, so that two which both fit are both accepted. So one can
  complete a request, and be final, without her being asked, and "Complete it" can fall short. Nor is
  a late Close or Reopen stopped if the request has been closed and reopened in between.
- **Whose name is on a line of history?** Its author's present name, beside the role or department
  that they had at the time. So a change of name shows on their old lines too, and every line can be
  traced to someone on the People screen. People still choose their own names, so one could be
  spelled to look like a colleague's, or be one that a colleague has just given up. If that matters,
  only a lead should set names.
- **Is 300 changes a day enough for one person?** The spec has no limit, but nothing on the board can
  be deleted, so without one a single account could make it unusable. At this limit, someone who
  tried could still add 5 MB a day, and after about a month the board wouldn't load. So a lead should
  disable anyone who floods it. Their requests can be closed, but their comments stay.
- **How near is "nearly backed"?** At least half of the price is pledged.
- **Which quarters?** The calendar's, changing at midnight UTC.

## Rules that must always hold

1. A department never pledges more than its allowance for a quarter.
2. A request is never pledged past its price, even when several heads pledge at once.
3. A request joins the build queue at the moment that it's fully backed, and not before.
4. Requests queue in the order they became fully backed, and the web team starts them in that order.
5. Only a head of a department can pledge its days, or withdraw its pledge.
6. Once a request is fully backed, its pledges, its price and its place are final.
7. Only the web team prices, starts and ships requests.
8. Only a lead sets up departments, chooses their heads and sets their allowances.
9. What a request asks for can't change once it has a price.
10. A request's history is never rewritten, and nobody writes in it under another's name. So nobody
    can take a name that someone else has.
11. Nobody sees the board without signing in, and only a lead sees email addresses.
12. Nobody posts, rewords, prices, pledges, reopens or comments more than 300 times in all in a day,
    which ends at midnight UTC. Withdrawing, closing, starting and shipping have no limit.

### Who may do what

Everyone who is signed in sees every request, pledge and allowance, and may comment on a request.
There's no way to join but by a lead's invitation.

- **A department head** posts requests for her department, rewords them until they're priced, pledges
  its days and withdraws its pledges. A department may have several heads, who share all of that. A
  head who has no department can only read and comment.
- **A developer** prices requests, closes and reopens them, and starts and ships those in the queue.
- **A lead** is a developer who also manages departments, allowances and people. Leads can demote or
  disable each other, but not themselves. Nobody on the web team can pledge or withdraw.

## Other rules

- Days are whole. A price is 1 to 999 days, and an allowance 0 to 999.
- A department gets its usual allowance every quarter. A lead can change this quarter's separately,
  but not to less than the department has pledged.
- Two departments can't have the same name. A department is never deleted, since pledges refer to
  it. To retire one, set its allowance to 0.
- Two people's or departments' names count as the same if they differ only in case, spacing,
  punctuation or invisible characters. Someone who is disabled, or only invited, still holds theirs.
  Any that shared a name before this rule keep it until one of them changes it.
- A new name, of a person or a department, needs a letter or a digit, and can't have the invisible
  characters that set the direction of text. A request's title can, and may then garble a sentence
  that quotes it.
- A lead who is added by ADMIN_EMAIL is called "Web team lead", with a number if that's taken.
- Disabling a head also takes her off her department, and she can't be given one until she's enabled.
  Its pledges stay.
- A pledge that's more than the request still needs is refused, and isn't trimmed to fit.
- A pledge is refused if the price, the quarter or the head's department has changed since she saw it.
- A pledge is withdrawn whole. To give less, withdraw it and pledge again.
- An open request can be repriced, but not below what's pledged. Repricing it to exactly that amount
  makes it fully backed.
- Until a request is fully backed, the web team can close it, giving a reason. So can the department
  that posted it, unless another department is backing it.
- The web team can reopen a closed request, which keeps its price and its remaining pledges.
- Several requests can be in progress at once, and they can ship in any order.
- A comment can't be edited or deleted.
