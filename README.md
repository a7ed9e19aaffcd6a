# Developer Days

A request board for a charity's web team. Each department gets an allowance of developer days every quarter. Its head posts requests, the developers price them, and heads pledge days to any request that they'd benefit from. A fully backed request joins the build queue, and the web team can put it back there after starting it. If it proves impossible, a lead can abandon it, which gives its backers their days back. If two departments ask for the same thing, the web team can merge the duplicate into the other, and its backers can move their days across. Each head's first screen shows what she has left, and which nearly backed requests that could complete.

[NOTES.md](NOTES.md) has the rules that must always hold, and the finer points.

## Starting it

    ADMIN_EMAIL=you@example.com ADMIN_PASSWORD=a-long-password stet run --watch

Open http://127.0.0.1:8081 and sign in. That account is the web team's lead, who adds the departments and invites everyone else. Each invitation is a link for choosing a password, which `stet run` prints in place of mailing it. This and the tests need Node 22.15 or later.

    stet test      # runs the tests, and with --scripts also drives the built server and tries a release
    stet prove     # proves the rules
    stet accept    # records the saved types, after they change
    stet release   # writes the server, with the page in it, to out/

## Its limits

- **Leads are trusted.** They choose the heads with no second approval, so one could invite a second address of their own as a head, and then spend or withdraw that department's days.
- **People choose their own names.** One can be spelled to look like another, as with a capital I for a small l, or be one that a colleague has just given up. The history shows each author's role or department, which they can't choose, but that doesn't tell two developers apart, or two heads of one department.
- **Names that differ in a Turkish dotted or dotless i can count as different,** so “IŞIK” is accepted beside “Işık”.
- **A lead isn't told when an invitation's mail is refused, or when it expires.** It stays listed as “Invited”.
- **Similar titles ignore short and common words,** and so can miss an exact copy, such as “New website”.
- **A pledge stays charged to its own quarter,** and closing a request hands nothing back. So if that quarter has ended, the department can't use those days again, unless the request is merged and it moves them.
- **A merge can't be undone.** After a mistaken one, the department has to post its request again.
- **A request that's put back isn't always number 1.** Requests wait in the order they were fully backed, so it stays behind any earlier one that has been put back too.
- **A price of exactly what's pledged queues the request,** with no question. That price is then final.
- **A late Close or Reopen is accepted,** even if it undoes a newer one. It's recorded, and can be undone in turn.
- **Each person can make 300 changes a day.** Someone who tried could still add 5 MB a day, and after about a month the board wouldn't load. So disable anyone who floods it. Their requests can be closed, but their comments stay.
- **Days lapse at midnight UTC,** which further west is before the date shown has ended.
- **Nearly backed means at least half,** and quarters are the calendar's, in UTC. Neither is a setting.

## What's proved, and what's only tested

The proofs are about the server. The page is only tested: that it draws what it's sent, and that it sends what someone was shown and confirmed.

### Rules that every change keeps

These are proved, and the server also checks them before it saves anything.

**Pledges**
- A department never pledges more than its allowance for a quarter, and a request is never pledged past its price. Each of those totals is the sum of the pledges themselves.
- Only a head of a department makes, moves or withdraws its pledges.
- A pledge is charged to the quarter in which it's made, and keeps that quarter if it's moved.

**The queue**
- A request joins the queue just when it's fully backed, behind all that were fully backed before it.
- From then on its pledges, its price and its place are final. Its number can still change, as those ahead of it leave or are put back.
- Only the web team prices, starts and ships. It never starts a request while an earlier one is waiting.
- Only the web team puts a request back, and only one that's being built. That changes no price, pledge or allowance.
- Only a lead abandons a request, and only one that's waiting or being built. That's final.
- Days are recorded as given back just once, as their request is abandoned. They're no more than the department pledged to it, and are just what its allowance rose by.

**Requests**
- Only its department words a request, and only until it's priced. It never loses its price.
- A head can close only her own department's requests, and not one that another department is backing, or that has had another merged into it.
- Only the web team merges a request, and only one that isn't fully backed, into another that's open. That doesn't change the kept request. The duplicate then stays merged, with the same wording and price. If the kept request is merged in turn, its duplicates go with it, and nothing else gives them another.
- Days only move from a duplicate to its kept request, while that's open. The new pledge has just the days that the old one lost, and is from the same department.
- No merge or move changes what any department is allowed, or has pledged, in any quarter.

**People and history**
- Only a lead sets up departments, their heads and their allowances. A department is never deleted.
- Only a lead can set someone else's name. No person or department takes a name that's in use or illegible, and no new title has hidden direction marks. Spotting such names and marks is only tested.
- History is only added to, and every change to a request or to its total adds a line. Each line has its real author, their role and department, and the time. Requests and pledges have their real authors too. That a line names the right action, amount and other request is only tested.
- Nobody makes more than 300 changes in a day, of the kinds that NOTES.md lists. Counting them is only tested, and so is which kinds count.

Two more rules are checked on every change, but aren't proved. No two requests share a place in the queue. And no invitation is left open once its recorded sender has been disabled or demoted. Recording the sender is only tested, and invitations from earlier releases have none.

### When each action is accepted, and what it does

It's proved that each of these is accepted just when it says, from a screen that's up to date. Pledging, pricing, posting, reopening, merging, moving and putting back also need the person to be under the daily limit.

- **Pledging,** by a head, to an open request, of days that fit both its price and her allowance. Just those days are added to the request, and taken from the department and quarter that her screen showed. If she confirmed that it would complete the request, it does so or is refused.
- **Withdrawing,** by the pledge's department, until the request is fully backed. It removes just that pledge, and closes nothing.
- **Pricing,** by the web team, of a request that's unpriced or open, at no less than what's pledged. That leaves it open or in the queue.
- **Starting,** by the web team, of a waiting request that has none ahead of it. **Shipping,** by the web team, of one that's being built.
- **Putting back,** by the web team, of a request that's being built. It waits again with its old place, and no other request is changed. It gets back the time at which its history says that it was fully backed. That its history always has that line is only tested, and so is that it's ahead of every request that has never been started.
- **Abandoning,** by a lead, of a request that's waiting or being built. Each backer's allowance for this quarter rises by all that it pledged, stopping at 999, and each figure that the lead confirmed comes true. It changes no pledge, usual allowance or other request, and nobody's days in another quarter. That the lead is shown every backer is only tested.
- **Merging,** by the web team, of a request that's unpriced, open or closed, into another that's open. It changes no pledge or other request. That it's refused if a price or the backers have changed since they were shown is only tested.
- **Moving a pledge,** by its department, from a duplicate whose kept request is open, whatever the quarter or her days left. All of it moves, or as much as fits. It does just what she confirmed: where the days go, that request's price, how many move, and whether that completes it. Sending it again straight afterward moves nothing more.
- **Posting,** by a head who has a department, of a title with no direction marks.
- **Closing** a request that's unpriced or open, by the web team or by the department that posted it, within the rule above, and **reopening** a closed request, by the web team. Neither touches a pledge, a price or another request.

### What the screens are sent

These are proved too.

- The queue has every waiting request once, in the order of their places, numbered from 1. The numbering relies on the check that no two share a place. The titles, prices, times and days of work ahead in it are only tested.
- A request's page has its real stage, price and total, and its number if it's waiting. That the page loads at all is only tested.
- A head's overview has her own department's days left for this quarter. It suggests exactly the requests that are open, at least half backed and within those days, with what each needs, and the cheapest to complete first.

### Where the proofs stop

- They trust Stet's store, including that it makes one change at a time, and Stet's sign-in for who is calling and in what role.
- They don't rule out a panic or a failed disk. Neither saves part of a change.
- The rules are about changes. What an earlier release saved is only checked for its totals, its limits and its places in the queue. So two people or departments that already shared a name still do, an illegible name stays, and older lines of history have no role.

### Also only tested

- Every other list and figure: the board, what's being built, the requests that a head follows, departments' pages, days waiting on duplicates, prompts to move or withdraw, similar titles and histories.
- That every link in the menu opens its screen, from every screen and for every role.
- That the question before completing a request tells a head of the days that she could move there, and that a request's page names her pledges' earlier quarters.
- That Arabic and Hebrew names and titles leave the line around them in order, which is measured in Chromium.
- That a release can be made, and that its server opens saved data.
- That a valid rewording, comment, allowance or change of name is accepted, and that a merge is in the kept request's history too.
- Signing in and giving roles, and that someone who is disabled heads no department.
- That a visitor sees nothing, and only a lead sees email addresses. These tests find the server's routes by themselves.

The tests also cover people pledging, merging, moving and putting back at once, a flood of comments and requests, a request with 999 backers, a chain of 300 duplicates, lost replies, crashes and the end of a quarter. Others compare the server with a plain model, over generated steps that pledge, withdraw, price, close, reopen, start, put back, ship, abandon, merge, change allowances, and move pledges and heads.

## Finding your way

- src/ is the server. Start with records.stet and state.stet for the data, rules.stet for how it may change, and access.stet for who may do what. No table is private, since everyone who is signed in may see all of them. Email addresses are kept with the accounts.
- site/src/ is the page, which starts in app.stet, and share/ has what both sides use.
- The .tests files are the tests. src/charity.tests has their cast, src/plain_board.tests is the plain model, and src/busy_board.tests fills a board for screenshots.

The page uses Stet's look, icons, avatars, dialogs, toasts, relative times, combobox and data tables. The queue is a list and not a data table, since its order is the point and mustn't be sorted. The question before completing a request, moving a pledge or putting a request back is a dialog of the page's own, since `dialog.confirm` drops its question when someone else's change removes the button. The bars of days are drawn by hand, as Stet has no part for charts.

## Putting it online
Stet's pages are experimental. Back up before an upgrade, since a release from before requests could be put back won't open this one's data.

For a hosting service, run `stet release --verify --target x86_64-linux-gnu` and then `stet deploy docker`, which adds a Dockerfile and out/backup. Ship everything in out/, and give it these settings. `stet doc DEPLOY BACKUPS` has the rest.
- HOST=0.0.0.0 serves other machines, and PORT is 8080 by default. HOSTS lists the names that people call it by, separated by commas, such as notes.example.com or a router's nas.lan or nas.fritz.box. The server refuses any other, apart from an address or a local name such as localhost.
- STET_BEHIND_PROXY=https says that a proxy in front of it handles TLS. With no proxy, as on a local network, set it to `none`. Passwords and cookies then travel unencrypted.
- DATA is the folder that it saves in, which has to be on a disk that lasts. After the first start, set DATA_THERE=1, so that it won't start empty if that disk is missing. Back it up with `out/backup --from FOLDER --to NEW_FOLDER`, and never with cp.
- ADMIN_EMAIL and ADMIN_PASSWORD add a lead. Use an address that's yours, since its mail can reset the password. If no lead can sign in, a new address adds another. Leads can demote or disable each other.
- SMTP is the mail relay's HOST:PORT, and SMTP_LOGIN is user:password@HOST if it needs a login. MAIL_FROM is the sender's address, and SITE_URL is where a mail's links lead. Nobody can be invited without mail. To try the built server on your own machine, SMTP=log prints it.
