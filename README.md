# Developer Days

A request board for a charity's web team. Each department gets an allowance of developer days every quarter. Its head posts requests, the developers price them, and heads pledge days to any request that they'd benefit from. A fully backed request joins the build queue, and the web team can put it back there after starting it. If it proves impossible, a lead can abandon it, which gives its backers their days back. If two departments ask for the same thing, the web team can merge the duplicate into the other, and its backers can move their days across. Each head's first screen shows what she has left, and which nearly backed requests that could complete.

[NOTES.md](NOTES.md) has the rules, who may do what, and the questions that the brief left open.

## Starting it

    ADMIN_EMAIL=you@example.com ADMIN_PASSWORD=a-long-password stet run --watch

Open http://127.0.0.1:8081 and sign in. That account is the web team's lead, who adds the departments and invites everyone else. Each invitation is a link for choosing a password, which `stet run` prints in place of mailing it. This and the tests need Node 22.15 or later.

    stet test      # runs the tests, and with --scripts also drives the built server
    stet prove     # proves the rules
    stet accept    # records the saved types, after they change
    stet release   # writes the server, with the page in it, to out/

## Its limits

- **Leads are trusted.** They choose the heads with no second approval, so one could invite a second address of their own as a head, and then spend or withdraw that department's days.
- **People choose their own names.** One can be spelled to look like another, as with a capital I for a small l, or be one that a colleague has just given up. The history shows each author's role or department, which they can't choose, but that doesn't tell two developers apart, or two heads of one department.
- **A pledge stays charged to its own quarter,** and closing a request hands nothing back. So if that quarter has ended, the department can't use those days again, unless the request is merged and it moves them.
- **A merge can't be undone.** After a mistaken one, the department has to post its request again.
- **A request that's put back isn't always number 1.** It stays behind any that was fully backed before it and has been put back too. NOTES.md says why.
- **A late Close or Reopen is accepted,** even if it undoes a newer one. It's recorded, and can be undone in turn.
- **Each person can make 300 changes a day.** Someone who tried could still add 5 MB a day, and after about a month the board wouldn't load. So disable anyone who floods it. Their requests can be closed, but their comments stay.
- **Nearly backed means at least half,** and quarters are the calendar's, in UTC. Neither is a setting.

## What's proved, and what's only tested

**Checked on every write.** A row can't be saved if its department's total is over its allowance, if its request's total is over its price, or if it's in the queue without being fully backed, or the reverse. It's also proved that pledging, moving, withdrawing and pricing never try to save such a row. The store refuses to give two requests the same place in the queue.

No change is saved if it leaves an unaccepted invitation whose recorded sender is disabled or isn't a lead. That isn't proved, since the proofs can't see the accounts. That each invitation's sender is recorded is only tested, and those that an earlier release sent have none.

**Proved for every mutation,** and checked on every write too:
- Those totals are the sums of the pledges themselves, and a pledge is charged to the quarter in which it's made. One that's moved keeps its quarter.
- Only a head of a department makes, moves or withdraws its pledges.
- Only the web team merges a request, and only one that isn't fully backed, into another that's open and doesn't change. It then stays merged, with the same wording and price. Its kept request changes just when that one is merged in turn, and to the one that it was merged into.
- Days only move from a duplicate to its kept request, while that's open. The new pledge has just the days that the old one lost, from the same department. No merge or move changes what any department is allowed, or has pledged, in any quarter.
- Once a request is fully backed, its pledges, its price and its place in the queue are final. A new place comes after all the earlier ones.
- Only the web team prices, starts and ships, and it never starts a request while an earlier one is waiting.
- Only the web team puts a request back, and only one that's being built. That changes no price, pledge or allowance.
- Only a lead abandons a request, and only one that's waiting or being built. It then stays abandoned.
- A record of days given back is only saved as its request is abandoned, and never changes. It's for no more than the department pledged to that request, and is just what its allowance for that quarter rose by.
- Only a lead sets up departments, their heads and their allowances. A department is never deleted.
- Only its department words a request, and only until it's priced. It never loses its price. A new title has no direction marks, though finding those is only tested.
- A head can close only her own department's requests, and not one that another department is backing, or that has had another merged into it.
- History is only added to, and every change to a request or to its total adds a line to its own. Each line is saved with its real author, their role and department, and the time. Requests and pledges are saved with their real authors too.
- Nobody adds more than 300 lines to it in a day, apart from those for withdrawing, closing, joining the queue, starting, shipping and abandoning, and the kept request's copy of a merge or a move. The index that counts them is only tested.
- Only a lead can set someone else's name. No person or department takes a name that's in use, or one that isn't legible. Which spellings count as the same name, and which as legible, is only tested.

**Proved of the calls that the page makes.** Each of these is accepted exactly when it says, provided that the screen it came from was up to date. Pledging, pricing, posting, reopening, merging, moving and putting back also need the caller to be under the daily limit.
- A pledge, when a head makes it to an open request, and it fits both the price and her department's allowance. It adds just those days to that request, and takes just those from the department and quarter that her screen showed. One that's sent as completing the request also has to be all that it needs, and then always puts it in the queue. That the page sends a confirmed pledge that way is only tested.
- A withdrawal, when it's by the pledge's department and the request isn't yet fully backed. It removes just that pledge, and closes nothing.
- A price, when the web team sets it on a request that isn't closed or fully backed, and it's no less than what's pledged. That leaves it open or in the queue.
- A start, when the web team starts a waiting request that has none ahead of it. Shipping, when they ship one that's being built.
- Putting back, when the web team does it to a request that's being built. It then waits in its own place, and no other request changes. The time that it's saved with is the one at which its history says that it was fully backed. That this place is ahead of every request that has never been started is only tested, and so is that the history always has that line.
- Abandoning, when a lead does it to a request that's waiting or being built, whatever the daily limit. Each department's allowance for this quarter rises by all that it pledged to that request, stopping at 999, and each figure that the lead was shown comes true. It changes no pledge, usual allowance or other request, and nobody's days left in another quarter.
- A merge, when the web team merges a request that's unpriced, open or closed into another that's open. It takes its own duplicates along, and changes no pledge or other request. That a screen counts as out of date once a price or the backers have changed is only tested.
- A move, when it's by the pledge's department, from a duplicate whose kept request is open, whatever the quarter or her days left. What she confirmed has to be that request, its price, all of the pledge or as much as fits, and whether that completes it. Just those days go from the one total to the other, the request joins the queue just if she confirmed that it would, and the same move can't be sent again straight afterward. That the page shows her the move that it sends is only tested.
- Posting, by a head who has a department, of a title with no direction marks. Closing, by those whom NOTES.md allows, and reopening by the web team. Neither of those touches a pledge, a price or another request.

**Proved of what the page is sent:**
- The queue has every waiting request once, in the order of their places, numbered from 1. The numbering relies on the store's check that no two share a place. A request's own page has its real stage, price and total, and if it's waiting, its number is one more than the count of those ahead of it.
- A head's overview has her own department's days left for this quarter. Its suggestions are exactly the requests that are open, at least half backed and within those days, with what each needs, and the cheapest to complete first.

**Where the proofs stop:**
- They take Stet's store on trust, including that it makes one change at a time, and Stet's sign-in for who is calling and in what role.
- They're about calls that return, so they don't rule out a panic or a failed disk. Neither saves part of a change.
- The rules are about changes. Rows that an earlier release saved are only checked for their totals, their limits and their places. So two people or departments that already shared a name still do, an illegible name stays, and older lines of history have no role.

**Only tested:** that the lead is shown every backer before abandoning, and that each one's page then lists what it got back; how the page draws what it's sent; the other lists and figures, such as the board, the requests that a head follows, the ledgers, the days waiting on duplicates, the prompts to move or withdraw a pledge, the requests that sound like a new title, a request's history and the days of work ahead; that a valid rewording, comment, allowance or change of name is accepted; signing in and giving roles; that someone who is disabled heads no department; that a visitor sees nothing, and only a lead sees email addresses; and that a line of history names the right action, amount and other request, and that a merge is in the kept request's history too. The tests of visitors and addresses find the server's routes by themselves. Others cover people pledging, merging, moving and putting back at once, a flood of comments and requests, a request with 999 backers, a chain of 300 duplicates, lost replies, crashes and the end of a quarter, and compare generated steps with a plain model. Those steps pledge, with or without confirming, withdraw, price, close, reopen, start, put back, ship, abandon and merge, change allowances, and move pledges and heads.

## Finding your way

- src/ is the server. Start with records.stet and state.stet for the data, rules.stet for how it may change, and access.stet for who may do what. No table is private, since everyone who is signed in may see all of them. Email addresses are kept with the accounts.
- site/src/ is the page, which starts in app.stet, and share/ has what both sides use.
- The .tests files are the tests. src/charity.tests has their cast, src/plain_board.tests is the plain model, and src/busy_board.tests fills a board for screenshots.

The page uses Stet's look, icons, avatars, dialogs, toasts, relative times, combobox and data tables. The queue is a list and not a data table, since its order is the point and mustn't be sorted. The question before completing a request, moving a pledge or putting a request back is a dialog of the page's own, since `dialog.confirm` drops its question when someone else's change removes the button. The bars of days are drawn by hand, as Stet has no part for charts.

## Putting it online
Stet's pages are experimental. Back up before an upgrade, since a release from before requests could be put back won't open this one's data.

For a hosting service, run `stet release --verify --target x86_64-linux-gnu` and then `stet deploy docker`, which adds a Dockerfile and out/backup. Ship everything in out/, and give it these settings. `stet doc DEPLOY BACKUPS` has the rest.
- HOST=0.0.0.0 serves other machines, and PORT is 8080 by default. HOSTS lists the names that people call it by, separated by commas, such as notes.example.com or a router's nas.lan or nas.fritz.box. The server refuses any other, apart from an address or a local name such as localhost.
- STET_BEHIND_PROXY=https says that a proxy in front of it handles TLS. With no proxy, as on a local network, set it to `none`. Passwords and cookies then travel unencrypted.
- DATA is the folder that it saves in, which has to be on a disk that lasts. After the first start, set DATA_THERE=1, so that it won't start empty if that disk is missing. Back it up with `out/backup --from FOLDER --to NEW_FOLDER`, and never with cp.
- ADMIN_EMAIL and ADMIN_PASSWORD add a lead. Use an address that's yours, since its mail can reset the password. If no lead can sign in, a new address adds another. Leads can demote or disable each other.
- SMTP is the mail relay's HOST:PORT, and SMTP_LOGIN is user:password@HOST if it needs a login. MAIL_FROM is the sender's address, and SITE_URL is where a mail's links lead. Nobody can be invited without mail. To try the built server on your own machine, SMTP=log prints it.
