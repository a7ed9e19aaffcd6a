# Developer Days

Developer Days is a request board on which a charity's departments share out its web team's time. Each department gets an allowance of developer days every quarter. By pledging those days to the same request, several departments can pay for a tool that none of them could afford alone.

- **A department's head** posts requests, and pledges its days to any that it would benefit from. Her overview shows what she has left, and which nearly backed requests that could complete.
- **A developer** prices requests in days, and builds them. A request joins the build queue once it's fully backed, and its order of backing is called its *place*. A developer can also put a started request back in the queue, close one that won't be built, or merge a duplicate into the request that's kept. The duplicate's backers can then move their days across.
- **A lead** is a developer who also sets up the departments and invites everyone else. If a fully backed request proves impossible, a lead can abandon it, which gives its backers their days back.

[NOTES.md](NOTES.md) has the rules that must always hold, and the finer points.

## Trying it

In this example, two departments pool their days on one request. You need Stet, and Node 22.15 or later. Start the server from this folder, where it saves everything in data/.

    ADMIN_EMAIL=you@example.com ADMIN_PASSWORD=a-long-password stet run

You'll play three people. To change from one to another, press **Sign out**, which is the icon beside your name.

1. Open http://127.0.0.1:8080, and sign in as `you@example.com` with `a-long-password`. You're the web team's lead.
2. Open **Departments**, press **Add a department**, and add `Fundraising` with `20` days each quarter. Add `Events` in the same way.
3. Open **People**, press **Invite someone**, and invite `Fay`, at `fay@example.com`, to head Fundraising. Invite `Eve`, at `eve@example.com`, to head Events.
4. The server prints each invitation in place of mailing it, on lines that have `mail:` in them. Open each one's link, and set the password to `a-long-password`. After the second, press **Sign in with it**.
5. Sign in as Fay, and press **Post a request**. Call it `Supporter map`, say why you need it, and press **Post request**.
6. Sign in as the lead, open **Supporter map**, enter a price of `10` days, and press **Set price**.
7. Sign in as Fay, open **Supporter map**, enter `6` days, and press **Pledge**. Fundraising has 14 days left.
8. Sign in as Eve. Her overview says "You could put this in the queue for 4 days." Press **Complete it with 4 days**, and then **Pledge 4 days**.
9. Open **Queue**. Supporter map is number 1, with 6 days from Fundraising and 4 from Events.

## Its limits

- **Leads are trusted.** They choose the heads with no second approval, so one could invite a second address of their own as a head, and then spend or withdraw that department's days.
- **People choose their own names.** One can be spelled to look like another, as with a capital I for a small l, or be one that a colleague has just given up. The history shows each author's role or department, which they can't choose, but that doesn't tell two developers apart, or two heads of one department.
- **Names that differ in a Turkish dotted or dotless i can count as different,** so “IŞIK” is accepted beside “Işık”.
- **A lead isn't told when an invitation's mail is refused, or when it expires.** It stays listed as “Invited”.
- **Similar titles ignore short and common words,** and so can miss an exact copy, such as “New website”.
- **A pledge stays charged to its own quarter,** and closing a request hands nothing back. So if that quarter has ended, the department can't use those days again, unless the request is merged and it moves them.
- **A merge can't be undone.** After a mistaken one, the department has to post its request again.
- **A request that's put back isn't always number 1.** Requests wait in the order they were fully backed, so it stays behind any earlier one that has been put back too.
- **A price of exactly what's pledged queues the request,** with no question. That price is then final.
- **A late Close or Reopen is accepted,** even if it undoes a newer one. It's recorded, and can be undone in turn.
- **Each person can make 300 changes a day.** Someone who tried could still add 5 MB a day, and after about a month the board wouldn't load. So disable anyone who floods it. Their requests can be closed, but their comments stay.
- **Days lapse at midnight UTC,** which further west is before the date shown has ended.
- **Nearly backed means at least half,** and quarters are the calendar's, in UTC. Neither is a setting.

## What's proved

`stet prove` shows that everything in this section is true of the server, for every input. Nothing about the page is proved.

**Every change keeps these rules,** which the server also checks before it saves anything.

- A department never pledges more than its allowance for a quarter, and a request is never pledged past its price. Each of those totals is the sum of the pledges themselves.
- Only a head of a department makes, moves or withdraws its pledges. A pledge is charged to the quarter in which it's made, even if it's moved.
- A request joins the queue just when it's fully backed, behind all that were fully backed before it. From then on its pledges, its price and its place are final.
- Only the web team prices, starts, ships, puts back and merges. It never starts a request while an earlier one is waiting.
- Only a lead abandons a request, and that's final. Days are recorded as given back just once, and are no more than the department pledged.
- A merge is final, and days only move from a duplicate to its kept request. No merge, move or putting back changes what any department is allowed, or has pledged.
- Only its department words a request, and only until it's priced.
- Only a lead sets up departments, heads and allowances, or sets someone else's name. A department is never deleted.
- Every change to a request adds a line to its history, and no line is ever changed. Lines, requests and pledges all have their real authors.
- Nobody takes a name that the server finds to be illegible or in use, or makes a change that it counts as over their daily limit.

**Each action is accepted just when this says,** if it's sent from an up-to-date screen and isn't over the daily limit.

- A head can **post** a request for her department, if the server finds no hidden direction marks in its title.
- The web team can **price** a request that's unpriced or open, at no less than what's pledged.
- A head can **pledge** days that fit both an open request's price and her allowance. It costs just those days. If she confirmed that it would complete the request, it does so or is refused.
- She can **withdraw** her department's pledge until the request is fully backed, which removes just that pledge.
- The web team can **start** the request at the front of the queue, and **ship** or **put back** one that's being built. One that's put back keeps its place, and the time at which its history says that it was fully backed.
- A lead can **abandon** a request that's waiting or being built. Each backer's allowance for this quarter rises by all that it pledged, stopping at 999, and each figure that the lead confirmed comes true. That changes no pledge or usual allowance, and nobody's days in another quarter.
- The web team can **merge** a request that's unpriced, open or closed into another that's open. That changes no pledge and no other request, and the duplicate's own duplicates go with it.
- A head can **move** her department's pledge from a duplicate while its kept request is open, whatever the quarter or her days left. As much moves as fits, just as she confirmed, and sending it again straight afterward moves nothing more.
- The web team can **close** a request that's unpriced or open, and **reopen** it. Its own department can close it too, unless another is backing it or a request has been merged into it. Neither action touches a pledge or a price.

**These screens are sent the truth.**

- The queue has every waiting request once, in the order of their places. They're numbered from 1, provided that no two share a place.
- If a request's page loads, it has that request's real stage, price and total, and its number if it's waiting.
- A head's overview has her own department's days left for this quarter. It suggests exactly the requests that are open, at least half backed and within those days, with what each needs, and the cheapest to complete first.

The proofs trust Stet's store to make one change at a time, and Stet's sign-in to say who is calling and in what role. They don't rule out a panic or a failed disk, though neither saves part of a change. They're about changes, so what an earlier release saved is only checked for its totals, its limits and its places. Two people or departments that already shared a name still do, an illegible name stays, and older lines of history have no role.

## What's only tested

Nothing in this section is proved.

- **Two rules are checked on every change.** No two requests share a place, and no invitation stays open once its recorded sender has been disabled or demoted. Recording the sender is tested.
- **The page** draws what it's sent, and sends what someone confirmed. Every link in the menu opens its screen. The question before completing a request tells of days that could move there, and a request's page names her pledges' earlier quarters. Arabic and Hebrew names and titles leave the line around them in order, as measured in Chromium.
- **Every other list and figure** is tested. That includes the board, the rest of the queue, the requests that a head follows, departments' pages, days waiting on duplicates, prompts to move or withdraw, and similar titles. So is that a request's page loads at all.
- **A line of history** names the right action, amount and other request. A merge is in both histories, and a fully backed request's history says when that happened.
- **The server spots** names that are illegible or in use, and hidden direction marks. It counts the right changes toward the daily limit.
- **Some details of the actions** are left to tests. A request that's put back is ahead of all that have never been started. A lead is shown every backer before abandoning. A merge is refused if a price or the backers have changed. A valid rewording, comment, allowance or change of name is accepted.
- **People** can sign in and be given roles, and someone who is disabled heads no department. A visitor sees nothing, and only a lead sees email addresses.
- **A release** can be made, and its server opens saved data.

The tests also cover people acting at the same moment, lost replies, crashes, the end of a quarter, a flood of comments and requests, a request with 999 backers and a chain of 300 duplicates. Others compare the server with a plain model, over generated steps.

## Working on it

    stet run --watch   # serves the page at http://127.0.0.1:8081, and follows your edits
    stet test          # runs the tests, and with --scripts also drives the built server and tries a release
    stet prove         # proves the rules
    stet accept        # records the saved types, after they change
    stet release       # writes the server, with the page in it, to out/

With `--watch`, a printed invitation still links to port 8080, where the page is blank. Change that to 8081.

- src/ is the server. Start with records.stet and state.stet for the data, rules.stet for how it may change, and access.stet for who may do what. No table is private, since everyone who is signed in may see all of them. Email addresses are kept with the accounts.
- site/src/ is the page, which starts in app.stet, and share/ has what both sides use.
- The .tests files are the tests. Their helpers are in src/logins.tests and src/charity.tests. src/plain_board.tests is the plain model, src/busy_board.tests fills a board for screenshots, and src/walkthrough.tests follows the example above.
- The scripts in test/ drive the built server, by way of test/built_server.py.

The page uses Stet's look, icons, avatars, dialogs, toasts, relative times, combobox and data tables. The queue is a list and not a data table, since its order is the point and mustn't be sorted. The question before completing a request, moving a pledge or putting a request back is a dialog of the page's own, since `dialog.confirm` drops its question when someone else's change removes the button. The bars of days are drawn by hand, as Stet has no part for charts.

## Putting it online

Stet's pages are experimental. Back up before an upgrade, since a release from before requests could be put back won't open this one's data.

For a hosting service, run `stet release --verify --target x86_64-linux-gnu` and then `stet deploy docker`, which adds a Dockerfile and out/backup. Ship everything in out/, and give it these settings. `stet doc DEPLOY BACKUPS` has the rest.
- HOST=0.0.0.0 serves other machines, and PORT is 8080 by default. HOSTS lists the names that people call it by, separated by commas, such as notes.example.com or a router's nas.lan or nas.fritz.box. The server refuses any other, apart from an address or a local name such as localhost.
- STET_BEHIND_PROXY=https says that a proxy in front of it handles TLS. With no proxy, as on a local network, set it to `none`. Passwords and cookies then travel unencrypted.
- DATA is the folder that it saves in, which has to be on a disk that lasts. After the first start, set DATA_THERE=1, so that it won't start empty if that disk is missing. Back it up with `out/backup --from FOLDER --to NEW_FOLDER`, and never with cp.
- ADMIN_EMAIL and ADMIN_PASSWORD add a lead. Use an address that's yours, since its mail can reset the password. If no lead can sign in, a new address adds another. Leads can demote or disable each other.
- SMTP is the mail relay's HOST:PORT, and SMTP_LOGIN is user:password@HOST if it needs a login. MAIL_FROM is the sender's address, and SITE_URL is where a mail's links lead. Nobody can be invited without mail. To try the built server on your own machine, SMTP=log prints it.
