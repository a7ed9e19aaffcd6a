# Reviews

## 2027-01-09, at 9cefbdb

I found two small bugs, both in what the page shows. I found nothing that loses data, miscounts days
or lets someone do what they shouldn't.

### Bugs, worst first

**1. The prompt to move a pledge points the wrong way if both titles are in Arabic.**
- Input: Fundraising posts “خريطة الداعمين”, priced at 10. Events posts “جدول المتطوعين”, priced at 8,
  and pledges 5 to it. A developer merges Events' request into Fundraising's. The head of Events opens
  her overview in Chromium.
- Right answer: under "Pledges that you could move", the arrow points from the duplicate to the kept
  request, as it does for English titles. That's the only way that days can move (rule 18), and Arabic
  titles are allowed.
- What it did: it drew the kept request on the left, then "→", and then the duplicate. So it told her
  that her days would go from the kept request to the duplicate. The move itself isn't affected.

**2. A request's page doesn't say that a moved pledge is from an earlier quarter.**
- Input: on 31 March, Events pledges 4 days to a request. On 1 April that's merged into one which
  costs 10. Its head moves the 4 days across, and then pledges 4 new ones to the kept request.
- Right answer: the moved pledge is listed with "Jan–Mar 2027". NOTES.md says that moved days are
  listed "with their quarter if that was an earlier one". It matters here, since withdrawing the new
  pledge gives her 4 days to use again, and withdrawing the moved one gives her none.
- What it did: "Your department's pledges" had two identical rows, "4 days, Eve, Apr 1, 2027", each
  with a Withdraw button. She finds out which is which only from the warning after she presses one.
  The department's own page does give the quarter.

### For the owner to decide

I saw each of these, and each may be what you want.

- **A request that's put back can be number 2.** Start A and then B, and put back A and then B. The
  ticket says that B goes to number 1, but it stays behind A. This is the open question in NOTES.md.
- **A slip in a price can be final, with no question asked.** A request costs 40 and has 3 days
  pledged. A developer who means 30 types 3, and it joins the queue at once. The form has a hint, but
  it can be out of date: one who saw 3 days pledged set a price of 6 just as 3 more arrived, and that
  queued it too. The only way out is for a lead to abandon it.
- **A closed request's page suggests withdrawing last quarter's days.** It says "you may want to
  withdraw your days", though that gains her nothing, and loses days that would count again if it
  were reopened or merged. She's warned once she presses Withdraw. Her overview doesn't suggest it.
- **Flooding can still stop the board loading,** as README.md says. With 300 of the largest requests
  for each day, the server sent 124 MB for the board after 25 days' worth, and refused it after 28.
  The overview needs the same list, and each request has to be closed separately. I posted them from
  28 accounts in one day, and measured the server, not a browser.
- **A late Close undoes a newer Reopen, and a name can look like another's** ("Head 1ʼ" beside
  "Head 1"). You've already accepted both.

Two smaller things: someone who ships a request just after it's put back is told "It hasn't been
started yet.", and on a phone the "Put back" question cuts off a title that's one long word.

### What I tried

- On the built server: 18 callers posting, pricing, pledging, withdrawing, merging, moving, closing,
  starting, putting back, shipping and abandoning at random, while I killed it three times. Afterward
  every total matched its pledges and was within its limit, and the queue was in order of backing.
- Opening data from the first release (4bd71e8), and putting back two requests that were being built
  in it. Both got their turns and their fully-backed times back.
- Two leads demoting each other at once, 60 times; odd names, titles, addresses and ids; and calls
  from a visitor.
- On the page: putting back with lost, late and repeated calls, a restart and a double click; a
  session that ends, or a put-back that arrives, during a question; a tab left open over the end of a
  quarter; a price that changes under a typed pledge; searching all requests; random clicks; and
  pictures of long and Arabic titles, wide and on a phone.

## 2027-01-09, second review, at 100fed9

I looked where the review above didn't, with stet 20270108-6ef2da5c2. I found two bugs that matter and
two small ones. None loses data, miscounts days or lets someone do what they shouldn't.

### Bugs, worst first

**1. The app can't be released, so README.md's steps for putting it online don't work.**
- Input: in a clean clone, run `stet release`, or README.md's
  `stet release --verify --target x86_64-linux-gnu` and then `stet deploy docker`.
- Right answer: the server is written to out/, and then the Dockerfile and out/backup are added, as
  README.md says.
- What it did: "FAILED: 10 errors. Nothing was built." They're `unproved` errors in closing.stet,
  moves.stet, pricing.stet, queue.stet and withdrawals.stet, the first at src/closing.stet:23. It's the
  same with `--fresh` or `--no-tests`. `stet deploy docker` and `stet deploy backup` then refuse, so
  there's no out/backup either, which is the only way to back up that README.md allows.
  `stet prove --thorough` passes in the same clone, and `stet build` and `stet run` work.

**2. "Overview", the first link in the menu, does nothing.**
- Input: sign in as anyone, go to the queue, and click "Overview".
- Right answer: the overview opens. It's the screen that SPEC.md asks for, with what a head has left
  and which nearly backed requests that could complete.
- What it did: it stayed on the queue, with no message. Chromium's console had "this link has data
  that doesn't fit in its address, such as an empty part of its path". It's the same for a head, a
  developer and a lead, wide and at a phone's width, and from every screen that I tried. Clicking the
  "Developer Days" logo does get there. In a scene the page panics:
  `stet eval src/main.stet 'tab = busy_board().0.eve.open_tab("/queue"); tab.click("Overview")'`

**3. A Turkish name can be taken again in capitals.**
- Input: the head of Events is called "Işık Yılmaz". The head of Fundraising changes her own name to
  "IŞIK YILMAZ", which is the same name in capitals.
- Right answer: "Someone else already has that name.", as she's told if she tries "EVE" beside "Eve".
  NOTES.md says that names count as the same if they differ only in case, and rule 10 rests on that.
- What it did: it saved it, and People listed both. It also let departments be called both "İpek" and
  "ipek". This is close to the lookalike names that you've accepted.

**4. An Arabic name scrambles the line that says who posted a request, and when.**
- Input: a head called "فاطمة حسن" posts a request. Open its page in Chromium two minutes later.
- Right answer: "Posted by", her name, and then "2 minutes ago", as for any other name. Arabic names
  are allowed.
- What it did: from left to right it drew "Posted by 2", her name, and then "minutes ago". The lines
  in its history were in the right order.

### For the owner to decide

I saw each of these, and each may be what you want.

- **West of UTC, days lapse before the date that the page gives has ended.** In Los Angeles at 4 pm on
  31 March, a head is told "Days that aren't pledged by Mar 31 don't carry over." By 5:05 pm they've
  gone. README.md and NOTES.md say that quarters are in UTC, but that screen doesn't.
- **A lead isn't told that an invitation has failed.** If the mail relay refuses the address, they
  still see "They'll get an email", and only the server's log says otherwise. People lists that person
  as "Invited", as it does someone whose invitation has expired.
- **A department whose name ends in a number runs into its days.** The key under a request's bar read
  "Region 1 12" and "Region 12 1", for 12 days and 1.
- **Similar titles can miss an exact copy.** Typing "New website" or "HR" doesn't point to a request
  with just that title. "Tools for runners" does point to "Tools for shops".

### What I tried

- README.md's commands for starting, accepting, releasing and deploying it, in clean clones. I couldn't
  try a backup or a restore, because of bug 1.
- Mail through an SMTP relay: refused addresses among good ones, an outage with a restart, a kill in
  the middle of a mail, and missing settings. Also invitations that were sent again, withdrawn or
  expired, an ADMIN_EMAIL that was already invited, and lost replies in setting a password.
- The data folder: cut short, with a bit flipped, missing, reached through a link, replaced while in
  use, and opened by two servers. It worked, refused, or logged that it had dropped a torn end.
- The built server in Chromium: the links on 11 screens, as a head and a lead; closing, reopening,
  merging, moving, starting, shipping and resetting a password; double clicks on Pledge, Withdraw and
  Disable; odd numbers of days; typing during a slow save; two accounts in one browser; a lead who is
  demoted and then disabled with a screen open; a rewording during pricing; an abandonment during a
  change of allowance; and sorting and paging tables.
- An allowance form left open over the end of a quarter, and 14 pairs of nearly equal names.
- 2,000 requests, 500 of them queued. The board and the queue each opened in under a second, and
  typing a new title stayed quick.
