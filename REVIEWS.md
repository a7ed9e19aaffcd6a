# Reviews

## 2027-01-09, at 9cefbdb

I found two small bugs, both in what the page shows. I found nothing that loses data, miscounts days
or lets someone do what they shouldn't.

### Bugs, worst first

**1. The prompt to move a pledge points the wrong way if both titles are in Arabic.**
- Input: Fundraising posts “خريطة الداعمين”, priced at 10. Events posts “جدول المتطوعين”, priced at 8,
  and pledges 5 to it. A developer merges Events' request into Fundraising's. The head of Events opens
  her overview in Chromium.
- Right answer: under "Pledges that you could move", the arrow points from the duplicate to the kept
  request, as it does for English titles. That's the only way that days can move (rule 18), and Arabic
  titles are allowed.
- What it did: it drew the kept request on the left, then "→", and then the duplicate. So it told her
  that her days would go from the kept request to the duplicate. The move itself isn't affected.

**2. A request's page doesn't say that a moved pledge is from an earlier quarter.**
- Input: on 31 March, Events pledges 4 days to a request. On 1 April that's merged into one which
  costs 10. Its head moves the 4 days across, and then pledges 4 new ones to the kept request.
- Right answer: the moved pledge is listed with "Jan–Mar 2027". NOTES.md says that moved days are
  listed "with their quarter if that was an earlier one". It matters here, since withdrawing the new
  pledge gives her 4 days to use again, and withdrawing the moved one gives her none.
- What it did: "Your department's pledges" had two identical rows, "4 days, Eve, Apr 1, 2027", each
  with a Withdraw button. She finds out which is which only from the warning after she presses one.
  The department's own page does give the quarter.

### For the owner to decide

I saw each of these, and each may be what you want.

- **A request that's put back can be number 2.** Start A and then B, and put back A and then B. The
  ticket says that B goes to number 1, but it stays behind A. This is the open question in NOTES.md.
- **A slip in a price can be final, with no question asked.** A request costs 40 and has 3 days
  pledged. A developer who means 30 types 3, and it joins the queue at once. The form has a hint, but
  it can be out of date: one who saw 3 days pledged set a price of 6 just as 3 more arrived, and that
  queued it too. The only way out is for a lead to abandon it.
- **A closed request's page suggests withdrawing last quarter's days.** It says "you may want to
  withdraw your days", though that gains her nothing, and loses days that would count again if it
  were reopened or merged. She's warned once she presses Withdraw. Her overview doesn't suggest it.
- **Flooding can still stop the board loading,** as README.md says. With 300 of the largest requests
  for each day, the server sent 124 MB for the board after 25 days' worth, and refused it after 28.
  The overview needs the same list, and each request has to be closed separately. I posted them from
  28 accounts in one day, and measured the server, not a browser.
- **A late Close undoes a newer Reopen, and a name can look like another's** ("Head 1ʼ" beside
  "Head 1"). You've already accepted both.

Two smaller things: someone who ships a request just after it's put back is told "It hasn't been
started yet.", and on a phone the "Put back" question cuts off a title that's one long word.

### What I tried

- On the built server: 18 callers posting, pricing, pledging, withdrawing, merging, moving, closing,
  starting, putting back, shipping and abandoning at random, while I killed it three times. Afterward
  every total matched its pledges and was within its limit, and the queue was in order of backing.
- Opening data from the first release (4bd71e8), and putting back two requests that were being built
  in it. Both got their turns and their fully-backed times back.
- Two leads demoting each other at once, 60 times; odd names, titles, addresses and ids; and calls
  from a visitor.
- On the page: putting back with lost, late and repeated calls, a restart and a double click; a
  session that ends, or a put-back that arrives, during a question; a tab left open over the end of a
  quarter; a price that changes under a typed pledge; searching all requests; random clicks; and
  pictures of long and Arabic titles, wide and on a phone.
