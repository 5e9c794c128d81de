# Reviews

## 9 January 2027, after More time

I read the code and its claims, and used the page in the simulated browser and in Chromium. I tried
More time across expiries, a move and three currencies; a change confirmed over midnight; two tabs;
full storage; restoring a copy and undoing that; a double click; odd names, addresses and amounts;
the years 2000 and 2199; 720 random steps over a week; printing to PDF; and the README's limits.
With 10,230 requests the page loads in 4 s, and no click that I timed took a second. I found no
double booking, overloaded run or wrong price.

Unless it says otherwise, each case starts from the sample, at 09:00 on Monday 1 March 2027.

### Bugs

1. **After a failed save, Undo erases another tab's saved work.**
   - Input: open Camila Souza in tab A and Nora Bell in tab B. With the browser's storage full,
     accept Camila in A, which warns that it couldn't save. Free the storage. In B, accept Nora and
     mark her letter as sent. Then press Undo in A.
   - Right answer: Nora stays accepted. Her verdict was saved, and the README says that Undo ends
     when another tab changes the book.
   - What it did: Nora is back in the queue in both tabs, also after a reload, and her cabin and
     seats are free although she has been told to come. Neither tab warns, A's warning goes, and B
     has nothing to undo. It's the same in Chromium with its storage really full.
2. **Print list adds blank pages, to the length of the whole timetable.**
   - Input: accept Nora Bell. On Boat, open the first run's list and print it, in Chromium on Letter
     paper.
   - Right answer: one page, since the list has six passengers.
   - What it did: two pages. A list of two passengers took 4 pages with 60 runs ahead, and 36 with
     670, which is a busy year. The extra pages look blank, but a PDF of them holds the timetable's
     text, hidden.
3. **New hours write a confirmation to guests who have gone home.**
   - Input: at 18:00 on 3 March, change "Leaves the lodge" from 07:00 to 08:00, and save.
   - Right answer: no letter for Maja Lindqvist or Rui Ferreira, who reached town at 11:00. The form
     says that the new replies are for "everyone who has yet to ride".
   - What it did: both are on Replies. Maja's letter says "We're delighted to confirm your stay",
     and "3 March: the boat leaves the lodge at 08:00", which it never did.

### For the owner to decide

The README gives these as limits. I tried each, and it can hurt.

- **Undoing "They're already here" can lose the boat.** At 06:00 on 2 March, record a party for 2–4
  March, so that the boat goes down for them at 07:00. Undo it at 08:00. With no warning, the next
  run takes six guests down from the lodge on the 3rd, and nothing brings the boat up for them.
- **So can a restore.** Download a copy, and accept Nora Bell. At 09:00 on 5 March, when the boat has
  gone down for her, cancel Grace Whitfield and restore the copy. The next run starts at the lodge,
  and Grace's unsent cancellation is gone. The question mentions neither.
- **"They're already here" can drop a run that's under way.** At 13:00, with the boat on its way up
  empty, record a party that came yesterday. That run leaves the timetable.
- **A quote's warning isn't the worst case.** Offer one party 20–30 March and another 22–28 March. A
  request for 22–28 March shows 0 extra runs, or 2 if the offers fall through. If only the second
  does, it needs 4.
- **The device's clock is trusted.** At 07:30 on 3 March, set the time zone four hours west. Maja
  Lindqvist's stay can be extended, which takes her off a run that has left.

The README doesn't mention these, though they may be meant.

- **Ctrl+Z can take back a verdict unnoticed.** Accept Camila Souza, go to Lodge, remove a cabin
  from the form and press Ctrl+Z. The cabin stays out, and Camila goes back in the queue, with no
  message. It does the same from the Currency field.
- **Undo keeps only 50 steps,** where the README says that it lasts until the day ends.
- **Change stay drops its typed dates** when a link is followed, where the README says that a form
  asks first.
- **A cancellation can name dates that the guest was never sent.** Move Grace Whitfield to 14–19
  April, and cancel before that letter is sent. Her only letter cancels April, and the confirmation
  that she holds is for March.
- **More time can say "That means no extra runs" while counting on another open offer.** The quote
  for the same dates warns that it's 2 if that offer falls through, and the dialog doesn't.
- **An offer's last day has no year.** For a stay in July 2028, give more time until 8 March 2028.
  The letter, written on 1 March 2027, says "until the end of 8 March".
- **A new cost of a run rewrites past totals.** On 25 March, raise it from 260 to 400. "You keep"
  for 22 February to 21 March falls from $9,170 to $7,770.
- **A new book can't take a party that leaves today,** even at 06:00, so they're on no passenger list.

## 9 January 2027, a second look

I used the built page in Chromium, where the review above didn't go. On 60 random books with no open
offers, I compared 300 quotes and their suggestions, 87 changes and the Calendar's totals with sums
of my own, and they all agreed. I also tried a question left open in another tab; Back, Escape and
double taps on dialogs; amounts in four locales; blocked storage; a book from an early version;
copies that were cut short, doubled or nested; widths from 320 to 1,280; printing 25 passengers and
120 runs; and 40 cabins with 99 seats and 2,085 stays, where nothing that I timed took two seconds.

Each case starts from the sample, at 09:00 on Monday 1 March 2027.

### Bugs

1. **A yes to a question about one guest can delete or cancel another.**
   - Input: in tab A, add a request for Ann. In tab B, open it, press Edit and Delete, and leave
     "Delete Ann's request?" open. In A, press Undo, and add a request for Bo. In B, say yes.
   - Right answer: nothing is deleted, since Ann's request has gone and nobody asked about Bo's.
   - What it did: Bo's request was deleted, with no warning. Only B's Undo brings it back. Cancel
     stay does the same: accept Ann, leave its question open in B, undo both steps in A, and add and
     accept Bo. A yes to canceling Ann's stay cancels Bo's.
2. **With a larger boat, the timetable cuts off each run's count of seats.**
   - Input: set "Seats for guests" to 22 or 30, and open Boat in a window 1,280 pixels wide.
   - Right answer: the first run has "6 of 22", or "6 of 30". The form allows up to 99 seats.
   - What it did: with 22 it shows "6 of" and a sliver of a digit, and with 30 no figures at all.
     The cutting has begun by 20 seats. With 22, a printout has the whole count.

### For the owner to decide

- **A tab whose save has failed stops following the others.** These are the first steps of bug 1 in
  the review above, without the Undo. A gives Tucano to Camila for 3–7 March, and B gives it to Nora
  for 5–8 March. A still warns, but saves nothing more though there's room again, and the copy that
  it tells her to download has Nora waiting. So neither book has both verdicts.
- **Reloading doesn't ask when there's work that couldn't be saved,** though it does for a half-typed
  form. The warning on the page is all that she gets.
- **An offer that was never sent expires like any other.** Leave Luc Dubois's letter unsent until
  4 March. Replies says "Everyone with a verdict has been told", and his request says that the offer
  expired, but not that he never had it.
- **A letter about new hours doesn't say that they're new.** Move "Leaves town" to 11:00. Grace
  Whitfield's letter is her confirmation again, with one digit changed. If she takes it for a
  duplicate, she misses the boat.
- **A corrected email address doesn't put the letter back on Replies.** Change Grace's, and her
  letter is shown as "Sent" beside the new address.
- **Edit shows dates that aren't the stay's.** Once Luc has said yes to 14–19 March, its locked
  Arrive and Leave fields give 15 and 20 March, which he first asked for.
- **A request below "Fewest nights sold" gets no warning.** One for the night of 2 March is weighed
  like any other, and is given Boto, although the chart marks that night there as unsellable.
- **Long cabin names can't be told apart on the screen.** "Bangalô do Rio 2" and "Bangalô do Rio 3"
  are cut to the same words in the chart and the passenger list. The printed list has them in full.
- **"350.000" is refused as not a whole amount,** in a browser set to Colombian Spanish or Brazilian
  Portuguese, where that's how it's written. "350000" is the way to type it.
