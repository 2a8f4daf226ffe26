# Reviews

Bugs 1 to 5 below have been fixed, and question 4 with them. The owner has settled the other
questions as the page works, and README.md gives those limits.

## 2027-01-08, of commit 8a058b4

Tried on the built page in Chromium, with real keys and clicks:

- About 1,200 random sheets against a separate model: each total, suggested price, warning about a
  jump and calendar day, with bands, bounds, both forms of help, month ends, the years 2000 and 2099
  and prices up to $1 billion. Every figure agreed.
- Odd amounts, percentages, dates and names; switching "$" and "%"; the slider; adding and removing
  bands; double clicks; and Undo.
- Two tabs; replacing a sheet and getting it back; cut links; unreadable and full storage; other
  time zones; a printout in dark mode; and phones from 320 to 430 px wide.
- Help from 90% to 100% in steps of $1, which answered at once, and 2,000 lines, at 0.6 s a key.

### Bugs, worst first

**1. A form that's left open changes the sheet that has since replaced its own.**

- *Input, with Remove.* On the example, rename the Mortgage "Equity line", make its payoff $90,000,
  and copy the link. Go back to the example, and open the Mortgage's form. In a second tab, open the
  link and choose **Open it**. Okafor keeps $398,440.72. In the first tab, whose form still shows
  "Mortgage" and $268,450.12, choose **Remove**.
- *Input, with Save.* On the example, open the Mortgage's form. In a second tab, start a blank sheet
  and enter a price of $400,000. In the first tab, choose **Save**. It also happens in one tab, if a
  link to a sheet with no loans is opened while the form is up.
- *Right answer.* Both are refused with a reason, or the form closes, and the new sheet stays as it
  is. The person never saw the Equity line in that form, and the Mortgage is another home's.
  README.md says that a form isn't saved if its line has changed since it opened.
- *What it did.* Remove deleted the Equity line and said "Removed Mortgage." Okafor then kept
  $488,909.47 in both tabs. Save put the old home's mortgage on the new sheet with no notice, and
  $400,000.00 fell to $131,331.13. Only the first tab's Undo can take either back. (The example's
  figures are those of Jan 8, 2027.)

**2. On a narrow phone, the sheet cuts digits off the price and the total.**

- *Input.* The example's three offers, on a screen 320 px wide, with Okafor's price at $1,462,000.
- *Right answer.* Each figure is shown whole. Comparing them is what the sheet is for, and the
  ticket on bands asks that it read well on a phone.
- *What it did.* The total read "$1,103,52…". Any price or total of $1 million or more is cut like
  that. At 360 px, those of $10 million or more lose their cents. At 320 px, the example's own
  payoffs also wrap after their minus signs, so each looks like a dash over a positive sum.

### For the owner to decide

These may be deliberate, and each could still hurt someone.

1. **Should an unpaid earlier bill get a warning?** With tax of $7,320 a year from Jul 1, 2027, a
   $400,000 sale on Jul 15 leaves $399,720.00, with no warning. If the year before is unpaid, it's
   $392,400.00. Only the form's hint guards against that.
2. **Should a price above the suggested one be warned of when it misses the goal, with no jump?**
   With a tax of $25 for each $1,000 and a goal of $390,000, the page suggests $400,000, and
   $400,001 is $24 short. With 20% help, a charge of 1% up to $400,000 and then 90% by slices, and a
   goal of $316,000, it suggests $400,000, and $500,000 is $10,000 short.
3. **Should a narrow first band stop every suggestion?** A charge of 100% up to $1,000 and then 1%,
   by slices, takes $4,990 of $400,000. The page says "Commissions and fees take over 90% of the
   price", and suggests nothing.
4. **Should a form act on a line that another tab has removed or changed?** On the same sheet, Save
   brings back a removed line, as a test expects, and Remove deletes a changed one. Neither says so.
5. **Should Undo keep more?** Two separate moves of the slider are one step, so going from $462,000
   to $483,000 to $504,000 undoes straight to $462,000. An entry that's put back, such as "2k",
   clears Redo though it changed nothing.

## 2027-01-08, a second review, of commit edc5ae9

The code is the same as above, so bugs 1 and 2 stand, and the numbers here go on from that review's.
This one left the arithmetic alone. Tried on the built page in Chromium:

- An emulated touch screen from 320 to 1,180 px wide, with swipes and double taps. No real phone.
- The forms: ten bands after removing and adding some, unreadable optional fields, odd names, and
  changing how a line is charged or how often it comes. Half-typed dates, and an input method.
- 240 random actions by keyboard, all undone and redone, with the fields checked against the saved
  sheet at each step.
- Back and Forward after another tab's change; one link over another; links with a query or stray
  endings; plain HTTP; blocked storage; four other locales; and high contrast.
- A printout with very long names and prices near $1 billion, and 20 monthly bills over a century.

Only touch and double clicks showed bugs. The example's figures are those of Jan 8, 2027.

### Bugs, worst first

**3. Scrolling by touch can change the sale price.**

- *Input.* Open the example on a touch screen of 390 by 844 px, where the slider is near the bottom.
  Put a finger on its track, near the right end, and swipe straight up to scroll.
- *Right answer.* The page scrolls, and the price stays at $525,000. The person only meant to read
  on, and a swipe that starts on the calendar changes nothing.
- *What it did.* The page scrolled, and Okafor's price became $562,000, with no notice. The seller
  kept $254,879.38 in place of $219,990.60, so the second-best offer became the best. A swipe near
  the left end gave $488,000. The price is saved at once, and after a reload Undo can't bring the
  old one back. A bare slider in Chromium moves in the same way.

**4. A double click on "Keep mine" or "Open it" can change the sale price.**

- *Input.* Open the example in a window whose page is 800 by 1,050 px, and change the address.
  Without scrolling, choose **New**, then **Blank sheet**, and double-click **Keep mine**. It takes
  a size or a scroll position that puts the slider behind the button.
- *Right answer.* The sheet stays just as it was, which is what the button promises. A double click
  does no harm when a calendar day or **Remove this offer** is behind it.
- *What it did.* Okafor's price went from $525,000 to $535,000, and was saved with no notice. Undo
  takes it back, if the person sees it. On a touch screen of 820 by 1,180 px, a double tap on
  **Open it** opened a link's $525,000 offer at $546,000.

**5. On a touch screen, figures break in two, and bug 2 reaches ordinary phones and prices.**

- *Input.* The example, with touch emulation on, since a window that's only narrow doesn't show
  these. (a) At 390 px, enter a goal of $700,000. (b) At 375 or 360 px, make Okafor's price
  $1,462,000. (c) At 320 px, change nothing.
- *Right answer.* Each figure is whole and on one line, for the reason given in bug 2.
- *What it did.* (a) The suggested $1,034,100 read "$1,034,10", with "0" on the next line, and so
  did the other two. That happens at 382 to 399, 561 to 587 and 992 to 1,013 px. (b) The total lost
  its cents. (c) All three totals lost theirs, as in "$219,990…", and the summary's figure broke
  across two lines.

### For the owner to decide

6. **Should a bill that comes once, and ends before the closing, get a warning?** A new bill's form
   starts on "Once". Enter the last tax bill that way, as $7,320 for 2026, with a closing on
   Feb 16, 2027. Nothing says that the seller's 46 days of 2027 are left out, which at that rate
   come to $922.52.
7. **Should a link outlast a reload while the page asks about it?** It has already left the address
   bar, so a reload drops both the question and the shared sheet, and shows the person's own.
