# What the Seller Keeps

Homeowners hear a sale price and assume that most of it is theirs. This page lets their agent show
them what's left after the loans, commissions, fees, credits and bills. Every line follows the price
and the closing day. The page also compares up to three offers, and works backward to the price that
leaves the seller with a given sum.

It's a web page with no server, written in Stet. Stet's pages are experimental, and this one has
only been tried in Chromium.

## Starting it

Run the first of these in the project's folder, and open the address that it prints.

    stet run --watch    # serves the page, and needs Node 22.15 or later
    stet prove          # proves the rules
    stet test           # runs the tests
    stet test --scripts # also tries the built site in Chromium, and needs Python 3.10 or later
    stet release        # writes the site to site/dist

## A first sheet

The page opens on a made-up sale, whose figures move with today's date. This example has fixed
dates, and site/src/readme.tests follows it.

1. Choose **New**, then **Blank sheet**. If the page asks, choose **Open it**.
2. Enter a **Sale price** of 400,000 and a **Closing day** of July 15, 2027.
3. Choose **+ Add** beside **Loan payoffs**. Name the loan Mortgage, with a payoff figure of
   200,000, good through July 1, 2027, and interest of 30 for each day after that. Choose **Save**.
4. In the same way, add a commission named Listing agent, with a percentage of 5.
5. Add a divided bill named Property tax, of 3,650. Set **It comes** to **Every year**, make its
   first day January 1, 2027, and leave it unpaid.

The sheet now has these figures.

| Line | Figure | Note |
|-|-:|-|
| Sale price | $400,000.00 | |
| Mortgage | −$200,420.00 | 14 days of interest |
| Listing agent | −$20,000.00 | |
| Property tax | −$1,950.00 | seller owes 195 days |
| The seller keeps | $177,630.00 | |

**Who owes whom** divides the tax into the seller's 195 days, at $1,950.00, and the buyer's 170, at
$1,700.00. The calendar shows what each other closing day would gain or cost, such as $40 less on
July 16.

Now enter a **Seller's goal** of 190,000 under **Work backward**. The page suggests $413,100, which
leaves $190,075.00, and **Use this price** puts that on the sheet. A blank goal gives the break-even
price.

**Add offer** starts another offer on the chosen one's terms. The lines with a pencil apply to every
offer, and you choose one to change it. **Print** puts the offers side by side, and **Copy link**
puts the whole sheet in a link.

Before you enter a real tax bill, read [the limit on a bill that comes once](#bills-and-loans).

## What's proved

The rules in this section are proved, in site/src/rules. The proofs cover working things out, and
not showing them. They trust Stet's dates and decimals, and say nothing of time or memory. Wherever
a sum is *rounded*, it goes to the nearest cent, with half a cent going up.

### Bills

- Each day of a divided bill belongs to just one side. Days before the closing are the seller's,
  days after it are the buyer's, and you choose who has the closing day.
- Each period of a bill is divided by real calendar days, and not by 30-day months. The seller's
  part is rounded, and the buyer has the rest. So the two parts add up to the bill exactly, and each
  is within half a cent of what its days are worth.
- The periods of a repeating bill last 1, 3, 6 or 12 calendar months, counted from its first day.
  Each is for the same amount. They have no gap or overlap, and reach the seller's last day.
- A paid bill credits the seller with just the buyer's part, and an unpaid one credits the buyer
  with just the seller's parts. A buyer never owes for more than one period.
- Once a prepaid period runs out, the seller owes their parts of the later ones, unless they're
  marked as paying each new one.
- The days owed on a bill are its days between the closing and the end of what's paid.
- A bill is never carried backward, so no day before it starts is counted. An offer is warned of a
  repeating bill just when the buyer has the home before that bill starts, and those warnings are in
  the sheet's order.

### Loans

- A loan costs its payoff, plus its daily interest for each day past its good-through date. An early
  closing doesn't lower the payoff. A delay never lowers the cost, or adds more than the interest on
  the days that it lasts.
- A loan's *refund* is its daily interest for each day after the closing day, through its
  good-through date, up to its payoff. It's the same whoever has the closing day. No loan both
  charges extra interest and refunds some for the same closing.
- An offer's refund is the sum over the loans, and is never negative or more than their payoffs. The
  proceeds leave it out, and "With that refund" is just the two added together.

### Charges

A *charge* is a commission, a tax or a fee.

- Percentages and price bands go by the full price, before any credits. A tax by brackets is charged
  for each $100, $500 or $1,000 of the price, or part of it.
- Bands go either by slices, where each cent of the price pays just the rate of its own band, or on
  the whole price, where every cent pays the rate of the price's band. A price exactly at a limit is
  in the lower band. The sum is rounded once, and only a minimum can take it above the price.
- No charge is less at a higher price, or outside its minimum and maximum. "The minimum" or "the
  maximum" is noted just when it changes the rounded charge.

### Closing cost help

- Help in dollars is just that sum, at any price. Help as a percentage is that share of the full
  price, rounded, and is never more than the price. It follows every price that the page tries, so a
  suggested price and each warning count it at the price that they name.
- Switching the help to **$** keeps its present amount, and switching it to **%** starts at 0.
  Choosing the form that it already has leaves it as it is.

### The sheet

- An offer has one line for the price and for each loan, charge, credit and bill, each with its own
  amount, and they add up to its proceeds. Every offer has them in the same order.
- Each of the summary's subtotals has just its own kind of line, and with the price they add up to
  the proceeds.

### Working backward

- A suggested price yields at least the goal at closing, without any refund, and no lower price in
  the chosen step does, whatever the bands and the help. The steps are $1, $100 and $1,000.
- No price is suggested if the charges and the buyer's agent count as over 90% of $1 billion. There,
  a charge by bands counts at its highest rate on the whole price, so one steep band, however
  narrow, stops every suggestion. Minimums count, and maximums don't. Help is a credit in either
  form, so it doesn't count.
- Otherwise, a price is found whenever there is one up to $1 billion.

### Jumps

Each limit of a whole-price charge is a *jump*, even if the charge doesn't rise there.

- An offer is warned of a jump just when one below its price would leave more at closing. The
  warning names the one that leaves the most, or the highest of any that tie, and exactly how much
  more it leaves.
- Each jump at or above a suggested price gets one warning if a cent more misses the goal, lowest
  first, and no other jump does. The warning gives the next price in the step that meets the goal,
  if there's one up to $1 billion.
- There's no warning if a higher price misses the goal for another reason. Rounding can cost a few
  cents, and a tax of $25 for each $1,000 can cost up to $25. Where help and charges take more than
  all of each further dollar, the miss can be large.

### Large sheets

All of those calculations end with an answer, and never crash, on any sheet that's *in range*. That
means that its loans, charges and bills, each at its largest, come to at most $90 quadrillion. Every
sheet with up to 2,000 of them is in range.

That a sheet is in range is **checked at run time**. A link or a saved sheet that isn't is treated
as damaged, and the editor refuses a line that would take a sheet out of range.

### Editing

- Saving or removing a loan, a charge or a bill changes no other, and never lists one twice.
- Saving or removing a line that has changed or gone since it was seen leaves the sheet as it is. On
  a sheet of under 2,000 lines, nothing else stops either.
- Adding or removing an offer changes no other, and one can be added unless there are three.
- Changing any of one offer's terms changes no other offer and none of the shared lines, so it can't
  change what another offer leaves.
- A link or a saved sheet that opens never lists the same offer or line twice.

## What's only tested

- All that the page reads, draws, prints, saves, shares and undoes is only tested, and so is that it
  doesn't crash. For generated sales of up to three offers, tests read back each column, summary and
  suggested price, and the warnings beside those and under each total.
- The views work some things out for themselves, and those are only tested. They are the calendar's
  gains, the comparison of offers, the mark "Most in the end", the notes on a negative total and on
  a percentage of help, the headings that are printed, the house's bands, the day that a bill is
  prepaid through, and the sentence that sums up a long run of bills.
- Tests check that a sound link or saved sheet is accepted, that an old one has the same figures,
  and that a saved line keeps its place.
- They check that a form passes on its line as it showed it, gives the right reason when it isn't
  saved, and keeps what was typed.
- They check that a change to an offer is really made, and that the choice of **$** or **%** acts on
  the chosen offer at its latest price, works by keyboard and fits a phone.
- They check that the search for a price is prompt when help takes nearly all of it.
- They measure every dollar figure, in fields too, at 18 widths from 320 to 1,400 px, with touch and
  without. Only the Liberation fonts were tried.
- They try the guards on scrolling and on double presses. The touch screen was emulated, and a key
  stood in for a click in a select's own menu. No real phone was tried, and nor was a date's own
  menu.
- They check that **Print** asks the browser to print, and that no word is lost or covered in a
  printout of one to three pages.

## Other rules and limits

### Bills and loans

- **A bill that comes once isn't carried past its last day, and gets no warning.** A new bill's form
  starts on "Once". If last year's tax is entered that way, the seller's days of this year are left
  out, so enter it as a bill that comes every year.
- The page can't know an earlier bill's amount, or whether it's paid. Its warning of a bill that
  starts too late is in the offer's summary and beside its suggested price, as in "Not counted: any
  Property tax before Jul 1, 2027." A bill that starts in time gets no warning, even if an older one
  is unpaid, so the form says to start no later than that one.
- The buyer has the closing day, unless you give it to the seller.
- After an early closing, the lender collects the whole quote and sends the refund later. When any
  offer has a refund, the sheet ends with an estimate of it and with the proceeds plus that refund.
  Of two or three offers, each with the highest of those sums is marked "Most in the end". Every
  other figure counts only the money at closing.
- The page knows no local rates. The built-in sale's are made up, and income tax is left out.

### What can be entered

- Amounts are US dollars and cents, up to a billion each, so "268.450" is refused as a likely slip.
  So are "12,50" and "4100,000", since an amount with commas has one to three digits before the
  first, and three after each.
- Dates run from 2000 to 2099. If the device's clock is outside those years, the dates that the page
  suggests are at the nearer end.
- Each offer gives its help in dollars or as a percentage from 0 to 100. A blank sheet starts in
  dollars, and an added offer has the chosen one's help in the same form.
- A charge **By price bands** has 2 to 10 bands, whose limits rise strictly, and are above $0 and
  below $1 billion. On the whole price, no rate may be lower than the one before.
- Any charge but a fixed amount can have a minimum, a maximum or both. Blank means none, and $0
  means $0. A minimum can't be over its maximum, and a charge that's changed to a fixed amount loses
  both.
- Those limits are checked at run time. A form that breaks one isn't saved, and a link or a saved
  sheet that breaks one is damaged.
- While a field can't be read, the sheet keeps its earlier figure.

### Saving and links

- The browser saves one sheet, and the page asks before **New** or a link replaces it. One that's
  been replaced is gone after a reload, so to keep several, keep their links.
- A saved sheet that can't be read is set aside in storage, where the page offers no way to it.
- A link has no checksum. One that's cut short is refused, but one with a changed character can open
  with a changed figure.
- A link leaves the address bar as soon as it's read, so a reload while the page asks about it drops
  the shared sheet.
- A link or a saved sheet from before help could be a percentage opens with its help in dollars.

### Undo and other tabs

- Each finished entry is one step of Undo, and so is each switch between **$** and **%**. Moves of
  the slider that follow one another are one step together.
- An entry that's put back, such as "2k", can still clear Redo.
- Every tab shows the same sheet, and a change in one clears Undo in the others.
- If a form's line has changed or gone since it opened, **Save** and **Remove** say so. The form
  keeps what was typed, and Undo is left alone.
- A form for a new line has no line to check, so it adds to whichever sheet is showing, even one
  that has replaced its own.

### Touch and double clicks

- Scrolling never changes the sheet. A finger moves the slider only by dragging sideways, so a tap
  on it does nothing.
- A swipe that starts sideways on the slider counts as a drag, so it moves the price and doesn't
  scroll. Undo takes that back.
- A double click or tap on anything that closes a question, a form, a menu or a toast does just what
  a single one does. The second press is dropped if it's in the same place, and comes within half a
  second or the device counts it as a double.

### The screen and the printout

- From 320 px wide, each dollar figure is whole and on one line with its sign. The sheet's figures
  shrink to fit their columns, down to 12 px, so three offers stay side by side while theirs are
  under $1 million. If larger ones don't fit, each offer gets a line of its own under every item.
- An offer's warning of a jump is in its summary and under its total.
- A percentage of help is noted under its figure, unless it's 0%. A negative total is noted "the
  seller has to bring this".
- A heading with no lines isn't printed.

### Speed

- A sheet should have few charges by bands, since every charge is worked out at every jump. With ten
  whole-price bands each, 200 of them take about 0.3 s a key, and 2,000 about 20 s.
- The search for a price slows down when help and charges come to just under 100% of the price. At
  99.9999%, in steps of $1, five charges take about 0.3 s a key, 200 about 2 s, and 2,000 about 6 s.

## The code

The program is in site/src, and starts at app.stet. Its arithmetic and claims are in rules/, which
has no vars or views.

| In site/src/rules | What's there |
|-|-|
| sale.stet, home.stet, offer.stet | All that a person enters, the changes to it, and how it's saved |
| money.stet, days.stet | Exact dollars and calendar days |
| loans.stet, costs.stet, bands.stet, help.stet, bills.stet, split.stet | What each kind of line comes to |
| proceeds.stet, sheet.stet | What the seller keeps, and its lines and subtotals |
| range.stet | The limit that keeps sums from overflowing |
| goal.stet, search.stet | What's promised of a suggested price, and how it's found |
| late_bills.stet, jumps.stet | What an offer is warned of |
| proofs/ | Lemmas that the claims rest on |

| Elsewhere in site/src | What's there |
|-|-|
| desk.stet, history.stet | The saved sale and the chosen offer, and Undo |
| replacing.stet, sharing.stet | Opening another sheet, and links |
| example.stet, today.stet | The built-in sale, and the date that it follows |
| views/ | The panels and their fields, with their styles, and the sheet's rows in sheet_rows.stet |
| editor/ | The dialog for a line, its forms, and why one isn't saved |
| figures.stet, words.stet, house.stet | Number formats, wording, and the house's geometry |
| double_press.stet | Dropping the rest of a double click that has closed something |

A file's tests are in it, or beside it in a .tests file of the same name. Tests that span several
files are named for their subject, as old_and_damaged.tests, scrolling.tests and
views/jump_warnings.tests are. Their shared helpers are in page_helpers.tests, and their sales are
in rules/helpers.tests. The scripts in test/ measure the figures, print the page and time double
presses, in Chromium.

The page uses Stet's look, data_table, undo, dialog, tabs, menus, toasts, tooltips and icons. It
leaves out `dialog.confirm` in favor of an `AlertDialog`, since that question didn't stay open when
a shared link was opened over the running page.
