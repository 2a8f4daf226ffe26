# What the Seller Keeps

A home seller's itemized proceeds sheet. It follows the price and the closing day, compares up to
three offers, and works backward to the price that leaves the seller with a given sum.

It's a web page with no server, written in Stet. Stet's pages are experimental, and this one has
only been tried in Chromium.

    stet run --watch    # serves the page, and needs Node 22.15 or later
    stet prove          # proves the rules
    stet test           # runs the tests
    stet test --scripts # also tries the built site in Chromium, and needs Python 3.10 or later
    stet release        # writes the site to site/dist

## Using it

It opens on a made-up sale. Change that, or choose **New**, then **Blank sheet**.

- Pick an offer, and move its price or its closing day. The calendar shows what each other day
  would gain or cost.
- On the sheet, **+ Add** a loan, a commission, a fee or a bill, or choose a line with a pencil to
  change it. Those lines apply to every offer.
- Under **Work backward**, enter the seller's goal. Leave it blank for the break-even price.
- **Print** puts the offers side by side, and **Copy link** puts the whole sheet in a link.

The browser saves one sheet, and the page asks before **New** or a link replaces it. One that's been
replaced is gone after a reload, and one that can't be read is set aside in storage, where the page
offers no way to it. To keep several, keep their links. A link has no checksum, so one that's cut
short is refused, but one with a changed character can open with a changed figure. A link leaves the
address bar as soon as it's read, so a reload while the page asks about it drops the shared sheet.

Every tab shows the same sheet, and a change in one clears Undo in the others. A form's **Save** and
**Remove** act only if its line is still on the sheet, just as it was when the form opened.
Otherwise the form says why and keeps what was typed, and the sheet and Undo are left alone. A form
for a new line has no line to check, so it adds to whichever sheet is showing, even one that has
replaced its own.

While a field can't be read, the sheet keeps its earlier figure. Each finished entry is one step of
Undo, but moves of the slider that follow one another are one step together. An entry that's put
back, such as "2k", can still clear Redo.

Scrolling never changes the sheet. A finger moves the slider only by dragging sideways, so a tap on
it does nothing. A swipe that starts sideways on the slider counts as a drag, so it moves the price
and doesn't scroll. Undo takes that back.

A double click or tap on anything that closes a question, a form, a menu or a toast does just what a
single one does. The second press is dropped if it's in the same place, and comes within half a
second or the device counts it as a double.

From 320 px wide, each dollar figure is whole and on one line with its sign. The sheet's figures
shrink to fit their columns, down to 12 px, so three offers stay side by side while theirs are under
$1 million. If larger ones don't fit, each offer gets a line of its own under every item.

## Closing cost help

- Each offer gives its help in dollars or as a percentage, from 0 to 100, of the full price. That's
  rounded to the nearest cent, with half a cent going up, and noted under its figure unless it's 0%.
- Switching to **$** keeps the help at its present amount, and switching to **%** starts at 0. Each
  switch is one step of Undo, and choosing the form that it already has does nothing.
- A blank sheet starts in dollars. An added offer copies the chosen one's help, in the same form.
- A percentage follows every price that the page tries, so a suggested price and the warnings about
  jumps count the help at the price that they name.
- Help is a credit in either form, so it doesn't count toward the 90% limit on commissions and fees.
- A link or a saved sheet with a percentage outside 0 to 100 is damaged. Old ones open in dollars.

## Bands, minimums and jumps

- A commission, tax or fee can be charged **By price bands**. It has 2 to 10, whose limits rise
  strictly, and are above $0 and below $1 billion. A price exactly at a limit is in the lower band.
- Either each rate is charged on its own slice of the price, or the price's band gives one rate for
  all of it. In that case, no rate may be lower than the one before. The charge is rounded once, to
  the nearest cent, with half a cent going up.
- Any of those lines but a fixed amount can have a minimum, a maximum or both. Blank means none, and
  $0 means $0. A column notes "the minimum" or "the maximum" only where that changes its charge.
- A minimum can't be over its maximum, and a line that's changed to a fixed amount loses both.
- A form that breaks those rules isn't saved, and a link or a saved sheet that does is damaged.
- Each limit of a whole-price charge is a *jump*, even if the charge doesn't rise there. If a jump
  below an offer's price would leave more at closing, the summary and the sheet name the one that
  leaves the most, or the highest of any that tie.
- A suggested price warns of each jump at or above it where one cent more misses the goal, and gives
  the next price in the step that meets it, if there's one up to $1 billion.
- No price is suggested if commissions and fees count as over 90% of $1 billion. There, a charge by
  bands counts at its highest rate on the whole price. Minimums count, and maximums don't. So one
  steep band, however narrow, stops every suggestion.
- A negative total is noted "the seller has to bring this", and a heading with no lines isn't
  printed.

## The rules

These are **proved**, in site/src/rules.

**Bills**

- Each day of a divided bill belongs to just one side. Days before the closing are the seller's,
  days after it are the buyer's, and you choose who has the closing day.
- The two parts of each period add up to the bill exactly, and each is within half a cent of what
  its days are worth.
- The periods of a repeating bill last 1, 3, 6 or 12 calendar months, counted from its first day.
  They have no gap or overlap, and reach the seller's last day.
- A paid bill credits the seller with just the buyer's part, and an unpaid one credits the buyer
  with just the seller's parts. A buyer never owes for more than one period.
- Once a prepaid period runs out, the seller owes their parts of the later ones, unless they're
  marked as paying each new one.
- The days owed on a bill are its days between the closing and the end of what's paid.
- An offer is warned of a repeating bill just when the buyer has the home before that bill starts.
  The warnings are in the sheet's order. No day before a bill starts is counted, warning or not.

**Loans**

- A loan costs its payoff, plus its daily interest for each day past its good-through date. A delay
  never lowers that, or adds more than the interest on the days that it lasts.
- A loan's refund is its daily interest for each day after the closing day, through its good-through
  date, up to its payoff. It's the same whoever has the closing day. No loan both charges extra
  interest and refunds some for the same closing.
- An offer's refund is the sum over the loans, and is never negative or more than their payoffs. The
  proceeds leave it out, and "With that refund" is just the two added together.

**Charges and help**

- By slices, each cent of the price pays just the rate of its own band. On the whole price, every
  cent pays the rate of the price's band. Either way the sum is rounded once, and only a minimum can
  take it above the price.
- No commission, tax or fee is less at a higher price, or outside its minimum and maximum. A minimum
  or a maximum is noted just when it changes the rounded charge.
- Closing cost help in dollars is just that sum, at any price. A percentage is within half a cent of
  that share of the price, with half a cent going up, and is never more than the price.
- Switching the help to dollars keeps its present amount. Switching dollars to a percentage gives
  0%, and choosing a percentage again leaves it as it is.

**The sheet**

- An offer has one line for the price and for each loan, charge, credit and bill, each with its own
  amount, and they add up to its proceeds. Every offer has them in the same order.
- Each of the summary's subtotals has just its own kind of line, and with the price they add up to
  the proceeds.
- An offer is warned of a jump just when one below its price would leave more. The warning names the
  one that leaves the most, or the highest of any that tie, and exactly how much more it leaves.

**Working backward**

- A suggested price yields at least the goal at closing, without any refund, and no lower price in
  the chosen step does, whatever the bands and the help.
- A higher price can still miss the goal. Each jump at or above the suggested price gets one warning
  if a cent more misses it, lowest first, and no other jump does. The warning gives the next price
  in the step that meets the goal, if there's one up to $1 billion.
- There's no warning if a higher price misses for another reason. Rounding can cost a few cents, and
  a tax of $25 for each $1,000 can cost up to $25. Where help and charges take more than all of each
  further dollar, the miss can be large.
- No price is suggested if commissions and fees count as over 90% of $1 billion. Otherwise one is
  found whenever there is one up to $1 billion.
- The price steps are $1, $100 and $1,000, and the tax brackets $100, $500 and $1,000.

All of those calculations end with an answer, and never crash, on any sheet that's *in range*. That
means that its loans, charges and bills, each at its largest, come to at most $90 quadrillion. Every
sheet with up to 2,000 of them is in range.

**Editing**

- Saving or removing a loan, a charge or a bill changes no other, and never lists one twice.
- Saving or removing a line that has changed or gone since it was seen leaves the sheet as it is. On
  a sheet of under 2,000 lines, nothing else stops either. That a form passes on the line as it
  showed it, and gives the right reason, is only tested.
- Adding or removing an offer changes no other, and one can be added unless there are three.
- Changing one offer's help, or any of its other terms, changes no other offer and none of the
  shared lines, so it can't change what another offer leaves. That the change itself is made is only
  tested.
- A link or a saved sheet that opens never lists the same offer or line twice.

That a sheet is in range is **checked at run time**. A link or a saved sheet that isn't is treated
as damaged, and the editor refuses a line that would take a sheet out of range. The rules for a
charge's bands, minimum and maximum are checked in the same places.

The proofs cover working those things out, and not showing them. They trust Stet's dates and
decimals, and say nothing of time or memory. The rest is **only tested**:

- All that the page reads, draws, prints, saves, shares and undoes, and that it doesn't crash. For
  generated sales of up to three offers, tests read back each column, summary and suggested price,
  and the warnings beside those and under each total.
- What the views work out for themselves: the calendar's gains, the comparison of offers, the mark
  "Most in the end", the notes on a negative total and on a percentage of help, the headings that
  are printed, the house's bands, the day that a bill is prepaid through, and the sentence that sums
  up a long run of bills.
- That a sound link or saved sheet is accepted, that an old one has the same figures, and that a
  saved line keeps its place.
- That the choice of **$** or **%** acts on the chosen offer at its latest price, works by keyboard
  and fits a phone, and that the search for a price is prompt when help takes nearly all of it.
- That a form says which rule it breaks, and keeps what was typed.
- That every dollar figure can be read whole, in fields too, at 18 widths from 320 to 1,400 px, with
  touch and without. Only the Liberation fonts were tried.
- That scrolling changes nothing, and nor does the second press of a double that closes something.
  The touch screen was emulated, and a key stood in for a click in a select's own menu. No real
  phone was tried, and nor was a date's own menu.
- That **Print** asks the browser to print, and that no word is lost or covered in a printout of one
  to three pages.

## What it assumes

- Amounts are US dollars and cents, up to a billion each, so "268.450" is refused as a likely slip.
  So are "12,50" and "4100,000": with commas, there are one to three digits before the first, and
  three after each.
- Dates run from 2000 to 2099. If the device's clock is outside those years, the dates that the page
  suggests are at the nearer end.
- Bills are divided by real calendar days, and not by 30-day months. The seller's part is rounded
  to the nearest cent, with half a cent going up, and the buyer has the rest.
- The buyer has the closing day, unless you give it to the seller.
- A repeating bill is carried forward to the closing at the same amount.
- **A bill that comes once isn't carried past its last day, and gets no warning.** A new bill's form
  starts on "Once". If last year's tax is entered that way, the seller's days of this year are left
  out, so enter it as a bill that comes every year.
- A bill is never carried backward, since the page can't know an earlier one's amount, or whether
  it's paid. If the buyer has a day before a repeating bill starts, the offer's summary and its
  suggested price warn, as in "Not counted: any Property tax before Jul 1, 2027." Otherwise there's
  no warning, even if an older bill is unpaid, so the form says to start no later than that one.
- An early closing doesn't lower a payoff, since the lender collects the whole quote and sends back
  the unused interest later. When any offer has such a refund, the sheet ends with an estimate of it
  and with the proceeds plus that refund. Of two or three offers, each with the highest of those
  sums is marked "Most in the end". Every other figure counts only the money at closing.
- Percentages and bands go by the full price, before any credits.
- A sheet has few charges by bands. Every charge is worked out at every jump, so with ten
  whole-price bands each, 200 of them take about 0.3 s a key, and 2,000 about 20 s.
- Help and charges seldom come to just under 100% of the price. At 99.9999%, in steps of $1, five
  charges take about 0.3 s a key, 200 about 2 s, and 2,000 about 6 s.
- It knows no local rates. The example's are made up, and income tax is left out.

## The code

| In site/src | What's there |
|-|-|
| rules/ | The arithmetic and its claims, with no vars or views |
| rules/proofs/ | Lemmas that those claims rest on |
| desk.stet, sharing.stet | The saved sale, Undo and links |
| double_press.stet | Dropping the rest of a double click that has closed something |
| views/, editor/ | The panels, and the dialogs |
| figures.stet, words.stet, house.stet | Number formats, wording, and the house's geometry |

It uses Stet's look, data_table, undo, dialog, tabs, menus, toasts, tooltips and icons. It leaves
out `dialog.confirm` in favor of an `AlertDialog`, since that question didn't stay open when a
shared link was opened over the running page.
