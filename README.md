# What the Seller Keeps

A home seller's itemized proceeds sheet. It follows the price and the closing day, compares up to
three offers, and works backward to the price that leaves the seller with a given sum.

It's a web page with no server, written in Stet. Stet's pages are experimental, and this one has
only been tried in Chromium.

    stet run --watch    # serves the page, and needs Node 22.15 or later
    stet prove          # proves the rules
    stet test           # runs the tests
    stet release        # writes the site to site/dist

## Using it

It opens on a made-up sale. Change that, or choose **New**, then **Blank sheet**.

- Pick an offer, and move its price or its closing day. The calendar shows what each other day
  would gain or cost.
- On the sheet, **+ Add** a loan, a commission, a fee or a bill, or choose a line with a pencil to
  change it. Those lines apply to every offer.
- Under **Work backward**, enter the seller's goal. Leave it blank for the break-even price.
- **Print** puts the offers side by side, and **Copy link** puts the whole sheet in a link.

The browser saves one sheet. To keep several, keep their links.

## The rules

These are **proved**, in site/src/rules, for every calculation that returns an answer:

- Each day of a divided bill belongs to just one side. Days before the closing are the seller's,
  days after it are the buyer's, and you choose who has the closing day.
- The two parts add up to the bill exactly, and each is within half a cent of what its days are
  worth.
- A prepaid bill credits the seller with the buyer's part, and an unpaid one credits the buyer with
  the seller's part.
- The periods of a repeating bill have no gap or overlap, and reach the seller's last day.
- An offer's lines add up to its proceeds.
- A suggested price yields at least the goal, and no lower price in the chosen step does. One is
  found whenever there is one, unless commissions and fees would take over 90% of the highest price
  that can be entered.

The rest is **only tested**. That includes the length of a month, a quarter or a year of a
repeating bill, which of its later periods count as paid, a loan's daily interest, and that each
line has the right label and section. It also includes all that the page reads, draws, prints,
saves, shares and undoes, and that it doesn't panic.

## What it assumes

- Amounts are US dollars, up to a billion each, and dates run from 2000 to 2099.
- Bills are divided by real calendar days, and not by 30-day months. The seller's part is rounded
  to the nearest cent, with half a cent going up, and the buyer has the rest.
- A repeating bill is carried forward to the closing at the same amount, but never backward. Its
  later periods are unpaid, unless the seller is marked as paying each new one. So if a closing
  slips past the end of a prepaid period, the seller goes from being owed to owing.
- A payoff grows by its daily interest after its good-through date. It doesn't shrink for an
  earlier closing, since a lender refunds that afterward.
- Percentages are of the whole price, before any credits.
- It knows no local rates. The example's are made up, and income tax is left out.

## The code

| In site/src | What's there |
|-|-|
| rules/ | The arithmetic and its claims, with no vars or views |
| desk.stet, sharing.stet | The saved sale, Undo and links |
| views/, editor/ | The panels, and the dialog that edits a line |
| figures.stet, words.stet, house.stet | Number formats, wording, and the house's geometry |

It uses Stet's look, data_table, undo, dialog, tabs, menus, toasts, tooltips and icons. It leaves
out `dialog.confirm` in favor of an `AlertDialog`, since that question didn't stay open when a
shared link was opened over the running page.
