# Who Owns How Much

This is an ownership calculator for companies that hold each other's shares. You enter a group, and
pick a parent and a target. The page gives three answers: the parent's exact share of the target's
profit, the votes that it commands there, and what it would have to buy to gain control.

## Running it

It's a web page with no server, written in Stet. Stet's pages are experimental, and this one has
only been tried in Chromium.

    stet run --watch    # serves it at http://127.0.0.1:8080, with Node 22.15 or later
    stet test           # runs the tests
    stet prove          # proves the claims
    stet release        # writes the site to site/dist

The page opens on an example. To enter your own group, press **New**, add each company, and then add
the holdings. Or open a file, as below.

## An example

Save this as group.csv, and open it with **Open CSV**.

    Company,Issued,Profit,Share price (yen),Kaiyo,Minato,Tsubame
    Kaiyo,1000,100,,,,
    Minato,1000,200,500,450,,200
    Tsubame,1000,900,800,300,400,

Each row is a company, and the last three columns give the shares that each owner holds in it. So
Kaiyo holds 45% of Minato and 30% of Tsubame. Minato holds 40% of Tsubame, which holds 20% of Minato,
and that makes a circle. The first company is the parent, and the last is the target.

- **The share of profit is 52.17%,** or exactly 12/23, which is ¥470m of Tsubame's ¥900m. Kaiyo gets
  30% directly, 18% through Minato, and 4.17% more as profit goes round the circle.
- **The votes commanded are 30%,** which isn't control. Kaiyo doesn't control Minato, so it casts none
  of Minato's votes.
- **The cost of control is ¥25,500,** for 51 shares in Minato. Those give Kaiyo a majority there, and
  so 70% of the votes in Tsubame. Buying directly would take 201 shares, for ¥160,800.

Click an answer to see its working, or a percentage in the diagram to change that holding.

## How far to trust it

This part says how [the rules](#the-rules) are checked.

### What's proved

These hold for every group, parent and target. They're about the figures that the page is given to
show. No proof says that the page never stops with an error.

- **A change** does just what it's meant to, and a refused one does nothing. No change puts a
  company over its issued shares. A holding or a purchase is refused just when it breaks a rule.
- **The picks** stay on the same two companies through a change, unless one is removed. Given the
  step to retrace, Undo and Redo choose the picks by their rule.
- **Control** follows its rule, so exactly half is never control. That decides each company's votes
  and standing, each voter's side, a preview's verdict, and which sentence goes under the headline.
- **A group is called unsolvable** just when some of its companies hold every share in each other.
- **The arithmetic is exact** for fractions, costs, and the parent's part of each profit and their
  total. Profits are rounded to the nearest million. A percentage reads "0%", "50%" or "100%" just
  when it's exactly that, and "<50%" and ">50%" are never on the wrong side.
- **Terms of sale** change no share of profit, no votes and no control.
- **No plan beats those on offer.** None beats the cheapest or the fewest shares by their rules, and
  if there's no cheapest, then no priced plan gives control. Buying directly takes the fewest lots
  that give control, and is offered just when they're for sale.
- **The offers** are in whole lots, and the right one comes first. None is left out, listed twice or
  called what it isn't. Each promises the share of profit that buying it gives, and the change in
  total profit. It has a total just when its prices are known.
- **"Out of reach"** means that no plan gives control, and there's nothing to buy just when the
  parent has control. The prices that are named as missing are just those in the rule.
- **A file's percentages** are refused for their rounding just as the rules say, singly and in their
  sums. So a group that passes has the control and the solvability that were written. A percentage
  over 100% is never taken for a count that fits, in a file or a form.
- **The companies for the diagram** are chosen just as its rule says.
- **Your study is saved over** only after a change, a pick, Undo, Redo or your yes, or after finding
  that it isn't your own work. One that's found to be unreadable is on offer until you dismiss it,
  and is kept after that.

### What's checked on each call

These checks are proved to be right, but not to pass. If one failed, the page would show an error in
place of the figure.

- Effective shares are fractions from 0 to 1 that satisfy every company's ownership equation. The
  solver that finds them isn't proved.
- The cheapest plan and the one with the fewest shares buy only what's for sale, and do give control.
  The cheapest buys only where there's a price.

A saved study is checked as it's read, and is set aside if its holdings or picks break the rules.

### What's only tested

- **All that the page draws, says and does** is only tested, including what each button asks for.
  Tests compare its answers, cards, tables, offers and previews with the rules on 190 groups.
- **Reading figures, names and CSV** is only tested. So are which holding a cell stands for, that
  every file gets the check on its sums, and the limit or the name that a refusal gives. Tests try
  every assigned character as a digit, every name of four from fifteen letters, spaces and marks,
  20,000 files of percentages, and downloads cut at every place.
- **The working** is compared with slow models. They cover the solver on up to 20 companies, plans
  and their order of purchase on ten, the listed chains on nine, and the named circles on six. On 200
  groups, no price that isn't named as missing could lower the cost.
- **Saving and Undo** are otherwise only tested. That covers which step is retraced, over 600 random
  moves, telling your work from an example, finding and storing an unreadable study, and every way of
  saving against another tab. No test kills the browser or runs Excel.
- **The details of display** are only tested. They are lowest terms, digits, the order of the later
  offers, what's blamed for "Out of reach", the lit holdings, and the diagram's layout and zoom.

Speed is measured by hand. With 20 priced companies all holding each other, the slowest pick that
was found took 1.1 s in Chromium, and lots made it no slower. A busy machine has taken 1.6 s.

## The rules

### Companies and holdings

- A group has up to 20 companies, since the search for a plan can double with each one.
- A company has up to a trillion shares, and a profit in whole millions of yen. Each share has one
  vote. Share classes and treasury shares aren't modeled, and a company can't hold itself.
- Shares that no company holds belong to outsiders, and a removed company's holdings become shares
  for sale. A company's holdings and its shares not for sale can't exceed its issued shares.
- A holding is a count of shares, or a percentage up to 100%, which is rounded down to whole shares.
  Its form shows the effect before you save.
- A company has three optional terms of sale.
  - Its **share price** is from ¥0.01 to ¥100,000,000, with two decimals at most, and holds for any
    number of shares. A blank is unknown, and never free.
  - **Not for sale** counts the outside shares that can't be bought, and is typed as a holding is.
    The form says how many that leaves for sale.
  - Its **lot size** is a whole number from 1 to 1,000, and a blank means 1.

### Profit and votes

- The effective share is the part of a company's own profit that reaches the parent, if every company
  passes on all that it gets. Profit is counted once, when it first arrives, so a subsidiary's shares
  in the parent don't raise the figure. A loss is shared in the same way, and the page then says that
  the parent bears it.
- Control takes more than half of the issued shares. The parent casts its own votes and all those of
  the companies that it controls, so companies in a circle can't vote each other in. The votes of
  mutual holdings count, though company law suspends some.
- A circle with no outside owner makes the whole group unsolvable, even if it doesn't touch the
  target, since it's a slip that has to be put right. Votes are still traced.
- Percentages are shown to two decimals, but are never rounded to 0%, 50% or 100%. One vote over half
  shows as ">50%".

### What to buy

- Only outsiders sell, and the parent can't buy its own shares. Shares that are not for sale still
  count as outsiders' for profit, votes and circles.
- Every purchase is in whole lots, though a holding needn't be. Plans are compared once they're
  rounded up, and shares that don't fill a lot can't be bought, even if that puts control out of
  reach. Lots, and the votes that are short, are shown only where a lot is more than one share.
- Up to three plans are offered, and the first two may mean winning one of the target's holders.
  - **The cheapest** buys only where there's a price, and on equal cost has the fewest shares.
  - **The fewest shares** buys as few as any plan can. In a tie with the cheapest, it's that plan.
  - **Buying directly** buys in the target alone.
- A plan that's several of those is offered once, and lists its purchases in the order in which they
  take effect. The third answer and the diagram give the cheapest, or else the fewest shares.
- An offer has no total if one of its prices is missing. Its change in the parent's total profit is
  worked out exactly and then rounded, with half a million going away from zero. That's left out if
  the group is unsolvable before or after.
- A price is named as missing if its company has shares for sale, and is the target or has a chain of
  holdings to it, with neither the parent nor a controlled company anywhere on the chain. That's so
  even if control is out of reach, or the shares don't fill a lot. "Cost of control" then says that
  it may be less.

### The question and the diagram

- Pick the two companies in the headline, where neither list offers the other's pick, or click a card
  to make it the target. The swap button, or the parent's card, swaps the two.
- In a group of more than eight, the diagram starts with the parent, the target, each company that
  has a chain to the target that avoids the parent, and the holdings among those. It says how many
  are left out, but the figures and tables always cover them all.
- **Whole group** draws the rest. That switch lasts until a reload, and isn't a step for Undo.
- A drawing starts at the top of its frame, and starts over when other companies are drawn. On a
  phone its cards start at full size, so drag it or press **Show all**.

### Saving and Undo

- The browser keeps one group, so the page asks before New, an example or a file replaces yours.
- Tabs share the group and the question. When another tab changes the group, any form closes.
- Undo reverses the last 200 changes, until you reload or another tab changes the group.
- Undo and Redo keep the two picks. They bring back the step's own only when the whole group is
  replaced, a picked company would be gone, or the company that comes back was picked when it went.
  For Redo, those are the picks as they were when you pressed Undo.
- If your saved study can't be read, every tab has a notice that offers its exact text, until you
  dismiss it. If another is lost meanwhile, the notice offers both. The browser keeps them even
  afterwards, under the key "unread".

### Files

- A file is CSV in UTF-8, and has at most 1,000,000 bytes. **Download** writes one.
- Its first three headings are those that Download writes, or "Issued" and "Profit" for short. "Share
  price (yen)", "Not for sale" and "Lot size" may be anywhere after those, or left out. If a company
  has one of those three names and no "Held by" column, the column is its holdings, as in older files.
- Blank rows don't count, and short rows are filled out with blanks. But a file is refused as cut
  short if its last row has fewer cells than its headings, and no line break after it. So a download
  that's cut after its headings is refused, or opens as the same group.
- A file is refused if rounding one percentage down would lose 0.01 of a point or more, turn more
  than half into half or less, or turn some shares into none.
- It's also refused if rounding would change what the percentages add up to. The notice names the
  company whose shares are at fault, and asks for counts. There are three cases.
  - A company's holdings, alone or with its shares not for sale, come to all its shares or more as
    written, but to fewer once rounded.
  - One company controls another as written, but doesn't once rounded.
  - The group is unsolvable as written, but isn't once rounded. This goes beyond the first case only
    where holdings are written as more than all of a company's shares.

### Figures and names, in a form or a file

- A comma in a figure only ever separates thousands, so `0,600` is 600.
- Only ordinary and full-width digits are digits. A figure with a raised, lowered or circled one,
  such as a footnote mark, is refused.
- Mistakes are refused one at a time. A company's form checks its figures in order, and its name
  last. A file checks its first three columns, and then each row's holdings, price, lot size and
  shares not for sale.
- A name is refused if it's blank, has over 40 characters, or is another company's. For that, and to
  match an owner's column, a run of spaces counts as one, characters with no width count as nothing,
  and neither case nor full width matters. Accents count, and so do letters that merely look alike,
  such as a Latin and a Cyrillic "a".
- A study that was saved with blank or matching names still opens. Until they're put right, its
  download won't open, and a company's form is refused if its name is blank or an earlier company's.
- A zero-width space is a blank in a file's holding, but is refused as a price or any other term.

## Limits

- Of plans that tie for the fewest shares, a dearer one may be offered.
- A yes to "Replace your group?" also covers another tab's later changes.
- "Out of reach" may advise smaller lots where none would help.
- A sheet's row of totals opens as a company.
- A percentage has six decimals at most.
- Four kinds of cut in a file can't be noticed.
  - A cut in the last column may shorten or blank its figure. A download's last cell is always blank.
  - A cut between rows is missed if no company that was lost has a column. In a download, all do.
  - A cut in the headings, before any owner's column, may open as an empty group.
  - A cut in the last row is missed once an editor has added a line break after it.

## The code

| In site/src | |
|-|-|
| rules/ | The group, names, control, effective shares, rounding and plans, with their claims. The files named `_proof` never run |
| layout/ | Where the diagram's cards, lines and labels go, and how it sits in its frame |
| desk.stet | What's on show, and what the views can do to it |
| history.stet, saving.stet, unread.stet | Undo and Redo, the study that tabs share, and the saves that couldn't be read |
| files.stet, sheet.stet | Opening and downloading, and the CSV format |
| reading.stet, words.stet | A company's figures from a form or a file, and the page's sentences |
| views/ | The parts of the page, each beside its own styles |
| *.tests | The tests, with a file for each subject. They share page_helpers.tests and rules/helpers.tests |

It uses Stet's look, data_table, zoomable, undo, uploads, icons, dialog, toasts, tabs, menus,
tooltips and shortcuts. It leaves out four parts that might have fitted.

- It has no combobox, since a plain select is enough for 20 companies.
- It has no data_table grid, since a form has room to preview a change and to say why one is refused.
- It has no tree_view, since a group with circles and joint owners isn't a tree.
- It has no panes, since the diagram and its panel line up with the answers, and stack on a phone.
