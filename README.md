# Who Owns How Much

An ownership calculator for companies that hold each other's shares. Pick a parent and a target, and
it gives three answers: the parent's exact share of the target's profit, the votes that it commands
there, and what control would cost, in yen or else in outside shares.

It's a web page with no server, written in Stet. Stet's pages are experimental, and this one has
only been tried in Chromium.

    stet run --watch    # serves it at http://127.0.0.1:8080, with Node 22.15 or later
    stet test
    stet prove
    stet release        # writes the site to site/dist

## Using it

- Pick the two companies in the headline, or click a card in the diagram to make it the target.
  Neither list offers the other's pick. The swap button, or the parent's card, swaps the two.
- In a group of more than eight, the diagram starts with the parent, the target, each company that
  has a chain of holdings to the target that doesn't pass through the parent, and every holding
  among those. It says how many are left out, and **Whole group** draws them too. That switch lasts
  until a reload, and isn't a step for Undo. The figures and tables always cover the whole group.
- A drawing starts at the top of its frame, and starts over when other companies are drawn. On a
  phone it starts with its cards at full size, so drag it to see the rest, or press **Show all**.
- Click an answer to see its working: the chains and equations, who casts the votes, or what to buy.
- Click a percentage in the diagram to change that holding. The form shows the effect before you
  save. You can type shares, or a percentage, which is rounded down to whole shares. One over 100%
  is refused.
- In a form or a file, only ordinary and full-width digits are digits. A figure with a raised,
  lowered or circled one, such as a footnote mark, is refused.
- A name is refused if it's blank, or is another company's. When names are compared, in a form or in
  a file's rows and headings, a run of spaces counts as one, characters with no width count as
  nothing, and neither case nor full width matters. A name that has nothing else is blank. Accents
  count, and letters that merely look alike, such as a Latin and a Cyrillic "a", are left alone.
- A study that was saved with such names still opens. But until they're put right, its download is
  refused, and so is the form of a company whose name is blank or is an earlier company's.
- A company's form has three optional figures. A blank **share price** is unknown, and never free.
  **Not for sale** counts the outside shares that can't be bought, and is typed as a holding is. The
  form says how many that leaves for sale. A change is refused if the holdings and those shares would
  exceed the issued shares. A removed company's holdings become shares for sale. **Lot size** is a
  whole number from 1 to 1,000, and blank means 1.
- **New** starts a group of your own. It's kept in the browser, and Undo reverses the last 200
  changes, until you reload or another tab changes the group. The browser keeps one group, so the
  page asks before New, an example or a file takes the place of yours.
- Undo and Redo keep the two companies that are picked. They bring back the step's own picks only
  when the whole group is replaced, a picked company would be gone, or the company that comes back
  was picked when it went. For Redo, those are the picks as they were when you pressed Undo.
- Tabs share the group and the question. A form closes if another tab changes the group.
- If your saved study can't be read, a notice says so and offers its text, exactly as it was stored.
  The notice stays, in every tab, until you dismiss it. The browser keeps the text even then, under
  the key "unread". If another is lost meanwhile, the notice offers both.
- **Download** writes a CSV with a row for each company and a column for each owner, and
  **Open CSV** reads one, in UTF-8. Its first three headings have to be those that Download writes,
  or "Issued" and "Profit" for short. "Share price (yen)", "Not for sale" and "Lot size" may be
  anywhere after those, or left out. If a company has one of those three names and no "Held by"
  column, the column is its holdings, as it was in older files.
- A file is refused as cut short if its last row has fewer cells than its row of headings, and no
  line break after it. If it's whole, a line break at the end opens it. Other short rows are filled
  out with blanks, and blank rows don't count. A file from Download that's cut anywhere after its
  headings is refused, or opens as the same group. These cuts can't be noticed:
  - One in the last column, as when `2500` there becomes `25` or a blank. A download's last cell is
    always blank.
  - One between rows, if no company that was lost has a column. In a download, every company has one.
  - One in the row of headings, before any owner's column. That may open as an empty group.
  - One in the last row, once an editor or a spreadsheet has added a line break after it.
- A file's percentages, held or not for sale, are rounded down too. The file is refused if one of
  them is over 100%, or if rounding it would lose 0.01 of a point or more, turn more than half into
  half or less, or turn some shares into none.
- It's also refused if rounding would change what they add up to. The notice names the company whose
  shares are at fault, and asks for counts. There are three cases:
  - A company's holdings, alone or with its shares not for sale, come to all its shares or more as
    written, but to fewer once rounded.
  - Any company controls another as written, but doesn't once rounded.
  - The group is unsolvable as written, but isn't once rounded. The first case covers this, unless a
    company's holdings are written as more than all its shares.

A group has up to 20 companies, since the search for a plan can double with each one. A company has up
to a trillion shares, and its profit is in whole millions of yen. A price is from ¥0.01 to
¥100,000,000, with two decimals at most, and holds for any number of shares.

A comma in a figure only ever separates thousands, so `0,600` is 600. A file has at most 1,000,000
bytes.

## Limits

- Of plans that tie for the fewest shares, a dearer one may be offered.
- A yes to "Replace your group?" also covers another tab's later changes.
- "Out of reach" may advise smaller lots where none would help.
- A sheet's row of totals opens as a company.
- A percentage has six decimals at most.

## What the figures mean

The brief leaves these open, and this is how they're settled.

- **The effective share** is the part of a company's own profit that reaches the parent, if every
  company passes on all that it gets. Profit is counted once, when it first reaches the parent. So a
  subsidiary's shares in the parent don't raise the figure, and it never passes 100%. A loss is
  shared in the same way, and the sentence under the headline then says that the parent bears it.
- **Control** takes more than half of the issued shares. The parent casts its own votes and all
  those of the companies that it controls. Each share has one vote, and the votes of mutual holdings
  count, though company law suspends some. Share classes and treasury shares aren't modeled.
- **Only outsiders sell,** and no plan buys their shares that are not for sale. Those still count as
  outsiders' for profit, votes and circles.
- **Every purchase is in whole lots,** though the holding that it leaves needn't be, nor any count
  that you type. Plans are compared by what they buy once it's rounded up, so a lot size can change
  which is the cheapest or has the fewest shares. Shares for sale that don't fill a lot can't be
  bought, even if that puts control out of reach.
- **Lots are shown only where a lot is more than one share.** There the working for buying directly
  also gives the votes that are short, which otherwise are just the shares to buy.
- **There are up to three plans:** the cheapest, the fewest shares, and buying in the target alone.
  The first two may mean winning one of its holders. The cheapest buys only in companies that have
  a price, and on equal cost has the fewest shares. The third answer and the diagram give the
  cheapest, or the fewest shares if there's none.
- **A plan that's several of those is offered once.** If no plan has fewer shares than the cheapest,
  then it's also the one with the fewest, and a dearer one with as many isn't offered in that place.
- **An offer's costs** are exact, and it has no total if a price is missing. Its change in the
  parent's total profit is worked out exactly and then rounded, with half a million going away from
  zero. That's left out if the group is unsolvable before or after.
- **A price is named as missing** if the company has shares for sale, and is the target or has a
  chain of holdings to it, with neither the parent nor a controlled company anywhere on the chain.
  "Cost of control" then says that it may be less. They're named even if control is out of reach,
  or if the company's shares for sale don't fill a lot.
- **A circle with no outside owner** makes the whole group unsolvable, even if it doesn't touch the
  target, since it's a slip in the figures that has to be put right. Votes are still traced.
- **Percentages** are rounded to two decimals, but never to 0%, 50% or 100%. One vote over half
  shows as ">50%".

## The rules, and how they're kept

### Proved, for every group, parent and target

The proofs are about the figures that the page is given to show. What it then draws and says, and
what each button asks for, are only tested. So are reading the numbers in a form or a file, and
writing out digits. No proof says that the page never stops with an error.

**Changing the group**

- A company's holdings and its shares not for sale never exceed its issued shares. A holding is
  refused just when they would, or when a company would hold itself. The limit that a refusal gives
  is only tested.
- Adding, editing or removing a company, setting a holding and buying shares each do just that and
  nothing else. A refused change changes nothing. The parent and the target stay the same unless one
  is removed. Which names are refused is only tested.
- Undoing or redoing a holding, a purchase or an edit to a company never changes the parent or the
  target. Nor does undoing or redoing an addition or a removal, unless the company that goes is
  picked, or the one that comes back was. Which step is undone, and which company it added or
  removed, are only tested.
- Buying is refused just when it would take part of a lot, a share that isn't for sale, or one of the
  parent's own.
- Prices, shares not for sale and lot sizes change no share of profit, no votes and no control.

**Votes and profit**

- A company is controlled just when the parent's side has more votes in it than everyone else
  together, so exactly half is never control. Companies in a circle can't vote each other in.
- That same rule decides each company's votes and standing, the verdict in a holding's preview, the
  side that each of the target's voters is on, and which sentence goes under the headline.
- A group is unsolvable just when some of its companies hold every share in each other. Naming the
  members of that circle is only tested.
- Fractions are added, multiplied and compared exactly. The parent's part of a company's profit is
  its share times that profit, and its total is the exact sum of those parts. Rounding one of these
  gives the nearest million.
- A percentage reads "0%", "50%" or "100%" just when it's exactly that. "<50%" is only ever shown
  for less than half, and ">50%" for more.

**What to buy,** where every plan is in whole lots of shares that are for sale

- Every purchase that's offered is a whole number of its company's lots.
- Buying directly takes the fewest lots that cover the votes that are short. Those give control, and
  fewer lots don't. It's offered just when that many shares are for sale.
- Among plans that buy only where there's a price, none gives control for less than the cheapest, or
  for as much with fewer shares. If there's no cheapest plan, then none of them gives control.
- No plan gives control with fewer shares than the one that's called the fewest. Another may have
  just as few, and cost less.
- "Out of reach" means that no plan gives control. There's nothing to buy just when the parent has
  control.
- The first offer is the cheapest plan if there is one, and otherwise has the fewest shares. None of
  the three is left out, listed twice or called what it isn't. The order of the rest is only tested.
- A cost is exactly the shares times their prices. An offer has a total just when all that it buys
  has a price.
- The prices that are named as missing are just those that "What the figures mean" describes.
- The share of profit that an offer promises is the one that you get by buying it. Its change in the
  parent's total profit is the exact difference, to the nearest million.

**Files, the diagram and saving**

- A percentage in a file, taken alone, is refused for its rounding just as "Using it" says. Otherwise
  it gives more than half of the shares just when it's over 50%, and none just when it's 0%.
- What's rounded off each percentage is known exactly. Given that, the check on their sums refuses a
  group just in the three cases under "Using it". So in one that passes, every company controls the
  same companies as written, and the group is unsolvable just if it was as written. Which holding a
  cell stands for, that every file gets that check, and the name in the notice are only tested.
- A percentage over 100% is never taken for a count that fits, in a file or a form.
- The companies that are chosen for the diagram are just those that "Using it" describes.
- Once a saved study is found to be unreadable, its text is on offer until you dismiss it, and is
  kept after that. Finding such a study, and storing its text, are only tested.
- The page saves over your study only after a change, a pick, Undo, Redo or your yes, or after
  finding that none of it is your own work. Telling your work from an example is only tested, and so
  is keeping tabs from saving over each other. A yes replaces the group as it is when you answer,
  even if another tab has changed it since you were asked.

### Checked on every call

The checks are proved to be right, but not to pass. If one failed, the page would show an error in
place of the figure.

- Effective shares are exact fractions from 0 to 1 that satisfy every company's ownership equation.
  The solver that finds them isn't proved.
- The cheapest plan and the one with the fewest shares buy only shares that are for sale, and do give
  control. The cheapest buys only where there's a price.

A saved study is checked as it's read, and is set aside if its holdings or picks break these rules.

### Only tested

- The solver's answers match paying the profit round and round, on groups of up to 20 companies.
- A plan lists its purchases in the order in which they take effect. Plans are also compared with
  trying every purchase, for every parent and target, on groups of up to ten companies, with
  lots and without.
- A price that isn't named as missing couldn't lower the cost, on 200 groups.
- The circles that are named match trying every set of companies, on groups of up to six.
- The chains that are listed match the eight largest of every chain, on groups of up to nine.
- Which files of percentages open matches a model that doesn't round, on 20,000 files.
- Which names are blank or the same, on every run of four from fifteen letters, spaces and marks.
- A download that's cut short never opens as another group. Random ones are cut at every place.
- Only ordinary and full-width digits are read as digits. Each character that Unicode assigns is
  tried in each kind of field.
- The picks after Undo and Redo match a model, over 600 random changes, picks, Undos and Redos.
- Which holdings are lit, that a fraction is in its lowest terms, the digits of other percentages,
  reading numbers and CSV, and the diagram's layout and zoom.
- That no answer, working or table changes with the companies that are drawn.
- All that the page shows and does, including saving and Undo. Besides examples worked by hand, page
  tests compare its answers, cards, tables, voters, offers and previews with the rules on 190 groups.
  Every way of saving is tried against another tab. No test kills the browser or runs Excel.

Speed is measured by hand. With 20 priced companies all holding each other, the slowest pick that
was found took 1.1 s in Chromium, and lots made it no slower. A busy machine has taken 1.6 s.

## The code

| In site/src | |
|-|-|
| rules/ | The group, fractions, control, effective shares, lots, purchases and offers, with their claims. The files named `_proof` never run |
| layout/ | Where the diagram's cards, lines and labels go, and how it sits in its frame |
| desk.stet, unread.stet | The state, its saving and Undo, and the saves that couldn't be read |
| views/ | The parts of the page, each beside its own styles |
| words.stet, sheet.stet, files.stet | Sentences, the CSV format, and opening and downloading |

It uses Stet's look, data_table, zoomable, undo, uploads, icons, dialog, toasts, tabs, menus,
tooltips and shortcuts. It leaves out four parts that might have fitted:

- combobox, since a plain select is enough for 20 companies.
- data_table's grid, since a form has room to preview a change and to say why one is refused.
- tree_view, since a group with circles and joint owners isn't a tree.
- panes, since the diagram and its panel line up with the three answers, and stack on a phone.
