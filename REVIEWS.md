# Reviews

## 2027-01-09, at b22d062

**No bug found.** Five gaps are below, for the owner to decide.

### What was tried

All of it was on the page, in Chromium.

- 300 random groups of 2 to 7 companies, opened as CSV, against a separate model in exact fractions
  that tries every order of purchase. They had up to a trillion shares, the extreme prices, shares
  not for sale, and lots of 1 to 1,000. The three answers and the parent's total profit all agreed.
  Each offer gave control when it was bought, and Undo took it back.
- Twenty priced companies in lots, all holding each other. Opening, picking and buying took seconds.
- Files with wide digits, ▲ for a loss, markup or a line break in a name, the same table twice, a
  closed circle away from the target, and a last row that's cut short.
- Double clicks on Buy, Save and Remove, Ctrl+Z in each dialog, removing the parent, replacing a
  group and getting it back, two tabs, full storage, and the company form at 360 by 740.

Excel, other browsers and a killed browser weren't tried.

### For the owner to decide, worst first

**1. A file's percentages are checked a cell at a time, so their sum can change unannounced.**
README.md gives the rounding, and each cell here keeps to it. Should such a file be refused?

    Company,Issued,Profit,A,B,C
    A,1000001,100,,60%,40%
    B,1000001,100,60%,,40%
    C,1000001,100,60%,40%,

As written, that's a circle with no outside owner, which SPEC.md calls unsolvable. It opens with one
share of each company held outside, and says "A controls C, and earns >99.99% of its profit".

    Company,Issued,Profit,P,S
    P,1000,0
    S,1000,0,100%
    T,9999,100,30.01%,20%

As written, P commands 50.01% of T. It opens as 49.99%, "doesn't control it", with 1 share to buy.

**2. A file that's cut short opens as if it were whole.** Take the group in the ticket on lots, in
the columns that Download writes, and end its last row at `T,10000,5000,1200.50,,100,3000,25`. H's
2,500 shares in T become 25, and K's 1,500 are gone. The page says "Opened", and gives 30.1% and
¥2,521,050, where the whole file gives 46.75% and ¥822,300. Short rows are allowed on purpose, for
sheets made by hand. Should the page say when a row has fewer cells than there are headings?

**3. "The fewest shares" can cost far more than another plan with just as few.** Lots make such ties
more likely. The claim allows any of them, and README.md settles only a tie with the cheapest plan.

    Company,Issued,Profit,Share price (yen),Not for sale,Lot size,P,B,A,K
    P,1000,0
    B,1000,0,900,,100,450
    A,1000,0,90000,,100,450
    K,100000,0,1,,100,45000
    T,10000,0,5000,,100,3000,2100,2100,2100

It offers 100 of A for ¥9,000,000. But 100 of B give control for ¥90,000, and aren't mentioned. With
A listed before B, it offers B. Should a tie go to the cheaper plan?

**4. A yes to "Replace your group?" also covers work that's done after it was asked.** Press New in
one tab, and leave the question open. Rename a company in a second tab, and then answer yes in the
first. The changed group is replaced in both, and only the first tab's Undo brings it back. A form
would have closed. Should the question close too?

**5. "Out of reach" can suggest smaller lots where no lot size would help.** P has 1,050 shares in
lots of 100. It holds 400 of T's 1,000, and X holds the other 600. None of X's shares is for sale.
The advice ends "or the lots be smaller", though the only lots are the parent's own.

## 2027-01-09, second review, at 246b0de

**One bug found,** which needs an unusual input. Four more gaps are below it, for the owner to decide.

### What was tried

All of it was on the released site, in Chromium, and where the first review hadn't looked.

- Four sessions of 700 random steps: adding, editing and removing companies, holdings, picks, buying,
  sorting, Undo, Redo and reloads. After each step, the picks, the first two answers, both tables and
  the arrows agreed with a separate model in exact fractions. So did the chains and the printed
  equations whenever they showed, and each of the 100 offers that were bought kept its promise.
- The browser killed from 0 to 2 seconds after a save, Back to a page whose group another tab had
  changed, and a tab left open on the release before lots. No saved work was lost. With storage
  blocked or full, the page said that it couldn't save.
- 770 awkward names, typed in the form, downloaded and opened again. All came back the same.
- Odd numbers in forms and files, a row of totals, and files in Shift JIS and UTF-16, which are refused.
- Japanese composition, a held Enter, the slider by keys, dragging from a card, taps on a phone, and
  double clicks on the percentages, including one that lay just where the form's Remove appears.
- The pages of the Holdings table, and typing a holding with 380 of them (about 0.4 s a key).

Excel and other browsers still haven't been tried.

### The bug

**A footnote mark after a figure is read as one more digit, without a word.** A figure that's copied
from a report can carry one. Open this file:

    Company,Issued,Profit,P
    P,1000,0
    T,10000,500,600¹

P holds 600 of 10,000 shares. So the right answer is 6%, no control and 4,401 shares to buy, or else
a refusal of the cell, like that of `600*`. Nobody who writes 600¹ means 6,001.

The page says "Opened", gives P 6,001 shares, and says "P controls T, and earns 60.01% of its
profit", with nothing to buy. `600①` does the same.

The company form does it too. It saves a profit of `5000¹` as 50,001, issued shares of `10000¹` as
100,001, a price of `1200²` as ¥12,002 and a lot size of `10²` as 102. The holding form also reads
`600¹` as 6,001, but shows that count before you save.

### For the owner to decide, worst first

These are numbered on from the first review's, which are still open.

**6. Undo also takes back any picks that were made since the change.** In "A trading house", set
Kaiyo Trading's holding in Hokuto Steel to 40%, and then pick Kita Mining as the target, which gives
20.8%. Press Undo to compare. The figure becomes 52.04%, because the target has gone back to Tsubame
Motors, and only the changed names say so. Kita Mining's is 28.6%. Should Undo keep the question?

**7. Gap 1 reaches "Not for sale" too, and can bring back the offer of one share of a joint venture.**
T has 1,000,001 shares, and P holds 50%. Type 50% for "Not for sale" in T's form. Both are rounded
down, which leaves one share for sale, and the third answer is to buy it. The form gives the count
that's not for sale, but not the share that's left over. Should it?

**8. A sheet's row of totals opens as a company.** It becomes the target, which is easy to notice.
But it's also counted in P's total profit, which is ¥580m here in place of ¥400m. Should it be refused?

    Company,Issued,Profit,P
    P,1000,100
    T,1000,500,600
    Total,2000,600,600

**9. A percentage with more than six decimals is refused, and the reason isn't given.** For
`33.3333333%`, in a form or a file, the page says "Type a whole number of shares, or a percentage such
as 25%." README.md doesn't give that limit either. Should it be rounded, or the limit be named?
