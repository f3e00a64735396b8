# Reviews

## 2027-01-09, at b22d062

**No bug found.** Five gaps are below, for the owner to decide.

### What was tried

All of it was on the page, in Chromium.

- 300 random groups of 2 to 7 companies, opened as CSV, against a separate model in exact fractions
  that tries every order of purchase. They had up to a trillion shares, the extreme prices, shares
  not for sale, and lots of 1 to 1,000. The three answers and the parent's total profit all agreed.
  Each offer gave control when it was bought, and Undo took it back.
- Twenty priced companies in lots, all holding each other. Opening, picking and buying took seconds.
- Files with wide digits, ▲ for a loss, markup or a line break in a name, the same table twice, a
  closed circle away from the target, and a last row that's cut short.
- Double clicks on Buy, Save and Remove, Ctrl+Z in each dialog, removing the parent, replacing a
  group and getting it back, two tabs, full storage, and the company form at 360 by 740.

Excel, other browsers and a killed browser weren't tried.

### For the owner to decide, worst first

**1. A file's percentages are checked a cell at a time, so their sum can change unannounced.**
README.md gives the rounding, and each cell here keeps to it. Should such a file be refused?

    Company,Issued,Profit,A,B,C
    A,1000001,100,,60%,40%
    B,1000001,100,60%,,40%
    C,1000001,100,60%,40%,

As written, that's a circle with no outside owner, which SPEC.md calls unsolvable. It opens with one
share of each company held outside, and says "A controls C, and earns >99.99% of its profit".

    Company,Issued,Profit,P,S
    P,1000,0
    S,1000,0,100%
    T,9999,100,30.01%,20%

As written, P commands 50.01% of T. It opens as 49.99%, "doesn't control it", with 1 share to buy.

**2. A file that's cut short opens as if it were whole.** Take the group in the ticket on lots, in
the columns that Download writes, and end its last row at `T,10000,5000,1200.50,,100,3000,25`. H's
2,500 shares in T become 25, and K's 1,500 are gone. The page says "Opened", and gives 30.1% and
¥2,521,050, where the whole file gives 46.75% and ¥822,300. Short rows are allowed on purpose, for
sheets made by hand. Should the page say when a row has fewer cells than there are headings?

**3. "The fewest shares" can cost far more than another plan with just as few.** Lots make such ties
more likely. The claim allows any of them, and README.md settles only a tie with the cheapest plan.

    Company,Issued,Profit,Share price (yen),Not for sale,Lot size,P,B,A,K
    P,1000,0
    B,1000,0,900,,100,450
    A,1000,0,90000,,100,450
    K,100000,0,1,,100,45000
    T,10000,0,5000,,100,3000,2100,2100,2100

It offers 100 of A for ¥9,000,000. But 100 of B give control for ¥90,000, and aren't mentioned. With
A listed before B, it offers B. Should a tie go to the cheaper plan?

**4. A yes to "Replace your group?" also covers work that's done after it was asked.** Press New in
one tab, and leave the question open. Rename a company in a second tab, and then answer yes in the
first. The changed group is replaced in both, and only the first tab's Undo brings it back. A form
would have closed. Should the question close too?

**5. "Out of reach" can suggest smaller lots where no lot size would help.** P has 1,050 shares in
lots of 100. It holds 400 of T's 1,000, and X holds the other 600. None of X's shares is for sale.
The advice ends "or the lots be smaller", though the only lots are the parent's own.
