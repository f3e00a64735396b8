// Says what the figures mean, and what they leave out.
pub view Method() {
  <aside class="register method">
    <header><h2>"How it’s worked out"</h2></header>
    <dl>
      <dt data-lens="profit">"Profit multiplies"</dt>
      <dd>
        "60% of a company that holds 60% of another is 36%. Every chain and every lap of a circle is added in, as an exact fraction. Profit is counted once, when it first reaches the parent."
      </dd>
      <dt data-lens="votes">"Votes are all or nothing"</dt>
      <dd>
        "The parent casts every vote of a company that it controls, and none of one that it doesn’t. Control takes more than half of the issued shares, so exactly half is never enough."
      </dd>
      <dt data-lens="takeover">"Only outsiders sell"</dt>
      <dd>
        "Shares that no company here holds belong to outsiders. The parent can buy those that are for sale, in the target or in the companies that hold it, and in whole lots if there’s a lot size. The cheapest plan buys only where there’s a price, and takes that price for any number of shares."
      </dd>
      <dt>"What’s left out"</dt>
      <dd>
        "Each share has one vote. Share classes, voting agreements, tax, and laws that suspend the votes of mutual holdings play no part. Your figures stay in this browser."
      </dd>
    </dl>
  </aside>
}
