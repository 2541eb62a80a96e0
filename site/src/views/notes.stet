pub view Notes() {
  <footer>
    <div>
      <h2>"How costs are counted"</h2>
      <p>
        "The total is what the sender handed over, less what arrived, valued at that day’s "
        "midmarket rate and rounded once to the cent. The fee is one part, and the markup is the rest."
      </p>
    </div>
    <div>
      <h2>"Losses and break-evens"</h2>
      <p>
        "A loss is the part of a cost that the cheapest method offered there that day would have "
        "saved. It isn’t always a mistake, since a family may have no account or phone. "
        "Break-evens compare costs before rounding, so quotes near one can tie."
      </p>
    </div>
    <div>
      <h2>"The records"</h2>
      <p>
        "Every customer, fee and rate here is invented. Totals are in US dollars, and money in "
        "another currency is converted before it’s added to them."
      </p>
    </div>
  </footer>
}
