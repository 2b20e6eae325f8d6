// The bar along the bottom, which keeps the client's totals and any imbalance in sight.
import icons { Icon }
import ../books/money { show }
import ../results

pub view FooterBar(children: view()) {
  <footer>children()</footer>
}

pub view ClientTotals() {
  totals = results.client_totals

  <div class="totals">
    <dl>
      <div><dt>"Client's debits"</dt><dd class="amount">{show(totals.debits)}</dd></div>
      <div><dt>"Client's credits"</dt><dd class="amount">{show(totals.credits)}</dd></div>
    </dl>
    <p role="status" class="verdict" class.uneven={not totals.is_balanced()}>
      <Icon name={if totals.is_balanced() { icons.equal } else { icons.equal_not }}/>
      {totals.verdict()}
    </p>
  </div>
}
