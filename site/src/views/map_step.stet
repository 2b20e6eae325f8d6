// Step 3: each account is given its categories, by a rule or by hand.
import ../results
import ./accounts_table { AccountsTable }
import ./footer_bar { ClientTotals, FooterBar }
import ./waiting_list { WaitingList }

pub view MapStep() {
  <hgroup>
    <h1>"Map the accounts"</h1>
    <p>"The rule with the strongest rank places each account, unless you place it by hand."</p>
  </hgroup>
  if not results.waiting.is_empty() { <WaitingList waiting={results.waiting}/> }
  <section class="panel">
    <AccountsTable/>
  </section>
  <FooterBar>
    <ClientTotals/>
  </FooterBar>
}
