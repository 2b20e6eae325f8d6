// Step 3: each account is given its categories, by a rule or by hand.
import icons { Icon }
import widgets/tabs
import ../mapping/rules { Rule }
import ../results
import ../wizard
import ./accounts_table { AccountsTable }
import ./footer_bar { ClientTotals, FooterBar }
import ./rule_dialog { RuleDialog }
import ./rules_table { RulesTable }
import ./waiting_list { WaitingList }

pub view MapStep() {
  <hgroup>
    <h1>"Map the accounts"</h1>
    <p>"The rule with the strongest rank places each account, unless you place it by hand."</p>
  </hgroup>
  if not results.waiting.is_empty() { <WaitingList waiting={results.waiting}/> }
  <AccountsAndRules/>
  <FooterBar>
    <ClientTotals/>
    <div class="row">
      if not results.waiting.is_empty() {
        <span class="warning">"{results.waiting.size} still waiting"</span>
      }
      <button
        class="primary"
        disabled={not wizard.is_open(:export)}
        on.click={wizard.go_to(:export)}
      >
        "See the balances"<Icon name={icons.arrow_right}/>
      </button>
    </div>
  </FooterBar>
}

table Listing | label: Str {
  accounts    | "Accounts"
  rules       | "Rules"
}

type RuleForm = closed | open(Rule?)

view AccountsAndRules() {
  var listing = Listing.accounts
  var form = RuleForm.closed

  <section class="panel">
    <header>
      <tabs.Tabs
        id="listing"
        aria-label="Listing"
        items={Listing.all}
        selected={@listing}
        on.select={@listing = value}
      >
        view label(tab) { {tab.label} }
      </tabs.Tabs>
      <button on.click={@form = :open(none)}><Icon name={icons.plus}/>"Add a rule"</button>
    </header>
    <tabs.Panel id="listing">
      match @listing {
        :accounts => <AccountsTable/>
        :rules => <RulesTable on.open={@form = :open(value)}/>
      }
    </tabs.Panel>
    if @form is :open(rule) {
      <RuleDialog key={rule?.id else 0} rule={rule} on.close={@form = :closed}/>
    }
  </section>
}
