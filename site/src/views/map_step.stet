// Step 3: each account is given its categories, by a rule or by hand.
import icons { Icon }
import widgets/menus
import widgets/tabs
import widgets/toasts
import ../mapping/rule_book { RuleBook, unsaved_id }
import ../mapping/rules { Rule }
import ../results
import ../wizard
import ../workspace
import ./accounts_table { AccountsTable }
import ./footer_bar { ClientTotals, FooterBar }
import ./rule_dialog { RuleDialog }
import ./rules_table { RulesTable }
import ./waiting_list { WaitingList }

pub view MapStep() {
  <hgroup>
    <h1>"Map the accounts"</h1>
    <p>"The rule with the strongest rank places each account, unless you place it by hand."</p>
  </hgroup>
  <NumberCheck/>
  if not results.waiting.is_empty() { <WaitingList waiting={results.waiting}/> }
  <AccountsAndRules/>
  <FooterBar>
    <ClientTotals/>
    <div class="row">
      if not results.waiting.is_empty() {
        <span class="warning">"{results.waiting.size} still waiting"</span>
      }
      <button
        class="primary"
        disabled={not wizard.is_open(:export)}
        on.click={wizard.go_to(:export)}
      >
        "See the balances"<Icon name={icons.arrow_right}/>
      </button>
    </div>
  </FooterBar>
}

fn set_number_check(is_on: Bool) { workspace.change(intake => intake.checks_numbers = is_on) }

view NumberCheck() {
  <div>
    <label>
      <input
        type="checkbox"
        role="switch"
        checked={results.checks_numbers}
        on.change={set_number_check(checked)}
      />
      "Check keywords against account numbers"
    </label>
    <small class="muted">
      "1000s are assets, 2000s liabilities, 3000s equity, 4000s income, 5000s and 6000s expenses, "
      "and 7000s to 9000s income or expenses. Turn this off if the client numbers them another way."
    </small>
  </div>
}

table Listing | label: Str {
  accounts    | "Accounts"
  rules       | "Rules"
}

type RuleForm = closed | open(Rule?)

view AccountsAndRules() {
  var listing = Listing.accounts
  var form = RuleForm.closed

  <section class="panel">
    <header>
      <tabs.Tabs
        id="listing"
        aria-label="Listing"
        items={Listing.all}
        selected={@listing}
        on.select={@listing = value}
      >
        view label(tab) { {tab.label} }
      </tabs.Tabs>
      <div class="row">
        <button on.click={@form = :open(none)}><Icon name={icons.plus}/>"Add a rule"</button>
        <RulesMenu/>
      </div>
    </header>
    <tabs.Panel id="listing">
      match @listing {
        :accounts => <AccountsTable/>
        :rules => <RulesTable on.open={@form = :open(value)}/>
      }
    </tabs.Panel>
    if @form is :open(rule) {
      <RuleDialog key={rule?.id else unsaved_id} rule={rule} on.close={@form = :closed}/>
    }
  </section>
}

fn keep_rules() {
  workspace.keep_rules_for_new_clients()
  toasts.show("New clients will start with these rules.", kind: :success)
}

fn restore_rules() {
  book = RuleBook.standard_for(results.chart)
  workspace.change(intake => intake.book = copy book)
  toasts.show("This client has the standard rules again.")
}

view RulesMenu() {
  <menus.Menu class="ghost icon" aria-label="More for the rules">
    view label() { <Icon name={icons.ellipsis}/> }
    <menus.MenuItem on.click={keep_rules()}>"Start new clients with these rules"</menus.MenuItem>
    <menus.MenuItem on.click={restore_rules()}>"Go back to the standard rules"</menus.MenuItem>
    <menus.MenuItem on.click={workspace.change(intake => intake.book.rules.clear())}>
      "Delete all the rules"
    </menus.MenuItem>
  </menus.Menu>
}
