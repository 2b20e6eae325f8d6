import icons { Icon }
import ../books/imbalance { clues }
import ../results

// Draws nothing if the client's sheet balances.
pub view ImbalanceNotice() {
  totals = results.client_totals

  if totals.is_balanced() { return }

  <section class="imbalance">
    <Icon name={icons.triangle_alert}/>
    <div>
      <strong>{totals.verdict()}</strong>
      <p>"This doesn't stop you. Every export reports it, and no entry is made up to hide it."</p>
      <ul>
        for clue in clues(results.accounts, totals.difference()) { <li>{clue}</li> }
      </ul>
    </div>
  </section>
}
