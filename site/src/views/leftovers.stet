// The accounts that the repair list leaves different from their proper order.
import browser
import icons { Icon }
import ./account_dialog { AccountDialog }
import ./closing_form { ClosingForm }
import ./closing_preview { ClosingPreview }
import ../causes
import ../desk
import ../exports
import ../rules/verdicts { Outcome }

pub view Leftovers() {
  var opened: Text? = none
  var closing: Text? = none
  var is_closing_all = false

  live differing = desk.outcomes.filter(outcome => outcome.verdict == :differs)

  <section class="leftovers" aria-label="Accounts that still differ">
    if @differing.is_empty() {
      <div class="empty">
        <Icon name={icons.circle_check}/>
        <h2>"No account still differs"</h2>
        <p>"Once this list has run, each one matches its proper order."</p>
      </div>
    } else {
      <header class="row">
        <h2>{@differing.size.with_noun("account still differs", "accounts still differ")}</h2>
        <button
          class="small end"
          aria-label="Download CSV"
          on.click={Files.download(
            File([exports.differences_sheet(@differing)], "differences.csv")
          )}
        >
          <Icon name={icons.download}/> "CSV"
        </button>
        if not desk.offers.is_empty() {
          <button class="close-all" on.click={@is_closing_all = true}>
            <Icon name={icons.list_checks}/> "Close them all…"
          </button>
        }
      </header>
      <ul>
        for outcome in @differing key outcome.account row_height 130 {
          <Leftover
            outcome={outcome}
            on.open={@opened = outcome.account}
            on.offer={@closing = outcome.account}
          />
        }
      </ul>
    }
    if @opened is some(account) {
      <AccountDialog account={account} on.close={@opened = none}/>
    }
    if @closing is some(account) {
      <ClosingForm account={account} on.close={@closing = none}/>
    }
    if @is_closing_all { <ClosingPreview on.close={@is_closing_all = false}/> }
  </section>
}

view Leftover(outcome: Outcome, on.open, on.offer) {
  history = desk.incident.histories.get(outcome.account) else return
  entries = desk.entries_of(outcome.account)
  notes = causes.closing_notes(history, outcome, entries)

  <li>
    <button class="link" on.click={on.open()}>{outcome.account}</button>
    for gap in causes.gaps(outcome) { <span class="gap">{gap}</span> }
    <small class="muted">{causes.likely_causes(history, entries).join(" ")}</small>
    if not notes.is_empty() { <small class="notes">{notes.join(" ")}</small> }
    if desk.offer_of(outcome.account) is not none {
      <button
        class="small offer"
        aria-label="Add a closing correction for {outcome.account}"
        on.click={on.offer()}
      >
        "Add a closing correction…"
      </button>
    }
  </li>
}
