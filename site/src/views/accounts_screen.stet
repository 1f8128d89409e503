// Every account as it is now, as the repairs would leave it, and as it should be.
import fields
import extra/data_table { DataTable, column }
import ./account_dialog { AccountDialog }
import ../desk
import ../rules/subscription { Field, Subscription }
import ../rules/verdicts { Outcome }
import ../words

data Line { account: Text, verdict: Text, repairs: Int, position: Int }

Line is fields.Fields

pub view AccountsScreen() {
  var opened: Text? = none

  live lines =
    List.filled_by(desk.outcomes.size, position => line_for(desk.outcomes[position], position))
  live columns = [
    column("account", "Account"),
    column("verdict", "Verdict", filter: true, cell_class: "card-top"),
    column("present", "Now", cell_class: "wrap", has_data: false),
    column("repairs", "Repairs", searchable: false),
    column("final", "After the repairs", cell_class: "wrap", has_data: false),
    column("proper", "Proper order", cell_class: "wrap", has_data: false),
  ]
  live table =
    data_table.table(@lines, line => line.account, @columns, default_sort: "-verdict,account")

  <div class="accounts">
    <DataTable table={@table} label="Accounts">
      view cell(line, field) {
        outcome = desk.outcomes.get(line.position) else return
        match field {
          "account" => <button class="link" on.click={@opened = line.account}>
            {line.account}
          </button>
          "verdict" => <span
            class="badge"
            class.danger={outcome.verdict == :differs}
            class.success={outcome.verdict == :repaired}
          >
            {line.verdict}
          </span>
          "present" => <Summary state={outcome.present} proper={outcome.proper}/>
          "final" => <Summary state={outcome.final} proper={outcome.proper}/>
          "proper" => <Summary state={outcome.proper} proper={outcome.proper}/>
          else => "{line.repairs}"
        }
      }
    </DataTable>
    if @opened is some(account) {
      <AccountDialog account={account} on.close={@opened = none}/>
    }
  </div>
}

fn line_for(outcome: Outcome, position: Int) -> Line {
  Line {
    account: outcome.account,
    verdict: outcome.verdict.label,
    repairs: outcome.repairs.size + if outcome.closing is none { 0 } else { 1 },
    position,
  }
}

view Summary(state: Subscription, proper: Subscription) {
  <span class="summary">
    for field in Field.all {
      text = words.labeled_value(state, field)
      if field != :status { " · " }
      if state.agrees_on(field, proper) { <span>{text}</span> } else { <mark>{text}</mark> }
    }
  </span>
}
