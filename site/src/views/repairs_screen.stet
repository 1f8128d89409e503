// The repair list, in the order in which to run it.
import browser
import fields
import icons { Icon }
import extra/data_table { column }
import widgets/toasts
import ./account_dialog { AccountDialog }
import ./leftovers { Leftovers }
import ../desk
import ../exports
import ../rules/doubtful_accounts { DoubtfulAccount }
import ../rules/marks { marked }
import ../rules/subscription { correction }
import ../screens
import ../words

data Line {
  step: Int,
  action: Text,
  account: Text,
  event: Text,
  id: Text,
  failure: Text?,
  mark: Text?,
}

Line is fields.Fields

live steps = marked(desk.incident, desk.repair_steps)
live reviving = @steps.count(step => step.mark is some(:revives))

live repair_lines = List.filled_by(@steps.size, position => {
  repair = @steps[position].repair
  Line {
    step: position + 1,
    action: if repair.is_replay { "Replay" } else { "Substitute" },
    account: repair.event.account,
    event: words.change(repair.change),
    id: repair.id,
    failure: repair.event.id,
    mark: @steps[position].mark.map(mark => "{mark.label}"),
  }
})

live closing_lines = List.filled_by(desk.closing_steps.size, position => {
  closing = desk.closing_steps[position]
  Line {
    step: @steps.size + position + 1,
    action: "Closing",
    account: closing.account,
    event: words.change(correction(closing.patch)),
    id: closing.id,
    failure: none,
    mark: none,
  }
})

live lines = @repair_lines + @closing_lines

fn whole_script() -> Text { exports.repair_script(desk.repair_steps, desk.closing_steps) }

action copy_script() {
  skip if running

  if await Clipboard.write(whole_script()) {
    toasts.show("The repair list is copied.", kind: :success)
  } else {
    toasts.show("This browser wouldn't copy it. Download it instead.", kind: :error)
  }
}

fn download_script() { Files.download(File([whole_script()], "repairs.jsonl")) }

pub view RepairsScreen() {
  dropped = desk.entries.count(entry => entry.choice is some(:drop))

  <div class="repairs-screen">
    <section class="steps">
      <header class="row">
        <hgroup>
          <h1>{@lines.size.with_noun("repair", "repairs")}</h1>
          <p>
            "Run them from the top. {dropped.with_noun("dropped event is", "dropped events are")} left out."
          </p>
        </hgroup>
        <button class="end" disabled={@lines.is_empty()} on.click={copy_script()}>
          <Icon name={icons.clipboard_copy}/> "Copy"
        </button>
        <button class="primary" disabled={@lines.is_empty()} on.click={download_script()}>
          <Icon name={icons.download}/> "Download JSON lines"
        </button>
      </header>
      <Warnings/>
      <Steps/>
    </section>
    <Leftovers/>
  </div>
}

view Warnings() {
  if desk.undecided > 0 {
    <p class="alert warning">
      <span>
        "{desk.undecided.with_noun("failure is", "failures are")} undecided, and not on this list. "
        <button class="link" on.click={screens.show_undecided()}>"Go on deciding"</button>
      </span>
    </p>
  }
  if not desk.doubtful_accounts.is_empty() { <DoubtfulAccounts/> }
  if @reviving > 0 {
    <p class="alert danger">
      "{@reviving.with_noun("step revives", "steps revive")} a subscription that was canceled later."
    </p>
  }
}

// Such an account may well be "Already right", so nothing else on this screen would name it.
view DoubtfulAccounts() {
  var opened: Text? = none

  fn open(named: DoubtfulAccount) {
    if named.undecided is some(id) { screens.show_failure(id) } else { @opened = named.account }
  }

  <div class="alert warning doubts">
    <div>
      <strong>
        "Check that {desk.doubtful_accounts.size.with_noun("customer", "customers")} came back, or they may be billed by mistake."
      </strong>
      <ul>
        for named in desk.doubtful_accounts row_height 24 {
          <li>
            <button class="link" on.click={open(named)}>{named.account}</button>
            " has {words.doubtful_renewal(named.pair)}."
          </li>
        }
      </ul>
    </div>
  </div>
  if @opened is some(account) {
    <AccountDialog account={account} on.close={@opened = none}/>
  }
}

// The order is the point, so no column can be sorted.
view Steps() {
  var opened: Text? = none

  fn open(line: Line) {
    if line.failure is some(id) { screens.show_failure(id) } else { @opened = line.account }
  }

  live columns = [
    column("step", "Step", sortable: false),
    column("action", "Action", sortable: false),
    column("account", "Account", sortable: false),
    column("event", "Event", sortable: false, cell_class: "wrap"),
    column("id", "Sent as", sortable: false),
  ]
  live table = data_table.table(@lines, line => line.id, @columns)

  <data_table.Table
    table={@table}
    label="Repair list"
    empty="There's nothing to replay or substitute."
  >
    view cell(line, field) {
      match field {
        "action" => {
          <span
            class="badge"
            class.primary={line.action == "Replay"}
            class.hue-3={line.action == "Substitute"}
          >
            {line.action}
          </span>
          if line.mark is some(mark) { " " <span class="badge danger">{mark}</span> }
        }
        "id" => <button class="link id" on.click={open(line)}>{line.id}</button>
        else => "{@table.cell_text(line, field)}"
      }
    }
  </data_table.Table>
  <data_table.Footer table={@table}/>
  if @opened is some(account) {
    <AccountDialog account={account} on.close={@opened = none}/>
  }
}
