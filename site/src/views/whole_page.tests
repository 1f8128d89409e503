// Works through a tangled log on the page, which runs as JavaScript, and compares what it shows
// with the plain model, which runs here as native code.
import test_tabs { BrowserTab, css }
import ./helpers { open_log }
import ../exports
import ../rules/advice { Choice }
import ../rules/decisions { Choices }
import ../rules/events { Delivery }
import ../rules/incident { Incident }
import ../rules/model
import ../rules/outages { Twist, csv_of, deliveries_of }
import ../rules/queue { Entry, entries }
import ../rules/repairs { repair_list }
import ../rules/subscription { Field, Subscription }
import ../words

with test_tabs

fn values_of(state: Subscription) -> List<Text> {
  Field.all.map(field => words.value(state, field))
}

// Each choice that has a button, with its column's class.
fn offered(entry: Entry) -> List<(Text, Choice)> {
  var found: List<(Text, Choice)> = [("drop", :drop)]
  if not entry.correction().is_empty() { found.push(("substitute", :correct(entry.correction()))) }
  if entry.failure.event.successes == 0 { found.push(("replay", :replay)) }
  found
}

// Which of the choices on offer she ends on.
type Pick = first | last | advised

// Makes each choice in turn for each failure, and then the one that she ends on.
fn work_through(log: [Delivery], pick: Pick) {
  incident = Incident(log)
  tab = open_log(csv_of(log))
  var choices = Choices()
  for turn, failure in incident.failures {
    event = failure.event
    entry = entries(incident, choices)[turn]
    tab.click("Open {event.id} of {event.account}")
    expect tab.texts(css(".option.advised button[aria-pressed]"))
      == [words.verb(entry.advice.choice)]
    on_offer = offered(entry)
    previews = on_offer.map(((column, _)) => tab.texts(css(".choices .{column} dd")))
    picked = match pick {
      :first => 0
      :last => on_offer.size - 1
      :advised =>
        on_offer.find_where(((_, it)) => it == entry.advice.choice) else panic("it's offered")
    }

    for position in List.filled_by(on_offer.size, it => it).filter(it => it != picked) + [picked] {
      (column, choice) = on_offer[position]
      tab.click(words.verb(choice))
      if entry.revives(choice) { tab.click("Revive it anyway") }
      expect tab.count(css(".chosen")) == 1 and tab.count(css(".{column}.chosen")) == 1
      choices[event.id] = choice
      final = model.after_running(log, repair_list(incident, choices), event.account)
      expect previews[position] == values_of(final)
    }
  }

  expect_result(tab, log, choices)
}

fn expect_result(tab: BrowserTab, log: [Delivery], choices: Choices) {
  steps = repair_list(Incident(log), choices)
  tab.click("Repair list")
  var badges = List<Text>()
  for position, step in steps {
    badges.push(if step.is_replay { "Replay" } else { "Substitute" })
    if model.revives_after(log, steps[..position], step) {
      badges.push("Revives")
    } else if model.revives_after(log, [], step) {
      badges.push("Could revive")
    }
  }

  expect tab.texts(css("tbody .badge")) == badges
  if not steps.is_empty() {
    tab.click("Copy")
    expect tab.copied() == exports.repair_script(steps)
  }

  tab.click("Accounts")
  for account in Set.of(log.map(line => line.account)) {
    (final, proper) = (model.after_running(log, steps, account), model.proper(log, account))
    tab.click(account)
    expect tab.texts(css(".states section:nth-child(2) dd")) == values_of(final)
    expect tab.has_text(css(".states .verdict"), "Differs") == (final != proper)
    tab.click("Close")
  }
}

const outage: List<Twist> = [
  Twist { source: :customer(:signs_up), luck: :on_time },
  Twist { source: :customer(:renews(2)) },
  Twist { source: :customer(:upgrades(false)), extra: :seats_added(2), luck: :lost_twice(1) },
  Twist { source: :customer(:adds(3)), luck: :retried(2) },
  Twist { source: :customer(:cancels), luck: :on_time },
  Twist { source: :customer(:comes_back), is_tied_with_previous: true },
  Twist { source: :customer(:adds(1)), is_acme: false, luck: :repeated(1) },
  Twist { source: :customer(:cancels), is_acme: false },
  Twist { source: :customer(:upgrades(true)), is_acme: false, luck: :late(1) },
  Twist { source: :customer(:removes(3)), is_acme: false },
  Twist { source: :earlier_repair(:past_due), extra: :plan, is_acme: false, luck: :on_time },
  Twist { source: :earlier_repair(none), extra: :seats_total(1) },
]

test "the previews, the marks and the results are the model's" {
  set_time_limit(120s)
  work_through(
    deliveries_of(outage).sorted_by(line => line.processed),
    each(Pick.first, Pick.last, Pick.advised),
  )
}
