// Makes up the log of an outage, for someone who has none to paste.
import random
import time
import ../rules/subscription { Kind }

const first_words = "alder amber birch brisk cedar cobalt copper delta ember fable fjord ginger harbor hazel indigo juniper kestrel lantern maple nimbus ochre pebble quill rowan saffron tundra umber velvet willow zephyr"
const second_words = "labs studio freight health books works"

// What befell an account, and how many accounts it befell. They add up to the number of names.
table Story                | accounts: Int {
  upgraded_then_canceled   | 12
  busy_then_canceled       | 6
  busy_then_missed_payment | 14
  lost_renewal             | 36
  lost_upgrade             | 16
  lost_cancellation        | 12
  renewed_then_canceled    | 8
  upgraded_twice           | 12
  canceled_then_returned   | 8
  missed_then_paid         | 8
  lost_signup              | 10
  retried                  | 16
  counted_twice            | 2
  retried_after_canceling  | 2
  untouched                | 18
}

data Line { id: Text, at: Moment, account: Text, kind: Kind, result: Text = "ok", values: Text }

// The outage lasts for two days from here.
const outage = time.parse("2027-01-04T08:00:00Z") else panic("that's a time")

type Teller { rng: random.Rng, lines: List<Line> = [], account: Text = "", now: Moment = outage }

pub fn sample_log() -> Text {
  var teller = Teller { rng: random.new(4) }
  var names = first_words.words()
    .list()
    .flat_map(first => second_words.words().list().map(second => "{first}-{second}"))
  teller.rng.shuffle(edit names)
  for position, story in Story.all.flat_map(story => List.filled(story.accounts, story)) {
    teller.account = names[position]

    // The first account is hit at once, so the queue opens on a failure that's worth a look.
    teller.tell(story, delay: if position == 0 { 0m } else { 2h + 1m * teller.rng.below(2200) })
  }

  rows = teller.lines.sorted_by(line => line.at).map(line => line.text())
  "id,time,account,type,result,plan,seats,paid_through\n{rows.join("\n")}\n"
}

fn Line.text(self) -> Text {
  stamp = time.format(@at).replace(".000", "")
  "{@id},{stamp},{@account},{@kind.name},{@result},{@values}"
}

fn Teller.tell(edit self, story: Story, delay: Duration) {
  begins = outage + delay
  today = time.date(begins)
  next_month = ",,{today.plus_months(1) else today}"
  seats = 3 + @rng.below(20)
  added = ",+{1 + @rng.below(6)},"
  if story != :lost_signup {
    @now = begins - 24h * 31 - 2h
    @add(:created, "Starter,{seats},{today}")
  }

  @now = begins
  match story {
    :busy_then_canceled => {
      @lose(:renewed, next_month)
      @lose(:upgraded, "Business,,")
      @recover(:seats_changed, ",-2,")
      @recover(:canceled)
    }
    :busy_then_missed_payment => {
      @lose(:renewed, next_month)
      @lose(:upgraded, "Team,,")
      @lose(:seats_changed, added)
      @recover(:payment_failed)
    }
    :lost_renewal => {
      @lose(:renewed, next_month)
      if @rng.chance(0.5) { @recover(:seats_changed, added) }
    }
    :lost_upgrade => {
      @lose(:upgraded, "Team,,")
      @lose(:seats_changed, added)
      @recover(:renewed, next_month)
    }
    :lost_cancellation => @lose(:canceled)
    :upgraded_then_canceled => {
      @lose(:upgraded, "Team,,")
      @recover(:renewed, next_month)
      @recover(:canceled)
    }
    :renewed_then_canceled => {
      @lose(:renewed, next_month)
      @recover(:canceled)
    }
    :upgraded_twice => {
      @lose(:upgraded, "Team,,")
      @recover(:upgraded, "Business,,")
    }
    :canceled_then_returned => {
      @lose(:canceled)
      @recover(:reactivated)
    }
    :missed_then_paid => {
      @lose(:payment_failed)
      @recover(:renewed, next_month)
    }
    :lost_signup => {
      @lose(:created, "Starter,{seats},{today.plus_months(1) else today}")
      @recover(:upgraded, "Team,,")
      @recover(:seats_changed, added)
    }
    :retried => {
      @lose(:seats_changed, added)
      @retry(1)
    }
    :counted_twice => {
      @recover(:seats_changed, added)
      @retry(1)
    }
    :retried_after_canceling => {
      @lose(:renewed, next_month)
      @recover(:canceled)
      @retry(2)
    }
    :untouched => @recover(:renewed, next_month)
  }
}

// `values` has the cells for the plan, the seats and the date that's paid through.
fn Teller.add(edit self, kind: Kind, values: Str, result: Str = "ok") {
  @now = @now + 1s * (300 + @rng.below(3000))
  id = "evt_{@rng.below(256).hex(2)}{@lines.size.hex(3)}"
  @lines.push(Line { id, at: @now, account: @account, kind, result, values })
}

fn Teller.lose(edit self, kind: Kind, values: Str = ",,") { @add(kind, values, result: "failed") }

fn Teller.recover(edit self, kind: Kind, values: Str = ",,") {
  @wait_for_recovery()
  @add(kind, values)
}

// Delivers one of the latest lines again, counting back from 1, and this time it succeeds.
fn Teller.retry(edit self, lines_back: Int) {
  @wait_for_recovery()
  @lines.push(Line { ..@lines[@lines.size - lines_back], at: @now, result: "ok" })
}

fn Teller.wait_for_recovery(edit self) {
  @now = max(@now, outage + 48h) + 1m * (5 + @rng.below(900))
}
