// What a log has to hold, and what the page takes each type of event to do.
import ../rules/subscription { Kind }

table effect(kind: Kind) -> Str {
  :created                 => "Makes the subscription active."
  :upgraded or :downgraded => "Needs a plan. It makes a canceled subscription active again."
  :seats_changed           => "Needs seats."
  :renewed                 => "Needs paid_through, and makes the subscription active."
  :payment_failed          => "Makes it past due, unless it's canceled."
  :canceled                => "Cancels it."
  :reactivated             => "Makes it active."
  :corrected               => "A correction from an earlier repair. It may set a state too."
}

pub view FormatGuide() {
  <section class="guide">
    <div>
      <h2>"Columns"</h2>
      <dl>
        <dt>"id"</dt>
        <dd>"The event's identifier. Each retry is another line with the same one."</dd>
        <dt>"time"</dt>
        <dd>"When it happened, as 2027-01-04T09:30:00Z or Unix time."</dd>
        <dt>"account"</dt>
        <dd>"Whose subscription it is."</dd>
        <dt>"type"</dt>
        <dd>"One of the event types."</dd>
        <dt>"result"</dt>
        <dd>"Either ok or failed."</dd>
        <dt>"plan, paid_through"</dt>
        <dd>"Values that the event writes, if it has them."</dd>
        <dt>"seats"</dt>
        <dd>"A total such as 5, or a change such as +2 or -1."</dd>
        <dt>"processed_at"</dt>
        <dd>
          "Optional. When it was applied, if that was later. "
          "Without it, a retry that has its event's time ran where its line stands."
        </dd>
      </dl>
    </div>
    <div>
      <h2>"Event types"</h2>
      <dl>
        for kind in Kind.all {
          <dt>{kind.name}</dt>
          <dd>{effect(kind)}</dd>
        }
      </dl>
    </div>
  </section>
}
