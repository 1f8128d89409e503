// A subscription's values, with each one that differs from the proper order marked.
import icons { Icon }
import ../rules/subscription { Field, Subscription }
import ../rules/verdicts { Outcome }
import ../words

// `awaited` are the fields that another failure has yet to put right.
pub view StateList(state: Subscription, proper: Subscription, awaited: [Field] = []) {
  <dl>
    for field in Field.all {
      is_awaited = awaited.has(field)
      is_wrong = not is_awaited and not state.agrees_on(field, proper)
      <div class.wrong={is_wrong} class.awaited={is_awaited}>
        <dt>{field.label}</dt>
        <dd>
          {words.value(state, field)}
          if is_wrong {
            <span class="mark" role="img" aria-label="differs"><Icon name={icons.x}/></span>
          } else if is_awaited {
            <span class="mark" role="img" aria-label="waits on another failure">
              <Icon name={icons.hourglass}/>
            </span>
          }
        </dd>
      </div>
    }
  </dl>
}

pub view VerdictLine(outcome: Outcome, awaited: [Field] = []) {
  wrong = outcome.final.differences(outcome.proper).filter(field => not awaited.has(field))

  if outcome.verdict != :differs {
    <p class="verdict success">
      <Icon name={icons.circle_check}/> <span>{outcome.verdict.label}</span>
    </p>
  } else if wrong.is_empty() {
    <p class="verdict warning"><Icon name={icons.hourglass}/> <span>"Right so far"</span></p>
  } else {
    <p class="verdict danger">
      <Icon name={icons.equal_not}/> <span>"Differs in {words.field_names(wrong)}"</span>
    </p>
  }
}
