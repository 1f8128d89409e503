// A subscription's values, with each one that differs from the proper order marked.
import icons { Icon }
import ../rules/repairs { Outcome }
import ../rules/subscription { Field, Subscription }
import ../words

pub view StateList(state: Subscription, proper: Subscription) {
  <dl>
    for field in Field.all {
      is_wrong = not state.agrees_on(field, proper)
      <div class.wrong={is_wrong}>
        <dt>{field.label}</dt>
        <dd>
          {words.value(state, field)}
          if is_wrong {
            <span class="mark" role="img" aria-label="differs"><Icon name={icons.x}/></span>
          }
        </dd>
      </div>
    }
  </dl>
}

pub view VerdictLine(outcome: Outcome) {
  differs = outcome.verdict == :differs

  <p class="verdict" class.differs={differs}>
    <Icon name={if differs { icons.equal_not } else { icons.circle_check }}/>
    <span>{words.verdict(outcome)}</span>
  </p>
}
