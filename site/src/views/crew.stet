// The second round of questions: who can come, and when.
import icons { Icon }
import unicode
import ../rules/land { Field, Member }
import ../rules/morning { Reply }
import ../rules/words { amount, hour_name }
import ../state/association
import ./entries { SpanEntry }

live possible = association.verdicts.filter(it => it.survives(:forecast)).map(it => it.field)

fn reply(member_id: Int, said: Reply) {
  association.answer(morning => morning.replies[member_id] = copy said)
}

fn mark_the_rest_away() {
  for member in association.day.undecided() { reply(member.id, :away) }
}

fn needs(field: Field) -> Text {
  crew = field.plan.limit(:crew) else panic("a possible field has a whole plan")
  hours = field.plan.hours_needed() else panic("a possible field has a whole plan")
  "needs {amount(crew, "people")} for {amount(hours, "hours")}"
}

pub view Crew() {
  <hgroup>
    <h2>"Who can come?"</h2>
    if @possible.is_empty() {
      <p>"No field is still possible, so there's no crew to call."</p>
    } else {
      <p>"The forecast leaves {@possible.size.with_noun("field", "fields")} possible."</p>
    }
  </hgroup>
  if not @possible.is_empty() {
    <ul class="needs">
      for field in @possible { <li><strong>{field.title()}</strong>" {needs(field)}"</li> }
    </ul>
    <Headcount/>
    <ul class="members" tabindex="-1">
      for member in association.land.members { <MemberRow member={member}/> }
    </ul>
    if not association.day.undecided().is_empty() {
      <button class="small rest" on.click={mark_the_rest_away()}>"Nobody else is coming"</button>
    }
    <NewMember/>
  }
}

view Headcount() {
  live most = max(association.land.members.size, 1)

  <ol class="headcount" aria-label="People on hand">
    for hour in association.day.hours() {
      count = association.day.crew_at(hour)
      <li>
        <strong>{count}</strong>
        <span class="bar" style.height="{count * 40 / @most}px"></span>
        <small>{hour_name(hour)}</small>
      </li>
    }
  </ol>
}

view MemberRow(member: Member) {
  live said = association.morning.replies.get(member.id)

  // A second press mustn't stretch the hours that someone has already given.
  fn say_yes() {
    if @said is not some(:coming(_)) { reply(member.id, :coming(association.morning.hours)) }
  }

  <li class="member">
    <span class="name">{member.name}</span>
    <span class="segmented">
      <button
        class="small"
        aria-label="{member.name} can come"
        aria-pressed={@said is some(:coming(_))}
        on.click={say_yes()}
      >
        "Yes"
      </button>
      <button
        class="small"
        aria-label="{member.name} can't come"
        aria-pressed={@said is some(:away)}
        on.click={reply(member.id, :away)}
      >
        "No"
      </button>
    </span>
    <span class="hours">
      match @said {
        some(:coming(span)) => <SpanEntry
          span={span}
          label={member.name}
          on.answer={reply(member.id, :coming(value))}
        />
        some(:away) => <span class="muted">"Not today"</span>
        none => <span class="no-reply">"No reply yet"</span>
      }
    </span>
    <button
      class="ghost icon small"
      aria-label="Take {member.name} off the list"
      on.click={association.change(book => book.remove_member(member.id))}
    >
      <Icon name={icons.x}/>
    </button>
  </li>
}

view NewMember() {
  var typed = ""
  var is_listed = false

  fn add() {
    name = Text(unicode.trim(@typed))
    if name.is_empty() { return }
    @is_listed = not association.change(book => book.add_member(name))
    if not @is_listed { @typed = "" }
  }

  <form class="new-member" on.submit={add()}>
    <input
      aria-label="Neighbor's name"
      placeholder="Neighbor's name"
      maxlength="40"
      value={edit @typed}
      on.input={@is_listed = false}
    />
    <button disabled={@typed.is_blank()}>"Add to the list"</button>
    if @is_listed {
      <p role="alert">
        "Someone of that name is already on the list. Add a last name if it's another person."
      </p>
    }
  </form>
}
