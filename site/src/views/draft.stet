// The player's draft of the charter, and the controls that change it.
import icons { Icon }
import ../rules/charter { Quota }
import ../rules/group { Group }
import ../rules/level { Level }
import ../rules/puzzle { room_size }
import ../state/address
import ../state/current
import ../state/moves
import ../state/scene
import ./diagram { Diagram }
import ./spotlight { Spotlight }

// It's the same for all of a club's charters, so it gives nothing away.
fn describe_charter(level: Level) -> Text {
  count = "The charter has {level.quota_count()} quotas"
  match level.concerns {
    :callings => "{count}, on callings."
    :species_too => "{count}. They may use callings or species."
    :hats_too => "{count}. They may use callings, species or hats."
  }
}

pub view Draft() {
  <section id="drafting" class="paper light" aria-labelledby="draft" tabindex="-1">
    <header class="heading">
      <h2 id="draft">"Your draft"</h2>
      <p>{describe_charter(address.ticket.level)}</p>
    </header>
    if current.game.draft.quotas.is_empty() {
      <p class="blank">"When you suspect a quota, describe its group below and add it."</p>
    }
    <Diagram charter={current.game.draft} people={scene.members}>
      view controls(quota) { <Amendments quota={quota}/> }
    </Diagram>
    <Evidence/>
    <Spotlight/>
    <AddQuota group={scene.spotlight}/>
  </section>
}

view Evidence() {
  live game = current.game
  live nominations = @game.minutes.size
  live objections = @game.rejections.size
  live explained = @game.minutes.count(minute => minute.mismatch(@game.draft) is none)
  live answered = @game.rejections.count(rejection => @game.answers(rejection.objection))
  live is_complete = @explained == @nominations and @answered == @objections

  if @nominations + @objections > 0 {
    <p class="evidence" class.complete={@is_complete}>
      <Icon name={if @is_complete { icons.circle_check } else { icons.circle_alert }}/>
      "Your draft "
      if @nominations > 0 {
        "explains {@explained} of {@nominations.with_noun("nomination", "nominations")}"
      }
      if @nominations > 0 and @objections > 0 { ", and " }
      if @objections > 0 {
        "answers {@answered} of {@objections.with_noun("objection", "objections")}"
      }
      "."
    </p>
  }
}

view Amendments(quota: Quota) {
  live label = quota.group.label()

  fn change_limit(by: Int) {
    limit = (quota.limit + by).clamp(1, room_size)
    moves.write(Quota { ..quota, limit })
  }

  <button
    class="ghost icon small"
    aria-label="Allow fewer {@label}"
    disabled={quota.limit == 1}
    on.click={change_limit(-1)}
  >
    <Icon name={icons.minus}/>
  </button>
  <button
    class="ghost icon small"
    aria-label="Allow more {@label}"
    disabled={quota.limit >= room_size}
    on.click={change_limit(1)}
  >
    <Icon name={icons.plus}/>
  </button>
  <button
    class="ghost icon small"
    aria-label="Strike out the quota on {@label}"
    on.click={moves.strike(quota.group)}
  >
    <Icon name={icons.trash_2}/>
  </button>
}

view AddQuota(group: Group) {
  live crossing = current.game.draft.crossing(group)
  live is_drafted = current.game.draft.quota_on(group) is not none

  fn add() {
    moves.write(Quota { group, limit: current.game.starting_limit(group) })
    scene.shine_on(Group {})
  }

  // The second press of a double click would otherwise add a quota on the whole club.
  <button
    class="add"
    disabled={@crossing is not none or @is_drafted}
    on.click={if event.click_count < 2 { add() }}
  >
    <Icon name={icons.feather}/>
    "Add a quota on {group.subject()}"
  </button>
  if @crossing is some(other) {
    <p class="clash" role="status">
      "This group overlaps your {other.group.label()}, and neither is inside the other. "
      "A charter’s groups always nest, so one of the two can’t be in it."
    </p>
  }
}
