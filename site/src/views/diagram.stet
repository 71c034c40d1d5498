// Draws a charter as boxes within boxes. Each has a seat for every place that its quota allows.
import ../art/figure { Figure }
import ../rules/character { Character }
import ../rules/charter { Charter, Quota }
import ../rules/group { Group }
import ../state/scene

// Draws the quotas that are just inside `outer`, with `controls` beside each one's wording. With
// no `people`, it leaves out the seats.
pub view Diagram(
  charter: Charter,
  people: List<Character>?,
  controls: view(Quota),
  outer: Group? = none,
) {
  live quotas = charter.directly_within(outer)

  if not @quotas.is_empty() {
    <ul>
      for quota in @quotas key quota.group {
        <li class="quota" class.broken={people is some(present) and not quota.holds_for(present)}>
          <div class="terms">
            <Wording quota={quota} is_inner={outer is not none}/>
            <div class="controls">controls(quota)</div>
          </div>
          if people is some(present) {
            <Seats quota={quota} seated={present.filter(who => quota.group.includes(who))}/>
          }
          <Diagram charter={charter} people={people} outer={quota.group}>
            view controls(inner) { controls(inner) }
          </Diagram>
        </li>
      }
    </ul>
  }
}

view Wording(quota: Quota, is_inner: Bool) {
  live is_lit = scene.spotlight == quota.group

  <button
    class="plain wording"
    on.click={scene.shine_on(if @is_lit { Group {} } else { quota.group })}
  >
    if is_inner { "of whom at most " } else { "At most " }
    <strong>{quota.group.counted(quota.limit)}</strong>
  </button>
}

view Seats(quota: Quota, seated: List<Character>) {
  <div class="seats">
    for at, who in seated {
      <span class="seat taken" class.extra={at >= quota.limit} data-tip={who.name}>
        <Figure who={who} framing={:face}/>
      </span>
    }
    for _ in seated.size..quota.limit { <span class="seat"></span> }
    <small class="count">"{seated.size} of {quota.limit}"</small>
  </div>
}
