// Buttons that describe a group, one trait at a time.
import ../art/figure { CoatArt }
import ../art/heads { HatArt, HeadArt }
import ../art/props { PropArt }
import ../rules/character { Circle, Hat, Species, Trade }
import ../rules/group { Calling, Group }
import ../state/address
import ../state/current
import ../state/scene

pub view Spotlight() {
  live group = scene.spotlight
  live concerns = address.ticket.level.concerns

  <div class="traits" role="group" aria-label="Traits">
    <CallingTraits group={@group}/>
    if @concerns != :callings { <SpeciesTraits group={@group}/> }
    if @concerns == :hats_too { <HatTraits group={@group}/> }
  </div>
  <div class="tally">
    <p class="sightings">
      <strong>{@group.counted(@group.head_count(scene.members))}</strong>
      " in the room. Most ever at once: " <strong>"{current.game.most_seen(@group)}"</strong> "."
    </p>
    if @group != Group {} {
      <button class="link" on.click={scene.shine_on(Group {})}>"Show all"</button>
    }
  </div>
}

// Each row has a circle and then its two trades.
view CallingTraits(group: Group) {
  for circle in Circle.all {
    <Trait
      label={circle.many}
      view_box="14 72 72 72"
      is_on={group.calling == :circle(circle)}
      on.toggle={choose_calling(:circle(circle), value)}
    >
      <CoatArt circle={circle}/>
    </Trait>
    for trade in Trade.all if trade.circle == circle {
      <Trait
        label={trade.many}
        view_box="30 78 62 62"
        is_on={group.calling == :trade(trade)}
        on.toggle={choose_calling(:trade(trade), value)}
      >
        <PropArt trade={trade}/>
      </Trait>
    }
  }
}

view SpeciesTraits(group: Group) {
  for species in Species.all {
    <Trait
      label={species.many}
      view_box="14 18 72 72"
      is_on={group.species == species}
      on.toggle={scene.shine_on(Group { ..group, species: if value { species } else { none } })}
    >
      <HeadArt species={species}/>
    </Trait>
  }
}

view HatTraits(group: Group) {
  for hat in Hat.all {
    <Trait
      label={hat.many}
      view_box="20 0 60 56"
      is_on={group.hat == hat}
      on.toggle={scene.shine_on(Group { ..group, hat: if value { hat } else { none } })}
    >
      <HatArt hat={hat}/>
    </Trait>
  }
}

fn choose_calling(calling: Calling, is_on: Bool) {
  scene.shine_on(Group { ..scene.spotlight, calling: if is_on { calling } else { :anything } })
}

view Trait(label: Str, view_box: Literal, is_on: Bool, on.toggle: Bool, children: view()) {
  <button class="plain trait" aria-pressed={is_on} on.click={on.toggle(not is_on)}>
    <svg viewBox={view_box} aria-hidden="true">children()</svg>
    {label}
  </button>
}
