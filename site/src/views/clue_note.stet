// One of the secretary's clues. Picking it spotlights its group.
import icons { Icon }
import ../rules/clue { Clue }
import ../state/scene

pub view ClueNote(clue: Clue) {
  <button class="plain clue" on.click={scene.shine_on(clue.group())}>
    <Icon name={icons.lightbulb}/>{clue.wording()}
  </button>
}
