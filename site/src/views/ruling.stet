// The ruling is the newest objection or clue. It stays on show, under the secretary's button.
import ../state/current
import ./clue_note { ClueNote }
import ./objection_note { ObjectionNote }

pub view Ruling() {
  <div id="ruling" role="alert" class="ruling" tabindex="-1">
    match current.game.entries.last_where(entry => entry is :rejection(_) | :clue(_)) {
      some(:rejection(at)) => <div class="objection">
        <ObjectionNote objection={current.game.rejections[at].objection} number={at + 1}/>
      </div>
      some(:clue(at)) => <ClueNote clue={current.game.clues[at]}/>
      else => {}
    }
  </div>
}

// Where the draft scrolls by itself, its quotas are at the top.
pub fn show_ruling() {
  Window.scroll("drafting", 0, 0)
  Window.scroll_into_view("ruling")
}
