// Tells the player of a link or a save that couldn't be read.
import widgets/toasts
import ../rules/progress { Loss }
import ../state/address
import ../state/moves
import ../state/saves

pub view Warnings() {
  live puzzle = "{address.ticket.level.title}, No. {address.ticket.number}"

  // After a crash, the puzzle may change once the newest save is back.
  if address.is_link_broken {
    <Warning key={address.ticket} text="That link doesn’t name a charter, so this is {@puzzle}."/>
  }

  // With the key, a different loss is reported even after this one has been dismissed.
  if saves.loss is some(loss) {
    <Warning
      key={loss}
      text="{subject(loss)} couldn’t be read, and will be dropped at your next move."
    />
  }
}

fn subject(loss: Loss) -> Text {
  match loss {
    :games(games) => games.size.with_noun("saved game", "saved games")
    :whole(_) => "Your saved games"
  }
}

// Shows a toast until it's dismissed, a move is made, or this view goes.
view Warning(text: Text) {
  var moves_before = moves.count

  task show {
    run while moves.count == @moves_before

    // A screen reader announces only what's added to a list of toasts that's been drawn already.
    for _ in 0..2 { _ = await Window.next_frame() }

    // Only a toast that has a button goes when its task is stopped.
    _ = await toasts.show_with_button(text, "OK", kind: :warning, duration: 0s)
  }
}
