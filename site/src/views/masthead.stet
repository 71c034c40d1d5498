// The title, and the buttons that aren't part of a game.
import browser
import icons { Icon }
import widgets/toasts
import ../state/address
import ./clubs { Clubs }
import ./help { Help }

pub view Masthead() {
  var is_choosing = false
  var is_helping = false

  <header>
    <hgroup>
      <h1>"The Club’s Secret Quotas"</h1>
      <p>"{address.ticket.level.title} · Charter No. {address.ticket.number}"</p>
    </hgroup>
    <button class="ghost small" aria-label="Share" on.click={copy_link()}>
      <Icon name={icons.link}/><span class="wide-only">"Share"</span>
    </button>
    <button class="ghost small" aria-label="Clubs" on.click={@is_choosing = true}>
      <Icon name={icons.landmark}/><span class="wide-only">"Clubs"</span>
    </button>
    <button class="ghost small" aria-label="How to play" on.click={@is_helping = true}>
      <Icon name={icons.book_open}/><span class="wide-only">"How to play"</span>
    </button>
  </header>
  if @is_helping { <Help on.close={@is_helping = false}/> }
  if @is_choosing { <Clubs on.close={@is_choosing = false}/> }
}

action copy_link() {
  skip if running

  link = "{window.origin}{window.location.pathname}{address.link_to(address.ticket)}"
  if await Clipboard.write(link) {
    toasts.show("Link copied. Whoever opens it gets this same charter to solve.")
  } else {
    toasts.show("This browser wouldn’t copy the link. It is {link}", duration: 20s)
  }
}
