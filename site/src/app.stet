import ./art/figure { Figure }
import ./rules/level { Ticket }
import ./rules/puzzle { deal }

live puzzle = deal(Ticket { level: :star_chamber, number: 1 })

view Page() {
  <main class="row">
    for who in @puzzle.candidates {
      <figure style.width="8rem">
        <Figure who={who} framing={:whole}/>
        <figcaption>"{who.name}, {who.description()}"</figcaption>
      </figure>
    }
  </main>
}
