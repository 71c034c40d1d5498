import ./largest { largest_club }

fn win(edit progress: Progress, ticket: Ticket) {
  puzzle = deal(ticket)
  for quota in puzzle.secret.quotas { progress.add(ticket, :write(quota)) }
  progress.add(ticket, :submit)
  for who in largest_club(puzzle.secret, puzzle.guests) {
    progress.add(ticket, :nominate(who.name))
  }

  progress.add(ticket, :close_doors)
}

test "a worse game doesn't replace the best one" {
  var progress = Progress {}
  (first, second) = (Ticket { level: :hatstand, number: 1 }, Ticket { level: :hatstand, number: 2 })
  win(edit progress, first)
  progress.add(second, :write(deal(second).secret.quotas[0]))
  progress.add(second, :submit)
  expect progress.standing(:hatstand).unfinished == [second]
  win(edit progress, second)
  expect progress.standing(:hatstand).unfinished.is_empty()
  expect progress.standing(:hatstand).best?.size == 3
  expect progress.standing(:menagerie) == Standing {}
  expect progress.fresh_ticket(:hatstand, first)?.number == 3
}
