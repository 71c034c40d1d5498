import ./largest { largest_club }

fn win(edit progress: Progress, ticket: Ticket) {
  puzzle = deal(ticket)
  for quota in puzzle.secret.quotas { progress.add(ticket, [:write(quota)]) }
  progress.add(ticket, [:submit])
  for who in largest_club(puzzle.secret, puzzle.guests) {
    progress.add(ticket, [:nominate(who.name)])
  }

  progress.add(ticket, [:close_doors])
}

test "a worse game doesn't replace the best one" {
  var progress = Progress {}
  (first, second) = (Ticket { level: :hatstand, number: 1 }, Ticket { level: :hatstand, number: 2 })
  win(edit progress, first)
  progress.add(second, [:write(deal(second).secret.quotas[0])])
  progress.add(second, [:submit])
  expect progress.standing(:hatstand).unfinished == [second]
  win(edit progress, second)
  expect progress.standing(:hatstand).unfinished.is_empty()
  expect progress.standing(:hatstand).best?.size == 3
  expect progress.standing(:menagerie) == Standing {}
  expect progress.fresh_ticket(:hatstand, first)?.number == 3
}

table Damage | text: Str {
  new_club   | `{"ticket":{"level":"zoo","number":1},"moves":[]}`
  far_number | `{"ticket":{"level":"hatstand","number":1000},"moves":[]}`
  new_move   | `{"ticket":{"level":"hatstand","number":1},"moves":["undo"]}`
  no_limit   | `{"ticket":{"level":"hatstand","number":1},"moves":[{"write":{"group":{},"limit":0}}]}`
  no_ticket  | `{"moves":[]}`
  no_record  | `null`
}

type Entry = whole(Record) | damaged(Damage)

test "a save gives back every game that's whole, in order" (entries: List<Entry>) {
  var texts = List<Text>(), records = List<Record>()
  for entry in entries {
    match entry {
      :whole(record) => {
        texts.push(json.encode(record))
        records.push(record)
      }
      :damaged(damage) => texts.push(damage.text)
    }
  }

  expect read_save(`{"records":[` + texts.join(",") + "]}") == Progress { records }
  expect read_save(json.encode(Progress { records })) == Progress { records }
}
