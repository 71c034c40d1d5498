import ./charter { Quota }
import ./group { Group }
import ./sample_moves { moves_to_fill_the_gala, moves_to_the_gala }

fn win(edit progress: Progress, ticket: Ticket) {
  progress.add(ticket, moves_to_the_gala(ticket) + moves_to_fill_the_gala(ticket) + [:close_doors])
}

test "a worse game doesn't replace the best one" {
  var progress = Progress {}
  (first, second) = (Ticket { level: :hatstand, number: 1 }, Ticket { level: :hatstand, number: 2 })
  win(edit progress, first)
  progress.add(second, [:write(deal(second).secret.quotas[0])])
  progress.add(second, [:submit])
  expect progress.standing(:hatstand).unfinished == [second]
  win(edit progress, second)
  expect progress.standing(:hatstand).unfinished.is_empty()
  expect progress.standing(:hatstand).best?.size == 3
  expect progress.standing(:menagerie) == Standing {}
  expect progress.fresh_ticket(:hatstand, first)?.number == 3
}

test "a game that was given up can be resumed, and never counts as the best" {
  var progress = Progress {}
  (first, second) = (Ticket { level: :hatstand, number: 1 }, Ticket { level: :hatstand, number: 2 })
  progress.add(first, [:give_up])
  expect progress.standing(:hatstand) == Standing { unfinished: [first] }
  win(edit progress, first)
  expect progress.standing(:hatstand) == Standing {}
  progress.add(second, [:ask])
  win(edit progress, second)
  expect progress.standing(:hatstand) == Standing { best: [:thrift, :tact] }
}

table Damage | text: Str {
  new_club   | `{"ticket":{"level":"zoo","number":1},"moves":[]}`
  far_number | `{"ticket":{"level":"hatstand","number":1000},"moves":[]}`
  new_move   | `{"ticket":{"level":"hatstand","number":1},"moves":["undo"]}`
  no_limit   | `{"ticket":{"level":"hatstand","number":1},"moves":[{"write":{"group":{},"limit":0}}]}`
  no_ticket  | `{"moves":[]}`
  no_record  | `null`
}

type Entry = whole(Record) | damaged(Damage)

test "a save gives back every game that's whole, in order, and owns up to the rest" (
  entries: List<Entry>,
) {
  var texts = List<Text>(), records = List<Record>(), lost = List<Text>()
  for entry in entries {
    match entry {
      :whole(record) => {
        texts.push(json.encode(record))
        records.push(record)
      }
      :damaged(damage) => {
        texts.push(damage.text)
        lost.push(damage.text)
      }
    }
  }

  text = `{"records":[` + texts.join(",") + "]}"
  expect read_save(text) == Progress { records }
  expect loss_in(text) == if lost.is_empty() { none } else { some(Loss.games(lost)) }
  expect read_save(json.encode(Progress { records })) == Progress { records }
  expect loss_in(json.encode(Progress { records })) is none
}

test "a save that can't be split into games is lost whole" {
  text = each("", "rubbish", "null", "[]", `{"records":null}`, `{"records":{}}`, `{"games":[]}`)
  expect loss_in(text) == :whole(text)
}

test "a save that's blank, or has fields from a later version, has lost no game" {
  record = `{"ticket":{"level":"hatstand","number":1},"moves":[],"note":1}`
  expect loss_in(`{}`) is none
  expect loss_in(`{"version":2,"records":[` + record + "]}") is none
}

test "whichever byte of a save is damaged, every game is either read or reported" {
  moves: List<Move> = [:nominate("Nico"), :write(Quota { group: Group { hat: :fez }, limit: 2 })]
  records =
    [1, 20, 300].map(number => Record { ticket: Ticket { level: :hatstand, number }, moves })
  save = json.encode(Progress { records })
  for at in 0..save.size {
    for rest in ["", save[at + 1..], "x{save[at + 1..]}", "0{save[at..]}"] {
      text = save[..at] + rest
      read_count = read_save(text)?.records.size else 0
      match loss_in(text) {
        none => expect read_count == 3
        some(:games(lost)) => expect 0 < lost.size and lost.size + read_count == 3
        some(:whole(_)) => expect read_count == 0
      }
    }
  }
}
