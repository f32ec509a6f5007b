import system { FakeDisk }
import ./card { Overs }
import ./delivery { Player }
import ./entry { Entry }
import ./order { Place }
import ./side { Name }

with Fs, Disk, FileInfo, FileControl = FakeDisk.new()

data Team {
  name: Name,
  renamed: (Player, Name),
  short_names: [Name?; 11],
  swap: (Place, Place),
  entries: List<Entry>,
}

test "any match is the same when it's read back" (overs: Overs, first: Team, chase: Team) {
  var scorebook = Book.new(overs)
  for (innings, team) in [(book.Innings.first, first), (book.Innings.chase, chase)] {
    edit batters = scorebook.side(innings)
    batters.name = team.name
    batters.players[team.renamed.0] = team.renamed.1
    batters.short_names = team.short_names
    batters.order.swap(team.swap.0, team.swap.1)
    for at, entry in team.entries { batters.insert(at, entry) }
  }

  var file = BookFile.open("match.json")
  file.save("match.json", scorebook)
  expect BookFile.open("match.json").saved == scorebook
}

// A save can fail after it has replaced the file, as when the last sync fails.
test "wherever a save fails, the next one works, even if the scorer has undone the change" {
  var file = BookFile.open("match.json")
  file.save("match.json", Book.new(20))
  simulate(() => {
    file.save("match.json", Book.new(30)) catch _ {}
  })

  next = Book.new(each(20, 30, 40))
  file.save("match.json", next)
  expect BookFile.open("match.json").saved == next
}

// A side as an earlier version saved it, with these fields beside its name and players.
fn old_side(fields: [Text]) -> Text {
  `{"name":"Home","players":["a","b","c","d","e","f","g","h","i","j","k"],` + fields.join(",") + "}"
}

const old_empty_side = old_side([`"deliveries":[]`])

fn open_old_file(first: Str, chase: Str = old_empty_side) -> Book {
  io.save("match.json", `{"overs":20,"first":` + first + `,"chase":` + chase + "}")
  BookFile.open("match.json").saved else panic("it wasn't read")
}

test "in a file from before boundaries were recorded, a run out's runs were completed" {
  (how, flags, fours) = each(("run_out", 0, 1), ("obstructing", 0, 1), ("caught", 1, 2))
  four = `{"kind":"fair","runs":4,"bowler":10,"takes_over":false,"dismissal":`
  wicket = `{"how":"HOW","batter":0,"end":"strikers","fielder":null}`.replace("HOW", how)
  first = old_side([`"deliveries":[` + four + "null}," + four + wicket + "}]"])

  card = open_old_file(first).replay().first
  expect card.batting[0].runs == 8 and card.wickets == 1
  expect card.flag_count() == flags and card.batting[0].fours == fours
}

test "a file from before events keeps its balls, its order and its choice of bowler" {
  four = `{"stet_version":2,"kind":"fair","runs":4,"bowler":10,"is_all_run":true}`
  choice = `{"over":0,"bowler":9,"takes_over":true}`
  first = old_side([
    `"order":{"players":[4,1,2,3,0,5,6,7,8,9,10]}`,
    `"deliveries":[` + four + "]",
    `"choices":{"chosen":[` + choice + `],"waiting":[` + choice + "]}",
  ])

  scorebook = open_old_file(first)
  figures = scorebook.replay().first.batting[4]
  expect figures.runs == 4 and figures.fours == 0
  expect scorebook.first.choices.next(0, is_over_empty: false)?.bowler == 9
}

test "a file from before short names opens with none" {
  four = `{"ball":{"stet_version":2,"kind":"fair","runs":4,"bowler":10}}`
  team = old_side([`"stet_version":2`, `"entries":[` + four + "]"])

  scorebook = open_old_file(team, chase: team)
  expect scorebook.first.short_names.all(name => name is none)
  expect scorebook.replay().first.total == 4
}
