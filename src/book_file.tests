import system { FakeDisk }
import ./card { Overs }
import ./delivery { Player }
import ./entry { Entry }
import ./order { Place }
import ./side { Name }

with Fs, Disk, FileInfo, FileControl = FakeDisk.new()

data Team {
  name: Name,
  renamed: (Player, Name),
  short_names: [Name?; 11],
  swap: (Place, Place),
  entries: List<Entry>,
}

test "any match is the same when it's read back" (overs: Overs, first: Team, chase: Team) {
  var scorebook = Book.new(overs)
  for (innings, team) in [(book.Innings.first, first), (book.Innings.chase, chase)] {
    edit batters = scorebook.side(innings)
    batters.name = team.name
    batters.players[team.renamed.0] = team.renamed.1
    batters.short_names = team.short_names
    batters.order.swap(team.swap.0, team.swap.1)
    for at, entry in team.entries { batters.insert(at, entry) }
  }

  var file = BookFile.open("match.json")
  file.save("match.json", scorebook)
  expect BookFile.open("match.json").saved == scorebook
}

// A save can fail after it has replaced the file, as when the last sync fails.
test "wherever a save fails, the next one works, even if the scorer has undone the change" {
  var file = BookFile.open("match.json")
  file.save("match.json", Book.new(20))
  simulate(() => {
    file.save("match.json", Book.new(30)) catch _ {}
  })

  next = Book.new(each(20, 30, 40))
  file.save("match.json", next)
  expect BookFile.open("match.json").saved == next
}

test "in a file from before boundaries were recorded, a run out's runs were completed" {
  (how, flags, fours) = each(("run_out", 0, 1), ("obstructing", 0, 1), ("caught", 1, 2))
  four = `{"kind":"fair","runs":4,"bowler":10,"takes_over":false,"dismissal":`
  wicket = `{"how":"HOW","batter":0,"end":"strikers","fielder":null}`.replace("HOW", how)
  players = `"players":["a","b","c","d","e","f","g","h","i","j","k"]`
  first = `{"name":"Home",` + players + `,"deliveries":[` + four + "null}," + four + wicket + "}]}"
  chase = `{"name":"Away",` + players + `,"deliveries":[]}`
  io.save("match.json", `{"overs":20,"first":` + first + `,"chase":` + chase + "}")

  card = (BookFile.open("match.json").saved else panic("it wasn't read")).replay().first
  expect card.batting[0].runs == 8 and card.wickets == 1
  expect card.flag_count() == flags and card.batting[0].fours == fours
}

test "a file from before events keeps its balls, its order and its choice of bowler" {
  four = `{"stet_version":2,"kind":"fair","runs":4,"bowler":10,"is_all_run":true}`
  choice = `{"over":0,"bowler":9,"takes_over":true}`
  players = `"players":["a","b","c","d","e","f","g","h","i","j","k"]`
  order = `"order":{"players":[4,1,2,3,0,5,6,7,8,9,10]}`
  choices = `"choices":{"chosen":[` + choice + `],"waiting":[` + choice + "]}"
  first = [`{"name":"Home"`, players, order, `"deliveries":[` + four + "]", choices + "}"].join(",")
  chase = `{"name":"Away",` + players + `,"deliveries":[]}`
  io.save("match.json", `{"overs":20,"first":` + first + `,"chase":` + chase + "}")

  scorebook = BookFile.open("match.json").saved else panic("it wasn't read")
  figures = scorebook.replay().first.batting[4]
  expect figures.runs == 4 and figures.fours == 0
  expect scorebook.first.choices.next(0, is_over_empty: false)?.bowler == 9
}

test "a file from before short names opens with none" {
  players = `"players":["a","b","c","d","e","f","g","h","i","j","k"]`
  four = `{"ball":{"stet_version":2,"kind":"fair","runs":4,"bowler":10}}`
  team = `{"stet_version":2,"name":"Home",` + players + `,"entries":[` + four + "]}"
  io.save("match.json", `{"overs":20,"first":` + team + `,"chase":` + team + "}")

  scorebook = BookFile.open("match.json").saved else panic("it wasn't read")
  expect scorebook.first.short_names.all(name => name is none)
  expect scorebook.replay().first.total == 4
}
