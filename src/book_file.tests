import system { FakeDisk }
import ./card { Overs }
import ./delivery { Delivery, Player }
import ./order { Place }
import ./side { Name }

with Fs, Disk, FileInfo, FileControl = FakeDisk.new()

data Team { name: Name, renamed: (Player, Name), swap: (Place, Place), deliveries: List<Delivery> }

test "any match is the same when it's read back" (overs: Overs, first: Team, chase: Team) {
  var scorebook = Book.new(overs)
  for (innings, team) in [(book.Innings.first, first), (book.Innings.chase, chase)] {
    edit batters = scorebook.side(innings)
    batters.name = team.name
    batters.players[team.renamed.0] = team.renamed.1
    batters.order.swap(team.swap.0, team.swap.1)
    for at, ball in team.deliveries { batters.insert(at, ball) }
  }

  var file = BookFile.open("match.json")
  file.save("match.json", scorebook)
  expect BookFile.open("match.json").saved == scorebook
}

// A save can fail after it has replaced the file, as when the last sync fails.
test "wherever a save fails, the next one works, even if the scorer has undone the change" {
  var file = BookFile.open("match.json")
  file.save("match.json", Book.new(20))
  simulate(() => {
    file.save("match.json", Book.new(30)) catch _ {}
  })

  next = Book.new(each(20, 30, 40))
  file.save("match.json", next)
  expect BookFile.open("match.json").saved == next
}
