// Who is batting, who has batted, and who is still to come.
import ./crease { Crease }
import ./delivery { Dismissal, Player, team_size }
import ./order { Order }

pub type Lineup {
  pub readonly crease: Crease,
  // Everyone who has come in, including the two at the crease.
  pub readonly appeared: List<Player>,
  pub readonly waiting: List<Player>,
}
  // Nobody is in two places at once.
  claim @crease.striker != @crease.non_striker
  claim every next in @waiting { next != @crease.striker and next != @crease.non_striker }
  claim every i in 0..@waiting.size {
    every j in 0..i { @waiting[i] != @waiting[j] }
  }

  // Each batter appears once, on coming in.
  claim @appeared.has(@crease.striker) and @appeared.has(@crease.non_striker)
  claim every next in @waiting { not @appeared.has(next) }
  claim every p in 0..team_size { @appeared.count(batter => batter == p) <= 1 }

pub fn Lineup.new(order: Order) -> Lineup {
  Lineup {
    crease: Crease { striker: order.players[0], non_striker: order.players[1] },
    appeared: copy order.players[..2],
    waiting: copy order.players[2..],
  }
}

pub fn Lineup.swap_ends(edit self) { @crease = @crease.swapped() }

// Nobody comes in after the last wicket, so then the crease stays as it was.
pub fn Lineup.replace_batter(edit self, dismissal: Dismissal) {
  if @waiting.is_empty() { return }
  incoming = @waiting.remove(0)
  @appeared.push(incoming)
  @crease = @crease.replacing(dismissal.batter, incoming, dismissal.end)
}
