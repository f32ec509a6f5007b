// A batting order. Deliveries name players by the team sheet, so it can change under them.
import json { Json }
import ./delivery { Player, team_size }

// A place in the order, counted from 0.
pub type Place = Int where 0 <= it < team_size

pub type Order { pub readonly players: List<Player> = [0, 1, 2, 3, 4, 5, 6, 7, 8, 9, 10] }
  // Everyone bats once.
  claim @players.size == team_size
  // allow(slow-guard): the claim above has already limited the list to eleven.
  claim every i in 0..@players.size {
    every j in 0..i { @players[i] != @players[j] }
  }

pub Order is Json

pub fn Order.new() -> Order { Order {} }

pub fn Order.swap(edit self, a: Place, b: Place) { @players.swap(a, b) }
