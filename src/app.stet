// The state of the interface, and what the scorer can do to it.
import ./card { Card }
import ./delivery { Delivery, Kind, Runs }

pub data App {
  deliveries: List<Delivery> = [],
  // What has been typed so far of the next entry, which its runs will finish.
  kind: Kind = :fair,
}

pub fn App.new() -> App { App {} }

pub fn App.card(self) -> Card { card.replay(@deliveries) }

// Byes and leg byes combine with a no-ball that was typed first. Any other kind starts again.
table combine(typed: Kind, added: Kind) -> Kind {
  :no_ball or :no_ball_bye or :no_ball_leg_bye | :bye => :no_ball_bye
  :no_ball or :no_ball_bye or :no_ball_leg_bye | :leg_bye => :no_ball_leg_bye
  _ | _ => added
}

pub fn App.type_kind(edit self, kind: Kind) { @kind = combine(@kind, kind) }

pub fn App.type_runs(edit self, runs: Runs) {
  @deliveries.push(Delivery { kind: replace(edit @kind, :fair), runs })
}
