// Entering a wicket, and withdrawing one.
part of app

pub fn App.begin_wicket(edit self) {
  if not @refuse_on_event() { @ask(:how_out) }
}

pub fn App.choose_how(edit self, how: How) {
  if not how.is_striker_only { return @ask(:who_is_out(how)) }
  dismissal = Dismissal { how, batter: @card().crease_at(@cursor).striker }
  @ask_for_fielder(0, dismissal)
}

pub fn App.choose_end(edit self, runs: Runs, dismissal: Dismissal, end: End) {
  @ask_for_fielder(runs, Dismissal { ..dismissal, end })
}

fn App.ask_for_fielder(edit self, runs: Runs, dismissal: Dismissal) {
  if dismissal.how.has_fielder {
    @ask(:fielder(runs, dismissal))
  } else {
    @enter_wicket(runs, dismissal)
  }
}

// This retypes the whole cell, so an old cell's runs and kind go too.
pub fn App.enter_wicket(edit self, runs: Runs, dismissal: Dismissal) {
  claim keeps_illegal(self, old self)
  claim has_entered(self, old self, TypedBall {
    kind: kind_for(old @kind, runs),
    runs,
    dismissal,
    is_all_run: true,
  })

  if @refuse_on_event() { return }
  typed = TypedBall { kind: kind_for(@kind, runs), runs, dismissal, is_all_run: true }
  if not @is_correcting() { return @add(typed) }

  var news = @describe_dismissal(dismissal)
  if @recorded_dismissal() is some(earlier) and earlier.batter != dismissal.batter {
    news.add(", instead of {@batters().players[earlier.batter]}")
  }

  @retype(typed, news)
}

pub fn App.recorded_dismissal(self) -> Dismissal? { @batters().ball_at(@cursor)?.dismissal }

// The ball keeps its runs. It keeps its kind too, unless letters have been typed for it.
pub fn App.withdraw_dismissal(edit self) {
  claim keeps_illegal(self, old self)
  claim match entries(old self).get(old @cursor) {
    some(:ball(ball)) if ball.dismissal is not none => has_entered(self, old self, TypedBall {
      kind: if old @kind is :fair { ball.kind } else { kind_for(old @kind, ball.runs) },
      runs: ball.runs,
      is_all_run: ball.is_all_run,
    })
    else => @book == old @book
  }

  was = @batters().ball_at(@cursor) else return
  dismissal = was.dismissal else return
  kind = if @kind is :fair { was.kind } else { kind_for(@kind, was.runs) }
  typed = TypedBall { kind, runs: was.runs, is_all_run: was.is_all_run }
  @retype(typed, "{@batters().players[dismissal.batter]} wasn't out")
}

pub fn App.describe_dismissal(self, dismissal: Dismissal) -> Text {
  "{@batters().players[dismissal.batter]} out, {dismissal.how.title}"
}
