// A Session runs the view with no terminal.

// Returns the text on the screen after these keys are typed.
fn screen_after(keys: Str) -> Text {
  var app = App.new(), session = ui.Session.new((40, 10))
  session.send_keys(keys)
  frame = session.render((edit provider) => with ui.View = edit provider { show(edit app) })
  frame.text()
}

test "a digit enters a ball, and a letter before it makes it an extra" {
  expect screen_after("14.").contains("5 in 0.3 overs")
  expect screen_after("w0n4nb2l1").contains("10 in 0.1 overs")
}
