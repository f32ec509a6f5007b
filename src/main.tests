// These tests run the real main on a simulated machine, where waiting takes no time.
import tasks
import extra/tui
import server/scenarios {
  HostProcess, becomes_true, main_host, power_loss, read_file, run_command, start_command,
  write_file,
}

fn on_machine(scene: fn()) { scenarios.run(main, autostart: false, scene) }

fn screen(scorer: HostProcess) -> Text {
  var pane = tui.Pane.new(80, 24, 0)
  _ = pane.push(scorer.terminal_output().bytes)
  pane.frame(0).text()
}

// Types the keys, and waits for the screen to show the text.
fn press(scorer: HostProcess, keys: Str, expected: Str) {
  scorer.type_text(keys)
  expect becomes_true(5s, () => screen(scorer).contains(expected))
}

fn start(expected: Str) -> HostProcess {
  scorer = start_command("match.json", has_terminal: true)
  expect becomes_true(5s, () => screen(scorer).contains(expected))
  scorer
}

fn start_new_match() -> HostProcess {
  scorer = start("Batting first")
  press(scorer, "tok4", "Home 4/0 (0.1)")
  _ = tasks.sleep(1s)
  scorer
}

fn saved_total() -> Int {
  json.decode_saved<Book>(read_file("match.json") else panic("no file")).replay().first.total
}

test "the README's first match runs as it's shown" with scenarios {
  on_machine(() => {
    scorer = start("Batting first")
    press(scorer, "\x1b", "0.1 Home 1 to face")
    press(scorer, "1", "Who bowled that ball?")
    press(scorer, "kxb", "1 Away 11   1   W   _                       1/1")
    expect screen(scorer).contains("1   2   3                        +1")
    press(scorer, "\x1b[H2", "1 Away 11   2   W!  _                       2/1")
    expect screen(scorer).contains("1   1   3                        +2")
    press(scorer, "f", "0.2 has Home 2 out, bowled, but Home 1 was on strike.")
    press(scorer, "xb", "0.2: Home 1 out, bowled, instead of Home 2.")
    expect not screen(scorer).contains("flagged")
    scorer.type_text("\rq")
    expect scorer.wait_for_exit(5s) == 0
    _ = start("0.3 Away 11 to Home 3")
  })
}

test "the last ball is saved however the scorer leaves" with scenarios {
  (key, exit_code) = each(("q", 0), ("\x03", 130))
  on_machine(() => {
    scorer = start_new_match()
    scorer.type_text("6{key}")
    expect scorer.wait_for_exit(5s) == exit_code and saved_total() == 10
  })
}

test "after a signal, the match carries on with its flags" with scenarios {
  is_killed = each(false, true)
  on_machine(() => {
    scorer = start_new_match()
    press(scorer, "xb\x1b[H1", "1 entry flagged")
    if is_killed { _ = tasks.sleep(1s) }
    scorer.signal(if is_killed { :kill } else { :term })
    _ = scorer.wait_for_exit(10s)
    press(start("Home 1/1 (0.2)"), "f", "has Home 1 out, bowled, but Home 2 was on strike")
  })
}

test "a ball is saved soon after it's typed, even if the scorer is busy" with scenarios {
  (opening, busy) = each(("", "\x1b[D"), ("x", "z"), ("t\r", "a"), ("s", "s"))
  on_machine(() => {
    scorer = start_new_match()
    scorer.type_text("6{opening}")
    for _ in 0..5 {
      _ = tasks.sleep(40ms)
      scorer.type_text(busy)
    }

    expect saved_total() == 10
  })
}

test "the last ball is saved if the terminal is closed" with scenarios {
  on_machine(() => {
    scorer = start_new_match()
    scorer.type_text("6")
    _ = tasks.sleep(20ms)
    expect saved_total() == 4
    scorer.signal(:hup)
    expect scorer.wait_for_exit(10s) is not none and saved_total() == 10
  })
}

test "whatever fails, the file has a whole match, and a clean exit means it's the last"
    with scenarios {
  on_machine(() => {
    scorer = start_new_match()
    exit_code = simulate(() => {
      scorer.type_text("6")
      _ = tasks.sleep(150ms)
      scorer.type_text("1q")
      scorer.wait_for_exit(20m)
    })

    power_loss()
    expect saved_total() is 4 | 10 | 11 and exit_code is not none
    if exit_code == 0 { expect saved_total() == 11 }
    if exit_code == 1 { expect scorer.terminal_output().contains(`"runs":1`) }
  })
}

test "a match that's reopened during the chase carries on with the chase" with scenarios {
  on_machine(() => {
    scorer = start_new_match()
    scorer.type_text("\tok1q")
    expect scorer.wait_for_exit(5s) == 0
    press(start("Away 1/0 (0.1)"), "2", "Home 4/0 (0.1)   Away 3/0 (0.2)")
  })
}

test "a full disk is shown until a save works" with scenarios {
  on_machine(() => {
    scorer = start_new_match()
    main_host().edit_disk(disk => disk.free_bytes = 0)
    press(scorer, "6", "Not saved")
    expect saved_total() == 4

    main_host().edit_disk(disk => disk.free_bytes = 1 << 30)
    expect becomes_true(5s, () => not screen(scorer).contains("Not saved"))
    expect saved_total() == 10
  })
}

test "of two scorers who type at once, one is saved, and the other is told" with scenarios {
  on_machine(() => {
    first = start_new_match()
    second = start("Home 4/0")
    first.type_text("1")
    second.type_text("2")
    _ = tasks.sleep(5s)
    (winner, loser, total) = if saved_total() == 5 {
      (first, second, 5)
    } else {
      (second, first, 6)
    }

    expect screen(loser).contains("Not saved: another program has changed the file")

    winner.type_text("q")
    loser.type_text("q")
    expect winner.wait_for_exit(5s) == 0 and loser.wait_for_exit(5s) == 1
    expect saved_total() == total and loser.terminal_output().contains(`"runs":` + "{7 - total}")
  })
}

test "a file that was removed after the last ball is written again on leaving" with scenarios {
  on_machine(() => {
    scorer = start_new_match()
    main_host().edit_disk(disk => disk.files.retain((name, _) => not name.ends_with("match.json")))
    expect read_file("match.json") is none
    scorer.type_text("q")
    expect scorer.wait_for_exit(5s) == 0 and saved_total() == 4
  })
}

test "if the file was replaced after the last ball, the match is printed on leaving"
    with scenarios {
  on_machine(() => {
    scorer = start_new_match()
    write_file("match.json", "shopping list")
    scorer.type_text("q")
    expect scorer.wait_for_exit(5s) == 1 and scorer.terminal_output().contains(`"runs":4`)
    expect read_file("match.json") == "shopping list"
  })
}

test "someone who only looked at the match leaves cleanly while the scorer goes on" with scenarios {
  on_machine(() => {
    scorer = start_new_match()
    onlooker = start("Home 4/0")
    scorer.type_text("6")
    expect becomes_true(5s, () => saved_total() == 10)
    onlooker.type_text("q")
    expect onlooker.wait_for_exit(5s) == 0 and saved_total() == 10
  })
}

test "a file that isn't a valid match is left alone" with scenarios {
  valid = json.encode(Book.new(20))
  contents = each(
    "shopping list",
    "",
    valid.replace(`"overs":20`, `"overs":0`),
    valid.replace("[0,1,2,", "[0,0,2,"),
    valid.replace("[0,1,2,", "[0,2,"),
    valid.replace(`"entries":[]`, `"entries":[{"ball":{"kind":"fair","runs":1,"bowler":11}}]`),
  )
  on_machine(() => {
    write_file("match.json", contents)
    result = run_command("match.json")
    expect result.exit_code == 1 and result.stderr.contains("can't open the match")
    expect read_file("match.json") == contents
  })
}

test "the program says so if there's no terminal, or no folder for the file" with scenarios {
  on_machine(() => {
    result = run_command("match.json")
    expect result.exit_code == 1 and result.stderr.contains("can't use the terminal")
    expect run_command("missing/match.json").stderr.contains("can't open the match")
  })
}

test "a boundary typed over a run out is still flagged after leaving" with scenarios {
  on_machine(() => {
    scorer = start("Batting first")
    scorer.type_text("tokxrs0sa\x1b[H4q")
    expect scorer.wait_for_exit(5s) == 0
    press(start("Home 4/1"), "f", "4+W!")
  })
}

test "a choice of bowler is still there after leaving" with scenarios {
  (keys, score, figures) = each(
    ("......oj.....4oi", "Home 4/0 (2.0)", "Away 9        0.1-0-4-0"),
    ("...Oj", "Home 0/0 (0.3)", "Away 10       0.1-0-4-0"),
  )
  on_machine(() => {
    scorer = start("Batting first")
    scorer.type_text("tok{keys}q")
    expect scorer.wait_for_exit(5s) == 0
    again = start(score)
    press(again, "4", figures)
    expect not screen(again).contains("flagged")
  })
}

test "events are still there after leaving, and penalty runs don't begin the chase" with scenarios {
  on_machine(() => {
    scorer = start("Batting first")
    press(scorer, "tok...ep...ojepes4", "Home 14/0 (1.1)")
    press(scorer, "\tep\t", "Away 5/0 (0.0)")
    _ = tasks.sleep(1s)
    before = screen(scorer)
    scorer.type_text("q")
    expect scorer.wait_for_exit(5s) == 0
    again = start("Home 14/0 (1.1)")
    expect screen(again) == before
    press(again, "s", "pen 10")
  })
}

test "a short name is still with its player after leaving" with scenarios {
  on_machine(() => {
    scorer = start("Batting first")
    press(scorer, "\x1b[B\x1b[Bnde Kock\r+", "No. 2  Home 1 [de Kock]")
    scorer.type_text("tok14q")
    expect scorer.wait_for_exit(5s) == 0
    again = start("2   deK deK")
    press(again, "t", "No. 2  Home 1 [de Kock]")
  })
}
