import test_tabs { BrowserTab, css, wait }
import ./rules/mills { plans }
import ./rules/recording { demos }
import ./testing/moves { rash, reckless, rest }
import ./testing/playing { open_game, open_menu, play_moves }
import ./testing/run { Run }

with test_tabs

fn shown(tab: BrowserTab) -> (List<Text>, Int) {
  (tab.texts(css(".best")), tab.count(css(".rosette.won")))
}

test "a slower landing adds its rosettes but keeps the best time, even after a reload" {
  set_time_limit(2m)
  tab = open_game()
  tab.store(
    :local,
    "records",
    `{"mills":{"Lark Mill":{"milliseconds":9050,"rosettes":["under_par"]}}}`,
  )
  play_moves(tab, demos[0])
  expect tab.count(css("#rosettes .won")) == 3 and tab.has_text(css("#rosettes"), "Under 20\u{a0}s")
  tab.reload()
  expect shown(tab) == (["9.0 s"], 3)
}

test "a landing counts even if the player restarts before its result is shown" {
  set_time_limit(2m)
  tab = open_game()
  play_moves(tab, demos[0], then_wait: 200ms)
  tab.press("r")
  tab.click("Pause")
  tab.click("All mills")
  expect shown(tab) == (["11.3 s"], 3)
}

test "neither a snap nor the demo's landing is recorded" {
  set_time_limit(2m)
  tab = open_game()
  play_moves(tab, reckless)
  tab.click("All mills")
  tab.set_frame_rate(10)
  wait(14s)
  expect shown(tab) == ([], 0)
}

test "records that can't be read don't stop the game" {
  tab = open_menu()
  tab.store(:local, "records", `{"mills":{"Lark Mill":{"milliseconds":-1}}}`)
  tab.reload()
  expect shown(tab) == ([], 0) and tab.is_visible("Play Lark Mill")
}

test "the keyboard alone can find out which of each mill's rosettes are won" {
  set_time_limit(2m)
  tab = open_menu()
  for plan in reverse plans {
    tab.press("shift+tab")
    tab.press("enter")
    expect tab.is_focused(plan.name)
    rosettes = [
      ("every_tuft", "Every tuft"),
      ("no_kinks", "No kinks"),
      ("under_par", "Under {plan.par_seconds} s"),
    ]
    for (won, _) in rosettes {
      best = `{"milliseconds":9050,"rosettes":["` + won + `"]}`
      tab.store(:local, "records", `{"mills":{"` + plan.name + `":` + best + `}}`)
      expect tab.texts(css("#rosettes li")) == rosettes.map(((name, label)) => if name == won {
        "Won: {label}"
      } else {
        "Not won: {label}"
      })
    }
  }
}

test "a landing after a join is recorded by the clock, with its 10 s" {
  set_time_limit(2m)
  tab = open_game(mill: "Teasel Mill")
  play_moves(tab, rash)
  tab.click("Join the yarn")
  play_moves(tab, demos[1])
  expect tab.is_visible("Safe in the basket") and not tab.is_visible("Join the yarn")
  tab.click("All mills")

  // The snap came at 1.6 s, and the demo takes 21.0 s by itself.
  expect Run(1, demos[1] + rest).trip.milliseconds() / 100 == 210 and shown(tab) == (["32.6 s"], 3)
}
