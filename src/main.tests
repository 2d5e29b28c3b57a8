// Scenes run the real main on a simulated network, disk and clock.
import test_tabs { css, open_tab }
import server/scenarios
import ./busy_day { busy_morning }

// Starts the server and runs a scene. Put any settings that the server needs here, as in "LIMIT=5".
pub fn play(scene: fn()) {
  settings: [Str] = [
    "ADMIN_EMAIL=admin@example.com",
    "ADMIN_PASSWORD=a-password",
    "SMTP={scenarios.mail_relay_address("smtp")}",
    "MAIL_FROM=app@example.com",
    "SITE_URL=https://app.example",
  ]

  scenarios.run(main, settings: settings, scene)
}

test "every screen fits a phone" with scenarios, test_tabs {
  set_time_limit(2m)
  play(() => {
    day = busy_morning()
    desk = day.desk.open_tab("/")
    desk.resize(360, 740)
    for screen in [
      "/desk",
      "/desk/{day.queued_id}",
      "/desk/{day.taken_id}",
      "/desk/{day.card_id}",
      "/desk/{day.idle_card_id}",
      "/desk/new",
      "/desk/cards?search=mari",
      "/catalog",
      "/catalog/{day.book_id}",
      "/people",
      "/my-book",
    ] {
      desk.visit(screen)
      expect not desk.overflows_horizontally(css("html"))
    }

    for tab in [
      day.queued.open_tab("/"),
      day.offered.open_tab("/"),
      open_tab("/", browser: "new"),
    ] {
      tab.resize(360, 740)
      expect not tab.overflows_horizontally(css("html"))
    }
  })
}
