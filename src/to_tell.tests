// losses.tests has each way for a card to be listed.
import test_tabs { css }
import server/scenarios { kill, start, wait }
import ../share/reading { Wishes }
import ./beach { at_the_beach, waiting_for_emma }
import ./helpers {
  a_week, check_in, is_nobody_mailed, line, march, move_due, new_card, offer_by_id, withdraw,
}
import ./main { play }
import ./on_behalf

with scenarios

const emma_is_listed: List<Text> = ["Maria (card 1): Emma"]

test "a card is listed once for a lost book, until it's told" {
  play(() => {
    scene = waiting_for_emma(:maria)
    move_due(scene.desk, scene.book_id("Emma"), march(5))
    expect line(scene.desk) == ["Maria (card 1) 1"] and scene.to_tell() == emma_is_listed

    scene.offer(scene.maria, "Kim")
    kill()
    start([])
    expect scene.to_tell() == emma_is_listed

    // Telling her about Emma, even twice, leaves what she hasn't heard about Kim.
    about_emma = copy scene.desk.send(Server.to_tell.list())[0]
    scene.maria_takes()
    withdraw(scene.desk, scene.maria)
    expect scene.to_tell() == ["Maria (card 1): Emma", "Maria (card 1): Kim"]
    for _ in 0..2 {
      scene.desk.send(Server.to_tell.told(about_emma.visitor_id, about_emma.offer_id))
    }

    expect scene.to_tell() == ["Maria (card 1): Kim"] and is_nobody_mailed(scene.since)
  })
}

test "a card that never collects its book is listed at midnight" {
  play(() => {
    scene = waiting_for_emma(:maria)
    wait(48h)
    _ = check_in(scene.desk, scene.book_id("Emma"))
    wait(36h + 50m)
    expect scene.to_tell().is_empty()  // It's 23:50 on March 4.
    wait(19m)
    expect scene.to_tell() == emma_is_listed and is_nobody_mailed(scene.since)
  })
}

test "the desk shows whom to tell, until a librarian has" with test_tabs {
  play(() => {
    scene = waiting_for_emma(:maria)
    tab = scene.desk.open_tab("/desk")
    expect not tab.is_visible("To tell")
    move_due(scene.desk, scene.book_id("Emma"), march(5))
    wait(5s)
    expect tab.is_visible("To tell")
    expect tab.texts(css(".to-tell li"))
      == ["Maria (card 1) “Emma” by J. R. R. Tolkien is no longer kept for them. Told"]
    tab.click("Told Maria (card 1) about Emma")
    expect not tab.is_visible("To tell") and scene.to_tell().is_empty()
  })
}

test "\"On offer\" goes by departure, and \"To tell\" by the oldest offer" with test_tabs {
  play(() => {
    scene = at_the_beach()
    desk = scene.desk
    olga = new_card(desk, "Olga", Wishes { ..a_week, leaves: march(10) })
    desk.send(Server.on_behalf.accept(olga, offer_by_id(desk, olga, scene.book_id("Kim"))))
    scene.offer(scene.maria, "Emma")
    scene.maria_takes()
    expect desk.open_tab("/desk").texts(css(".pending strong"))
      == ["Maria (card 1)", "Olga (card 2)"]

    for id in [scene.maria, olga] { withdraw(desk, id) }
    expect scene.to_tell() == ["Olga (card 2): Kim", "Maria (card 1): Emma"]
  })
}
