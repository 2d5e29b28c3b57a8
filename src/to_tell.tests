import calls { Edit }
import test_tabs { css }
import server/scenarios { kill, move_clock, start, wait }
import ../share/reading { Wishes }
import ./beach { Beach, at_the_beach }
import ./catalog
import ./desk
import ./helpers {
  a_week, check_in, close_request, hobbit, is_nobody_mailed, lend_until, line, march, move_due,
  pending_offer, remove_copy, withdraw,
}
import ./main { play }
import ./on_behalf

with scenarios

const emma_is_listed: List<Text> = ["Maria (card 1): Emma"]

// Emma is out until March 3, so her last day to collect it is March 4.
fn maria_waits_for_emma(has_taken: Bool = true) -> Beach {
  scene = at_the_beach()
  lend_until(scene.desk, scene.book_id("Emma"), march(3))
  scene.offer(scene.maria, "Emma")
  if has_taken { scene.maria_takes() }
  scene
}

fn Beach.emma_slips(self) { move_due(@desk, @book_id("Emma"), march(5)) }

test "a card is listed once for a lost book, until it's told" {
  play(() => {
    scene = maria_waits_for_emma()
    scene.emma_slips()
    expect line(scene.desk) == ["Maria (card 1) 1"] and scene.to_tell() == emma_is_listed

    scene.offer(scene.maria, "Kim")
    kill()
    start([])
    expect scene.to_tell() == emma_is_listed

    // Telling her about Emma, even twice, leaves what she hasn't heard about Kim.
    emma = copy scene.desk.send(Server.to_tell.list())[0]
    scene.maria_takes()
    withdraw(scene.desk, scene.maria)
    expect scene.to_tell() == ["Maria (card 1): Emma", "Maria (card 1): Kim"]
    for _ in 0..2 {
      scene.desk.send(Server.to_tell.told(emma.visitor_id, emma.offer_id))
    }

    expect scene.to_tell() == ["Maria (card 1): Kim"] and is_nobody_mailed(scene.since)
  })
}

test "a card that never collects its book is listed at midnight" {
  play(() => {
    scene = maria_waits_for_emma()
    wait(48h)
    _ = check_in(scene.desk, scene.book_id("Emma"))
    wait(36h + 50m)
    expect scene.to_tell().is_empty()  // It's 23:50 on March 4.
    wait(19m)
    expect scene.to_tell() == emma_is_listed and is_nobody_mailed(scene.since)
  })
}

// Each way for her offer to end, and whether that's news to her if she has taken it.
table Ending      | is_news: Bool {
  return_slips    | true
  withdrawn       | true
  closed          | true
  copy_removed    | true
  book_is_another | true
  declined_late   | true
  declined        | false
  pace_drops      | false
  handed_over     | false
}

fn Beach.end(self, ending: Ending) {
  (emma, shown) = (@book_id("Emma"), pending_offer(@desk, @maria))
  match ending {
    :return_slips => @emma_slips()
    :withdrawn => withdraw(@desk, @maria)
    :closed => close_request(@desk, @maria)
    :copy_removed => remove_copy(@desk, emma)
    :book_is_another => _ = @desk.send(
      Server.catalog.correct(
        emma,
        Edit.of(
          Details { ..hobbit, title: "Emma", pages: 200 },
          Details { ..hobbit, title: "Middlemarch", pages: 880 },
        ),
      )
    )
    :declined_late => {
      move_clock(96h)  // Her time has run out, but this comes before the change at midnight.
      @desk.send(Server.on_behalf.decline(@maria, shown))
    }
    :declined => @maria_declines()
    :pace_drops => _ =
      @desk.send(Server.on_behalf.change(@maria, Edit.of(a_week, Wishes { ..a_week, pace: 10 })))
    :handed_over => {
      _ = check_in(@desk, @book_id("Emma"))
      @maria_borrows()
    }
  }

  expect @desk.send(Server.desk.queue()).pending.is_empty()
}

test "a card is listed just when an account would be mailed" {
  set_time_limit(2m)
  play(() => {
    (has_taken, ending) = (each(true, false), each(Ending.all))
    scene = maria_waits_for_emma(has_taken)
    scene.end(ending)
    expect scene.to_tell() == if has_taken and ending.is_news { emma_is_listed } else { [] }
    expect is_nobody_mailed(scene.since)
  })
}

test "the desk shows whom to tell, until a librarian has" with test_tabs {
  play(() => {
    scene = maria_waits_for_emma()
    tab = scene.desk.open_tab("/desk")
    expect not tab.is_visible("To tell")
    scene.emma_slips()
    wait(5s)
    expect tab.is_visible("To tell")
    expect tab.texts(css(".to-tell li"))
      == ["Maria (card 1) “Emma” by J. R. R. Tolkien is no longer kept for them. Told"]
    tab.click("Told Maria (card 1) about Emma")
    expect not tab.is_visible("To tell") and scene.to_tell().is_empty()
  })
}
