import server/scenarios { TestClient, wait }
import ./account { signed_in }
import ./answers { say_no, say_yes }
import ./calendar { march }
import ./catalog { first_copy, hobbit }
import ./main { play }
import ./offers { offer, shelve }
import ./people { id_of }
import ./requests { a_week, asking, stage }

with scenarios

fn line(desk: TestClient) -> List<Text> {
  desk.send(Server.desk.queue()).waiting.map(it => "{it.asker.name} {it.choice_count}")
}

fn options_for(desk: TestClient, name: Str) -> Options {
  opened = desk.send(Server.desk.request(id_of(desk, name))) else panic("it isn't open")
  :choosing(options) = opened.progress else panic("they have an offer")
  options
}

test "the queue follows offers, declines and the passing days" {
  play(() => {
    desk = signed_in("admin")
    (short, middling) = (shelve(desk, "Short", 100), shelve(desk, "Middling", 300))
    _ = shelve(desk, "Long", 600)
    fast = asking("fast", Wishes { ..a_week, pace: 100 })
    _ = asking("steady")
    _ = asking("hurried", Wishes { ..a_week, leaves: march(3) })
    _ = asking("greek", Wishes { ..a_week, languages: [:greek] })
    expect line(desk) == ["greek 0", "hurried 1", "steady 2", "fast 3"]

    offer(desk, "fast", short)
    expect line(desk) == ["hurried 0", "greek 0", "steady 1"]
    say_no(fast)
    expect line(desk) == ["greek 0", "hurried 1", "fast 2", "steady 2"]

    desk.send(Server.catalog.add_copy(middling))
    expect line(desk) == ["greek 0", "hurried 1", "fast 2", "steady 2"]
    wait(48h)
    expect line(desk) == ["greek 0", "fast 1", "steady 1"]
  })
}

test "a book that's someone else's only choice goes last, until there's another copy" {
  play(() => {
    desk = signed_in("admin")
    (emma, _) = (shelve(desk, "Emma", 100), shelve(desk, "Walden", 300))
    (_, _) = (asking("ann"), asking("bo", Wishes { ..a_week, leaves: march(3) }))
    suggestions = options_for(desk, "ann").suggestions
    expect suggestions.map(it => it.book.title) == ["Walden", "Emma"]
    expect suggestions[0].needed_by.is_empty() and suggestions[1].needed_by == ["bo"]
    expect options_for(desk, "bo").suggestions[0].needed_by.is_empty()

    desk.send(Server.catalog.add_copy(emma))
    expect options_for(desk, "ann").suggestions.map(it => it.book.title) == ["Emma", "Walden"]
  })
}

test "closing a request, or disabling its visitor, frees the copy that they had taken" {
  play(() => {
    (desk, ann, _) = (signed_in("admin"), asking("ann"), asking("bo"))
    offer(desk, "ann", shelve(desk, "Emma"))
    say_yes(ann)
    expect line(desk) == ["bo 0"]

    asker = copy desk.send(Server.desk.queue()).pending[0].asker
    expect ann.send(Server.desk.close(Seen.of(asker))) fails e and e.kind is :forbidden
    if each(true, false) {
      desk.send(Server.desk.close(Seen.of(asker)))
      expect stage(ann) is :not_asking(idle) and idle.was_closed_by_desk
    } else {
      desk.send(Server.people.set_disabled(asker.id, true))
    }

    expect line(desk) == ["bo 1"] and desk.send(Server.desk.request(asker.id)) is none
  })
}
