import calls { Edit, Seen }
import server/access_test { Customer }
import server/scenarios { Reply, TestClient, anonymous }
import server/two_worlds
import ../share/reading { Wishes }
import ./answers
import ./codes
import ./desk_cards
import ./helpers {
  a_week, asking, cancel, check_in, close_request, first_copy, hand_over, id_of, invited, joined,
  lend_until, march, new_card, offer, offer_by_id, offer_to, say_no, say_yes, shelve, signed_in,
  withdraw,
}
import ./main { play }
import ./moves
import ./offers
import ./on_behalf
import ./people
import ./requests

// This fails if a user can see or change what's another's, or use what's only for staff. It finds
// each export by itself.
test "each route keeps users apart" with scenarios {
  set_time_limit(5m)
  access_test.run(play, set_up_users, [
    :shared("/_calls/account/join"),
    :shared("/_calls/reset/*"),
    :shared_input("POST /_calls/moves/enter_code", "code"),  // A card goes to whoever has its code.
  ])
}

// The next tests play a scene twice, changing only a secret, and fail if any route then sends
// an outsider something different.
test "only staff can tell what a member's email address is" with scenarios {
  set_time_limit(5m)
  two_worlds.run(play, worlds => {
    (admin, (bo, _)) = (signed_in("admin"), invited("bo"))
    _ = worlds.secretly_either(
      owner: admin,
      outsiders: [bo, anonymous()],
      () => admin.post_call(Server.people.invite("Ann", "ann@example.com", :member)),
      () => admin.post_call(Server.people.invite("Ann", "amy@example.com", :member)),
    )
  })
}

test "a visitor can't tell what another has asked for, or declined" with scenarios {
  set_time_limit(5m)
  two_worlds.run(play, worlds => {
    (desk, ann, bo) = (signed_in("admin"), asking("ann"), asking("bo"))
    offer(desk, "bo", shelve(desk, "Dracula"))
    offer(desk, "ann", shelve(desk, "Emma"))
    anns_offer = offer_to(ann)
    desk.send(Server.offers.withdraw(id_of(desk, "ann"), Seen.of(anns_offer)))
    secret = Wishes {
      languages: [:german],
      kinds: [:romance],
      pace: 9,
      leaves: march(3),
      note: "Room 12",
    }

    _ = worlds.secretly(owner: ann, outsiders: [bo, anonymous()], () => {
      ann.send(Server.answers.decline(anns_offer))
      ann.post_call(Server.requests.change(Edit.of(a_week, secret)))
    })

    say_yes(bo)
    say_no(bo)
    _ = bo.send(Server.requests.change(Edit.of(a_week, secret)))
    cancel(bo)
  })
}

// Ann and Cy have both asked. Bo can tell that Emma is on offer or out, but not who has it.
test "a visitor can't tell who has been offered a book, or has borrowed it" with scenarios {
  set_time_limit(5m)
  is_lent = each(false, true)
  two_worlds.run(play, worlds => {
    (desk, ann, bo, cy) = (signed_in("admin"), asking("ann"), asking("bo"), asking("cy"))
    offer(desk, "bo", shelve(desk, "Dracula"))
    copy_id = first_copy(desk, shelve(desk, "Emma", 100)).id
    (ann_id, cy_id) = (id_of(desk, "ann"), id_of(desk, "cy"))
    _ = worlds.secretly_either(
      owner: desk,
      outsiders: [bo, anonymous()],
      () => give(desk, ann, ann_id, copy_id, is_lent),
      () => give(desk, cy, cy_id, copy_id, is_lent),
    )

    say_yes(bo)
    say_no(bo)
    _ = bo.send(Server.requests.change(Edit.of(a_week, Wishes { ..a_week, pace: 60 })))
    cancel(bo)
    bo.send(Server.requests.ask(a_week))
  })
}

// Bo has the card's code, but his own request stops the move.
test "a visitor can't tell what's on a desk card" with scenarios {
  set_time_limit(5m)
  two_worlds.run(play, worlds => {
    (desk, bo) = (signed_in("admin"), asking("bo"))
    _ = shelve(desk, "Emma")
    id = new_card(desk, "Maria")
    code = desk.send(Server.codes.issue(id))
    _ = worlds.secretly(owner: desk, outsiders: [bo, anonymous()], () => {
      _ = desk.send(Server.on_behalf.change(id, Edit.of(a_week, Wishes {
        ..a_week,
        note: "Room 12",
      })))

      desk.post_call(Server.desk_cards.rename(id, Edit.of("Maria", "Ivana")))
    })

    expect bo.send(Server.moves.enter_code(code)) fails _
  })
}

fn give(desk: TestClient, visitor: TestClient, id: Str, copy_id: Str, is_lent: Bool) -> Reply {
  offering = desk.post_call(Server.offers.make(id, copy_id))
  if not is_lent { return offering }
  say_yes(visitor)
  desk.post_call(Server.offers.hand_over(id, offer_to(visitor).id))
}

// This lists what any librarian may use, so that a new route in people.stet has to refuse them.
const only_for_admins = """
  /_calls/people/* except /_calls/people/list /_calls/people/invite /_calls/people/withdraw
  /_calls/people/set_disabled
  """

// This is called for each of two users, on one server.
fn set_up_users(name: Str) -> Customer {
  (user, signed_out, admin) = (joined(name), joined("old-{name}"), signed_in("admin"))
  expect signed_out.post("/_calls/sign_out", "").status() == 204
  ((clerk, _), (leaver, leaver_id)) =
    (invited("clerk-{name}", :staff), invited("left-{name}", :staff))
  use_the_library(admin, user, name)
  Customer {
    people: [user],
    staff: [copy admin, copy clerk],  // They may see every user's data.
    staff_only: [
      "/_calls/people/*", "/_calls/catalog/*", "/_calls/desk/*", "/_calls/loans/*",
      "/_calls/offers/*", "/_calls/desk_cards/*", "/_calls/on_behalf/*", "/_calls/to_tell/*",
      "/_calls/codes/*",
    ],
    refused: [(signed_out, "/_calls/account/me"), (clerk, only_for_admins)],
    leavers: [(leaver, admin.new_call(Server.people.set_disabled(leaver_id, true)))],
  }
}

// Gives the test a request that works for each export.
fn use_the_library(desk: TestClient, visitor: TestClient, name: Str) {
  // Every visitor may see what's in the catalog, so these titles leave out the name.
  read_id = shelve(desk, "Read {name.size}")
  visitor.send(Server.moves.enter_code(desk.send(Server.codes.issue(served_card(desk, name)))))
  visitor.send(Server.requests.ask(a_week))
  offer(desk, name, read_id)
  say_yes(visitor)
  hand_over(desk, id_of(desk, name))
  _ = check_in(desk, read_id)

  wishes = Wishes { ..a_week, kinds: [:crime, :humor], note: "Umbrella of {name}" }
  visitor.send(Server.requests.ask(a_week))
  _ = visitor.send(Server.requests.change(Edit.of(a_week, wishes)))
  lend_until(desk, shelve(desk, "Lent {name.size}"), march(5))
  offer(desk, name, shelve(desk, "Declined {name.size}"))
  say_no(visitor)
  offer(desk, name, shelve(desk, "Offered {name.size}"))
}

// Returns a desk card that has been through each export, and has no request or book left.
fn served_card(desk: TestClient, name: Str) -> Text {
  wishes = Wishes { ..a_week, kinds: [:crime, :humor] }
  (id, book_id) = (new_card(desk, "Card", wishes), shelve(desk, "For a card {name.size}"))
  _ = desk.send(Server.desk_cards.rename(id, Edit.of("Card", "Card of {name}")))
  _ = desk.send(Server.on_behalf.change(id, Edit.of(wishes, Wishes { ..wishes, pace: 60 })))
  desk.send(Server.on_behalf.accept(id, offer_by_id(desk, id, book_id)))
  withdraw(desk, id)
  close_request(desk, id)
  desk.send(Server.on_behalf.ask(id, wishes))
  desk.send(Server.on_behalf.lend(id, offer_by_id(desk, id, book_id)))
  _ = check_in(desk, book_id)
  id
}
