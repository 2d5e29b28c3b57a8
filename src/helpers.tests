// The steps that the tests share. beach.tests and busy_day.tests have whole scenes to start from,
// and `play`, in main.tests, starts the server.
//
// `Server.FILE.NAME(…)` makes the call that the page would. A client's `send` sends it and returns
// the result, or fails as it would on the page. `post_call` returns the whole reply.
import calls { Seen }
import test_tabs { BrowserTab, role }
import time { Date }
import server/scenarios {
  Checkpoint, Reply, TestClient, anonymous, as_user, becomes_true, checkpoint, last_as_reply, wait,
}
import ../share/books { Details, Pages }
import ../share/joining { anyone_may_join }
import ../share/reading { Wishes }
import ./account
import ./answers { ShownOffer }
import ./catalog { ShownCopy }
import ./desk { Options, ShownRequest }
import ./desk_cards
import ./loans
import ./offers
import ./people
import ./requests { Queued, Stage }
import ./reset
import ./roles { Role }
import ./state { UserName }

// Scenes start on Monday, March 1, 2027, just after 11:00 in Bulgaria.
pub fn march(day: Int) -> Date { Date.of(2027, 3, day) else panic("March has no such day") }

// ## Accounts

pub fn joined(name: Str) -> TestClient {
  if not anyone_may_join { return invited(name).0 }
  since = checkpoint()
  _ = post_join(name, none)
  as_user(name).with_login(post_join(name, mailed_code(name, since)))
}

pub fn post_join(name: Str, code: Text?) -> Reply {
  anonymous().post_call(Server.account.join(name, "{name}@example.com", "a-password", code))
}

// The settings in `play` add an admin, who is `signed_in("admin")`.
pub fn signed_in(name: Str) -> TestClient {
  signing_in = Server.account.sign_in("{name}@example.com", "a-password")
  as_user(name).with_login(anonymous().post_call(signing_in))
}

// Returns someone whom the admin has invited, and their account's id. `name` is in their address,
// and is also what they're called, unless they have a `full_name`.
pub fn invited(name: Str, role: Role = :member, full_name: Str? = none) -> (TestClient, Text) {
  admin = signed_in("admin")
  expect link_works(send_invitation(admin, name, role, full_name))
  (signed_in(name), id_of(admin, name))
}

// Returns the code in the link that they're mailed.
pub fn send_invitation(sender: TestClient, name: Str, role: Role, full_name: Str? = none) -> Text {
  since = checkpoint()
  sender.send(Server.people.invite(full_name else name, "{name}@example.com", role))
  mailed_code(name, since)
}

// If it works, the invitation has now been accepted.
pub fn link_works(code: Str) -> Bool {
  reply = anonymous().post_call(Server.reset.set_password(code, "a-password"))
  expect reply.status() < 500
  reply.status() == 200
}

pub fn id_of(staff: TestClient, name: Str) -> Text {
  everyone = staff.send(Server.people.list())
  copy (everyone.first_where(it => it.email == "{name}@example.com") else panic("not listed")).id
}

// ## Books

pub const hobbit = Details {
  title: "The Hobbit",
  author: "J. R. R. Tolkien",
  language: :english,
  kind: :fantasy,
  pages: 300,
}

// Adds a book in English, and returns its id.
pub fn shelve(desk: TestClient, title: Str, pages: Pages = 300) -> Text {
  desk.send(Server.catalog.add(Details { ..hobbit, title, pages }))
}

pub fn first_copy(desk: TestClient, book_id: Str) -> ShownCopy {
  copy desk.send(Server.catalog.one(book_id)).copies[0]
}

pub fn numbered_copy(desk: TestClient, book_id: Str, number: Int) -> ShownCopy {
  copies = desk.send(Server.catalog.one(book_id)).copies
  copy (copies.first_where(it => it.number == number) else panic("there's no such copy"))
}

// Lends a book's first copy to someone who has no account.
pub fn lend_until(desk: TestClient, book_id: Str, due: Date) {
  desk.send(Server.loans.lend(Seen.of(first_copy(desk, book_id)), due))
}

// Gives a book's first copy a new day to be back.
pub fn move_due(desk: TestClient, book_id: Str, due: Date) {
  desk.send(Server.loans.move_due(Seen.of(first_copy(desk, book_id)), due))
}

// Returns whom the copy should be put aside for.
pub fn check_in(desk: TestClient, book_id: Str, number: Int = 1) -> Text? {
  desk.send(Server.loans.take_back(Seen.of(numbered_copy(desk, book_id, number)))).kept_for
}

pub fn remove_copy(desk: TestClient, book_id: Str, number: Int = 1) {
  desk.send(Server.catalog.remove_copy(Seen.of(numbered_copy(desk, book_id, number))))
}

// ## What a visitor does and sees

// Seven days at 50 pages is time for 350.
pub const a_week = Wishes { languages: [:english], pace: 50, leaves: march(8) }

// Returns a new visitor who has asked for a book.
pub fn asking(name: Str, wishes: Wishes = a_week) -> TestClient {
  visitor = joined(name)
  visitor.send(Server.requests.ask(wishes))
  visitor
}

pub fn stage(visitor: TestClient) -> Stage { visitor.send(Server.requests.mine()).stage }

pub fn queued(visitor: TestClient) -> Queued {
  :queued(in_queue) = stage(visitor) else panic("they aren't in the queue")
  in_queue
}

pub fn titles_for(visitor: TestClient) -> List<Text> {
  queued(visitor).possibilities.map(it => it.book.title)
}

pub fn offer_to(visitor: TestClient) -> ShownOffer {
  :offered(offered) = stage(visitor) else panic("they have no offer")
  offered.offer
}

pub fn say_yes(visitor: TestClient) {
  visitor.send(Server.answers.accept(Seen.of(offer_to(visitor))))
}

pub fn say_no(visitor: TestClient) { visitor.send(Server.answers.decline(offer_to(visitor))) }

pub fn cancel(visitor: TestClient) {
  visitor.send(Server.requests.cancel(Seen.of(queued(visitor).request)))
}

// ## What the desk does and sees

pub fn new_card(desk: TestClient, name: UserName, wishes: Wishes = a_week) -> Text {
  desk.send(Server.desk_cards.make(wishes, name))
}

pub fn line(desk: TestClient) -> List<Text> {
  desk.send(Server.desk.queue()).waiting.map(it => "{it.asker.name} {it.choice_count}")
}

pub fn options_of(desk: TestClient, visitor_id: Str) -> Options {
  opened = desk.send(Server.desk.request(visitor_id)) else panic("it isn't open")
  :choosing(options) = opened.progress else panic("they have an offer")
  options
}

// Offers a book's first copy to an account or a card, and returns the offer as the desk sees it.
pub fn offer_by_id(desk: TestClient, visitor_id: Str, book_id: Str) -> Seen<ShownOffer> {
  desk.send(Server.offers.make(visitor_id, first_copy(desk, book_id).id))
  Seen.of(pending_offer(desk, visitor_id))
}

pub fn offer(desk: TestClient, name: Str, book_id: Str) {
  _ = offer_by_id(desk, id_of(desk, name), book_id)
}

pub fn pending_offer(desk: TestClient, visitor_id: Str) -> ShownOffer {
  pending = desk.send(Server.desk.queue()).pending
  copy (pending.first_where(it => it.asker.id == visitor_id) else panic("they have no offer")).offer
}

pub fn withdraw(desk: TestClient, visitor_id: Str) {
  desk.send(Server.offers.withdraw(visitor_id, Seen.of(pending_offer(desk, visitor_id))))
}

pub fn hand_over(desk: TestClient, visitor_id: Str) {
  desk.send(Server.offers.hand_over(visitor_id, pending_offer(desk, visitor_id).id))
}

// Closes a request as it stands now.
pub fn close_request(desk: TestClient, visitor_id: Str) {
  open = desk.send(Server.desk.request(visitor_id)) else panic("they aren't asking")
  shown = if open.progress is :pending(pending) { some(copy pending.offer) } else { none }
  desk.send(Server.desk.close(Seen.of(ShownRequest { asker: open.asker, offer: shown })))
}

// ## Mail

pub data Received { subject: Text, text: Text }

const link = "\n\nhttps://app.example/my-book\n"

pub fn how_about(title: Str) -> Received {
  Received {
    subject: "A book for you",
    text: "How about “{title}” by J. R. R. Tolkien? Take it, or ask for another:{link}",
  }
}

pub const emma_is_back = Received {
  subject: "Your book is back",
  text: "“Emma” by J. R. R. Tolkien is waiting for you at the desk.{link}",
}

pub const emma_is_not_kept = Received {
  subject: "Your book is no longer kept",
  text: "“Emma” by J. R. R. Tolkien is no longer being kept for you. See where things stand:{link}",
}

// Gives mail time to arrive, and returns all that has reached them with a subject that starts with
// `about`. Several are sent at once, so it's sorted.
pub fn inbox(
  name: Str,
  since: Checkpoint,
  about: Str = "",
  after: Duration = 30s,
) -> List<Received> {
  wait(after)
  since.outgoing_calls("MAIL {name}@example.com")
    .map(call => Received {
      subject: call.header("subject"),
      text: last_as_reply([copy call]).body,
    })
    .filter(it => it.subject.starts_with(about))
    .sorted_by(it => (it.subject[..], it.text[..]))
}

pub fn is_nobody_mailed(since: Checkpoint) -> Bool {
  wait(30s)
  since.outgoing_calls("MAIL").is_empty()
}

// A checkpoint that leaves out the mail about all that has happened so far.
pub fn after_the_mail() -> Checkpoint {
  wait(30s)
  checkpoint()
}

// Returns the code in the newest mail to them, which starts with that or with a link that ends in
// it.
pub fn mailed_code(name: Str, since: Checkpoint) -> Text {
  to_them: Text = "MAIL {name.lower_ascii()}@example.com"
  expect becomes_true(20s, () => not since.outgoing_calls(to_them).is_empty())
  line = copy last_as_reply(since.outgoing_calls(to_them)).body.lines()[0]
  Text(line.cut('#').1 else line)
}

// ## Forms

pub fn join_by_form(tab: BrowserTab, name: Str) {
  if not anyone_may_join {
    _ = invited(name)
    return sign_in_by_form(tab, name, "a-password")
  }

  tab.click("Create an account")
  tab.type("Email", "{name}@example.com")
  tab.type("Name", name)
  tab.type("Password", "a-password")
  since = checkpoint()
  tab.click("Join")
  tab.type("Code", mailed_code(name, since))
  tab.click("Join")
}

pub fn sign_in_by_form(tab: BrowserTab, name: Str, password: Str) {
  tab.type("Email", "{name}@example.com")
  tab.type("Password", password)
  tab.click("Sign in")
}

// `who` is "they" in the desk's forms.
pub fn pick_language(tab: BrowserTab, typed: Str, option: Str, who: Str = "you") {
  tab.type("Languages {who} read", typed)
  tab.click(role(:option, option))
}
