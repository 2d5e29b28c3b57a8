// Plays generated days at the library on the real server and on a plain model of NOTES.md, and
// compares what everyone is shown and mailed after each step. The model uses none of the server's
// code.
import calls { Edit, Seen }
import server/scenarios { Checkpoint, Reply, TestClient, checkpoint, wait }
import ../share/reading { Wishes }
import ./answers { ShownOffer }
import ./catalog { Entry, ShownCopy }
import ./codes
import ./desk
import ./desk_cards
import ./helpers {
  a_week, asking, close_request, id_of, inbox, march, new_card, options_of, pending_offer, say_no,
  say_yes, shelve, signed_in, stage,
}
import ./loans
import ./main { play }
import ./moves
import ./offers
import ./on_behalf
import ./requests
import ./to_tell

// Maria has a desk card. Whenever it moves to an account, another Maria gets a new one.
type Who = ann | bo | maria
type Account = ann | bo

// Emma has two copies, and a third can be added.
table Volume | title: Str | number: Int | pages: Int {
  emma       | "Emma"     | 1           | 100
  other_emma | "Emma"     | 2           | 100
  walden     | "Walden"   | 1           | 300
  new_emma   | "Emma"     | 3           | 100
}

table Speed | pace: Int {
  slow      | 20
  steady    | 50
  fast      | 150
}

type Days = Int where 0 <= it <= 6

type Step =
  | ask(Who, Speed)
  | cancel(Who)
  | offer(Who, Volume)
  | take_offer(Who)
  | decline(Who)
  | withdraw(Who)
  | close(Who)
  | collect(Who)
  | lend(Volume, Days)
  | take_back(Volume)
  | add_copy
  | next_day
  | lend_to_maria
  | tell_maria
  | move_to(Account)

type Steps = List<Step> where it.size <= 20

// Days are days of March.
data Reader {
  is_open: Bool = true,
  pace: Int = 50,
  leaves: Int = 8,
  turn: Int,  // how many requests were made before theirs
  offer: Volume? = none,
  has_taken: Bool = false,
  in_hand: Volume? = none,
  declined: List<Text> = [],
  borrowed: List<Text> = [],
  mail: List<(Text, Text)> = [],  // each one's subject, and the title that it names
}

const not_kept = "Your book is no longer kept"

fn Reader.lose_offer(edit self) {
  if @offer.take() is some(volume) and @has_taken { @mail.push((not_kept, volume.title)) }
}

data Model {
  today: Int = 1,
  readers: List<Reader> = [Reader { turn: 0 }, Reader { turn: 1 }, Reader { turn: 2 }],
  requests_made: Int = 3,
  due: List<Int?> = [none, none, none, none],
  volumes: List<Volume> = [:emma, :other_emma, :walden],
}

fn Model.is_asking(self, reader: Reader) -> Bool { reader.is_open and @today < reader.leaves }
fn Model.is_held(self, volume: Volume) -> Bool { @readers.any(it => it.offer == volume) }

fn Model.fits(self, reader: Reader, volume: Volume) -> Bool {
  var pages_read = 0
  for day in @today..reader.leaves {
    if day >= (@due[Int(volume)] else 0) { pages_read += reader.pace }
  }

  pages_read >= volume.pages
}

fn Model.could_have(self, reader: Reader, volume: Volume) -> Bool {
  is_overdue = @due[Int(volume)] is some(day) and day < @today
  @fits(reader, volume)
    and not is_overdue
    and not @is_held(volume)
    and not reader.declined.has(volume.title)
    and not reader.borrowed.has(volume.title)
}

fn Model.choices(self, reader: Reader) -> List<Text> {
  titles: List<Text> = ["Emma", "Walden"]
  titles.filter(title => @volumes.any(it => it.title == title and @could_have(reader, it)))
}

fn Model.let_offers_lapse(edit self, step: Step) {
  for i in 0..@readers.size {
    if @readers[i].offer is some(volume)
        and not (@readers[i].is_open and @fits(@readers[i], volume)) {
      is_own_doing = step is :ask(who, _) | :cancel(who) and Int(who) == i
      if is_own_doing { @readers[i].offer = none } else { @readers[i].lose_offer() }
    }
  }
}

fn Model.next_turn(edit self) -> Int {
  @requests_made += 1
  @requests_made - 1
}

fn Model.is_busy(self, reader: Reader) -> Bool { @is_asking(reader) or reader.in_hand is not none }

fn Model.move_to(edit self, account: Account) {
  (card, own) = (copy @readers[Int(Who.maria)], copy @readers[Int(account)])
  var merged = if @is_busy(card) { copy card } else { copy own }
  merged.declined = own.declined + card.declined
  merged.borrowed = own.borrowed + card.borrowed
  merged.mail = own.mail
  if merged.offer is some(volume) and merged.declined.has(volume.title) { merged.offer = none }
  @readers[Int(account)] = merged
  turn = @next_turn()
  @readers[Int(Who.maria)] = Reader { leaves: @today + 7, turn }
}

fn Model.hand_over(edit self, who: Who, volume: Volume) {
  edit reader = @readers[Int(who)]
  @due[Int(volume)] = @today + volume.pages.ceil_div(reader.pace)
  reader.is_open = false
  reader.offer = none
  reader.in_hand = volume
  reader.borrowed.push(volume.title)
}

fn Reader.goes_before(self, other: Reader) -> Bool {
  if @has_taken != other.has_taken { return @has_taken }
  if @leaves != other.leaves { @leaves < other.leaves } else { @turn < other.turn }
}

fn Model.come_in(edit self, volume: Volume) {
  if not @is_held(volume) {
    waiting = @readers.filter(it => {
      it.offer is some(other) and other.title == volume.title and @due[Int(other)] is not none
    })

    for edit reader in @readers {
      if waiting.has(reader) and not waiting.any(it => it.goes_before(reader)) {
        reader.offer = volume
      }
    }
  }

  for edit reader in @readers {
    if reader.offer == volume and reader.has_taken {
      reader.mail.push(("Your book is back", volume.title))
    }
  }
}

fn Model.screen(self, reader: Reader) -> Text {
  if reader.in_hand is some(volume) {
    return "reading {volume.title} until {@due[Int(volume)] else 0}"
  }

  if not @is_asking(reader) { return "idle" }
  volume = reader.offer else return "choosing from {@choices(reader).join(", ")}"
  "offered {volume.title}, taken: {reader.has_taken}"
}

fn screen(visitor: TestClient) -> Text {
  match stage(visitor) {
    :reading(held) => "reading {held.book.title} until {held.due.day}"
    :not_asking(_) => "idle"
    :queued(it) => "choosing from {it.possibilities.map(one => one.book.title).sorted().join(", ")}"
    :offered(it) => "offered {it.offer.book.title}, taken: {it.offer.is_taken}"
  }
}

fn card_screen(desk: TestClient, id: Str) -> Text {
  match (desk.send(Server.desk_cards.one(id)) else panic("it hasn't moved")).standing {
    :reading(held) => "reading {held.book.title} until {held.due.day}"
    :not_asking => "idle"
    :waiting => {
      titles = options_of(desk, id).suggestions.map(it => it.book.title)
      "choosing from {titles.sorted().join(", ")}"
    }
    :offered(title) => "offered {title}, taken: {pending_offer(desk, id).is_taken}"
  }
}

type Library { desk: TestClient, visitors: List<TestClient>, ids: List<Text>, opened: Checkpoint }

fn Library.entry(self, volume: Volume) -> Entry {
  copy @desk.send(Server.catalog.list()).filter(it => it.book.title == volume.title)[0]
}

fn Library.shown(self, volume: Volume) -> Seen<ShownCopy> {
  Seen.of(@entry(volume).copies[volume.number - 1])
}

fn Library.offer_to(self, who: Who) -> Seen<ShownOffer> {
  Seen.of(pending_offer(@desk, @ids[Int(who)]))
}

// Takes the step on both, and expects the server to accept just what the model does.
fn Library.take_step(edit self, edit model: Model, step: Step) {
  if step is :offer(_, needed) | :lend(needed, _) | :take_back(needed)
      and not model.volumes.has(needed) {
    return
  }

  card_id = copy @ids[Int(Who.maria)]
  match step {
    :ask(who, speed) => {
      reader = copy model.readers[Int(who)]
      wishes = Wishes { ..a_week, pace: speed.pace, leaves: march(model.today + 7) }
      if model.is_asking(reader) {
        earlier = Wishes { ..a_week, pace: reader.pace, leaves: march(reader.leaves) }
        _ = if who is :maria {
          @desk.send(Server.on_behalf.change(card_id, Edit.of(earlier, wishes)))
        } else {
          @visitors[Int(who)].send(Server.requests.change(Edit.of(earlier, wishes)))
        }
      } else {
        reply = if who is :maria {
          @desk.post_call(Server.on_behalf.ask(card_id, wishes))
        } else {
          @visitors[Int(who)].post_call(Server.requests.ask(wishes))
        }

        if not is_accepted(reply, reader.in_hand is none) { return }
      }

      turn = if model.is_asking(reader) { reader.turn } else { model.next_turn() }
      model.readers[Int(who)] = Reader {
        ..reader,
        turn,
        is_open: true,
        pace: speed.pace,
        leaves: model.today + 7,
      }
    }
    :cancel(:maria) => {}  // Only the desk closes a card's request.
    :cancel(who) => {
      visitor = @visitors[Int(who)]
      request = match stage(visitor) {
        :queued(it) => copy it.request
        :offered(it) => copy it.request
        else => return
      }

      visitor.send(Server.requests.cancel(Seen.of(request)))
      model.readers[Int(who)].is_open = false
    }
    :offer(who, volume) => {
      reader = copy model.readers[Int(who)]
      is_good =
        model.is_asking(reader) and reader.offer is none and model.could_have(reader, volume)
      reply = @desk.post_call(Server.offers.make(@ids[Int(who)], @shown(volume).value.id))
      if is_accepted(reply, is_good) {
        model.readers[Int(who)] = Reader { ..reader, offer: volume, has_taken: false }
        model.readers[Int(who)].mail.push(("A book for you", volume.title))
      }
    }
    :take_offer(who) => if model.readers[Int(who)].offer is not none {
      if who is :maria {
        @desk.send(Server.on_behalf.accept(card_id, @offer_to(who)))
      } else {
        say_yes(@visitors[Int(who)])
      }

      model.readers[Int(who)].has_taken = true
    }
    :decline(who) => if model.readers[Int(who)].offer.take() is some(volume) {
      if who is :maria {
        @desk.send(Server.on_behalf.decline(card_id, @offer_to(who).value))
      } else {
        say_no(@visitors[Int(who)])
      }

      model.readers[Int(who)].declined.push(volume.title)
    }
    :withdraw(who) => if model.readers[Int(who)].offer is not none {
      @desk.send(Server.offers.withdraw(@ids[Int(who)], @offer_to(who)))
      model.readers[Int(who)].lose_offer()
    }
    :close(who) => if model.is_asking(model.readers[Int(who)]) {
      close_request(@desk, @ids[Int(who)])
      model.readers[Int(who)].is_open = false
    }
    :collect(who) => {
      reader = copy model.readers[Int(who)]
      volume = reader.offer else return
      reply = @desk.post_call(Server.offers.hand_over(@ids[Int(who)], @offer_to(who).value.id))
      if not is_accepted(reply, reader.has_taken and model.due[Int(volume)] is none) { return }
      model.hand_over(who, volume)
    }
    :lend(volume, days) => {
      (seen, due) = (@shown(volume), march(model.today + days))
      if model.due[Int(volume)] is not none {
        @desk.send(Server.loans.move_due(seen, due))
      } else if not is_accepted(
        @desk.post_call(Server.loans.lend(seen, due)),
        not model.is_held(volume),
      ) {
        return
      }

      model.due[Int(volume)] = model.today + days
    }
    :take_back(volume) => {
      reply = @desk.post_call(Server.loans.take_back(@shown(volume)))
      if not is_accepted(reply, model.due[Int(volume)].take() is not none) { return }
      for edit reader in model.readers {
        if reader.in_hand == volume { reader.in_hand = none }
      }

      model.come_in(volume)
    }
    :add_copy => if not model.volumes.has(:new_emma) {
      _ = @desk.send(Server.catalog.add_copy(@entry(:emma).id))
      model.volumes.push(:new_emma)
      model.come_in(:new_emma)
    }
    :next_day => {
      wait(24h)
      model.today += 1
    }
    :lend_to_maria => {
      volume = copy (model.readers[Int(Who.maria)].offer else return)
      reply = @desk.post_call(Server.on_behalf.lend(card_id, @offer_to(:maria)))
      if is_accepted(reply, model.due[Int(volume)] is none) { model.hand_over(:maria, volume) }
    }
    :tell_maria => {
      for it in @desk.send(Server.to_tell.list()) {
        @desk.send(Server.to_tell.told(it.visitor_id, it.offer_id))
      }

      model.readers[Int(Who.maria)].mail.clear()
    }
    :move_to(account) => {
      code = @desk.send(Server.codes.issue(card_id))
      reply = @visitors[Int(account)].post_call(Server.moves.enter_code(code))
      is_clash =
        model.is_busy(model.readers[Int(Who.maria)]) and model.is_busy(model.readers[Int(account)])
      if not is_accepted(reply, not is_clash) { return }
      model.move_to(account)
      @ids[Int(Who.maria)] =
        new_card(@desk, "Maria", Wishes { ..a_week, leaves: march(model.today + 7) })
    }
  }
}

fn is_accepted(reply: Reply, is_allowed: Bool) -> Bool {
  expect if is_allowed { reply.status() == 200 } else { 400 <= reply.status() < 500 }
  is_allowed
}

fn title_in(text: Str) -> Text { (text.cut_text("“").1 else "").cut_text("”").0 }

fn Library.expect_to_match(self, model: Model) {
  wait(2s)  // for the mail
  queue = @desk.send(Server.desk.queue())
  for who in Who.all {
    (reader, id) = (model.readers[Int(who)], @ids[Int(who)])
    shown = if who is :maria { card_screen(@desk, id) } else { screen(@visitors[Int(who)]) }
    expect shown == model.screen(reader)
    is_waiting = model.is_asking(reader) and reader.offer is none
    expect queue.waiting.first_where(it => it.asker.id == id)?.choice_count
      == if is_waiting { some(model.choices(reader).size) } else { none }
    expect queue.pending.any(it => it.asker.id == id) == (reader.offer is not none)
    if who is :maria {
      expect @desk.send(Server.to_tell.list()).map(it => "{it.visitor_id} {it.book.title}")
        == reader.mail.filter(it => it.0 == not_kept).map(it => "{id} {it.1}")
    } else {
      mail = inbox(who.name, @opened, after: 0s).map(it => (it.subject, title_in(it.text)))
      expect mail.sorted() == reader.mail.sorted()
    }
  }

  for volume in model.volumes {
    shown = @shown(volume).value
    offeree_id = model.readers.find_where(it => it.offer == volume).map(i => @ids[i])
    expect shown.loan?.due == model.due[Int(volume)].map(day => march(day))
    expect queue.pending.first_where(
      it => it.offer.book.title == volume.title and it.copy_number == volume.number
    )?.asker.id == offeree_id
  }

  places = queue.waiting.map(it => {
    reader = model.readers[@ids.find(it.asker.id) else panic("a card that has moved is gone")]
    (model.choices(reader).size, reader.leaves, reader.turn)
  })

  expect places == places.sorted()
}

fn play_out(steps: [Step]) {
  play(() => {
    desk = signed_in("admin")
    _ = desk.send(Server.catalog.add_copy(shelve(desk, "Emma", 100)))
    _ = shelve(desk, "Walden", 300)
    visitors = Account.all.map(who => asking(who.name))
    ids = Account.all.map(who => id_of(desk, who.name)) + [new_card(desk, "Maria")]
    var library = Library { desk, visitors, ids, opened: checkpoint() }
    var model = Model {}
    for step in steps {
      library.take_step(edit model, step)
      model.let_offers_lapse(step)
      library.expect_to_match(model)
    }
  })
}

// Generated steps seldom get as far as a loan by themselves, so some runs start further on.
test "the server agrees with a plain model of the library" (steps: Steps) with scenarios {
  set_time_limit(2m)
  opening: List<Step> = each(
    [],
    [:lend(:emma, 2), :offer(:ann, :emma), :offer(:bo, :walden), :take_offer(:bo)],
    [:offer(:ann, :emma), :take_offer(:ann), :collect(:ann), :offer(:bo, :emma)],
    [:lend(:emma, 2), :offer(:ann, :emma), :take_offer(:ann)],
  )

  play_out(opening + steps)
}

test "the model covers desk cards, and their moves" (steps: Steps) with scenarios {
  set_time_limit(2m)
  opening: List<Step> = each(
    [:lend(:emma, 2), :offer(:maria, :emma), :take_offer(:maria), :cancel(:ann)],
    [:offer(:maria, :emma), :lend_to_maria, :cancel(:bo), :move_to(:bo)],
    [
      :offer(:maria, :walden), :decline(:maria), :close(:maria), :offer(:ann, :walden),
      :move_to(:ann),
    ],
    [:offer(:bo, :emma), :decline(:bo), :cancel(:bo), :offer(:maria, :other_emma), :move_to(:bo)],
  )

  play_out(opening + steps)
}

test "the model covers offers that switch" (steps: Steps) with scenarios {
  set_time_limit(2m)
  opening: List<Step> = each(
    [:offer(:ann, :emma), :take_offer(:ann), :take_back(:other_emma)],
    [:offer(:maria, :other_emma), :next_day, :next_day, :take_back(:emma)],
    [:offer(:ann, :emma), :offer(:bo, :other_emma), :take_offer(:bo)],
    [:offer(:bo, :emma), :offer(:maria, :other_emma), :next_day, :ask(:bo, :slow), :add_copy],
    [
      :add_copy, :lend(:new_emma, 3), :offer(:maria, :emma), :offer(:bo, :other_emma),
      :take_back(:new_emma),
    ],
  )

  both_are_out: List<Step> = [:lend(:emma, 2), :lend(:other_emma, 1)]
  play_out(both_are_out + opening + steps)
}
