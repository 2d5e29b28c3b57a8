// Plays generated days at the library on the real server and on a plain model of NOTES.md, and
// compares what everyone is shown and mailed after each step. The model uses none of the server's
// code.
import calls { Edit, Seen }
import server/scenarios { Checkpoint, Reply, TestClient, checkpoint, wait }
import ../share/reading { Wishes }
import ./account { signed_in }
import ./answers { offer_to, say_no, say_yes }
import ./calendar { march }
import ./main { play }
import ./offer_mail { inbox }
import ./offers { shelve }
import ./people { id_of }
import ./requests { a_week, asking, stage }
import ./catalog { ShownCopy }
import ./loans
import ./desk { close_request }

type Who = ann | bo

// Emma has two copies.
table Volume | title: Str | pages: Int {
  emma       | "Emma"     | 100
  other_emma | "Emma"     | 100
  walden     | "Walden"   | 300
}

table Speed | pace: Int {
  slow      | 20
  steady    | 50
  fast      | 150
}

type Days = Int where 0 <= it <= 6

type Step =
  | ask(Who, Speed)
  | cancel(Who)
  | offer(Who, Volume)
  | take_offer(Who)
  | decline(Who)
  | withdraw(Who)
  | close(Who)
  | collect(Who)
  | lend(Volume, Days)
  | take_back(Volume)
  | next_day

type Steps = List<Step> where it.size <= 20

// Days are days of March.
data Reader {
  is_open: Bool = true,
  pace: Int = 50,
  leaves: Int = 8,
  offer: Volume? = none,
  has_taken: Bool = false,
  in_hand: Volume? = none,
  ruled_out: List<Text> = [],
  mail: List<(Text, Text)> = [],  // each one's subject, and the title that it names
}

fn Reader.lose_offer(edit self) {
  if @offer.take() is some(volume) and @has_taken {
    @mail.push(("Your book is no longer kept", volume.title))
  }
}

data Model {
  today: Int = 1,
  readers: List<Reader> = [Reader {}, Reader {}],
  due: List<Int?> = [none, none, none],
}

fn Model.is_asking(self, reader: Reader) -> Bool { reader.is_open and @today < reader.leaves }
fn Model.is_held(self, volume: Volume) -> Bool { @readers.any(it => it.offer == volume) }

fn Model.fits(self, reader: Reader, volume: Volume) -> Bool {
  var pages_read = 0
  for day in @today..reader.leaves {
    if day >= (@due[Int(volume)] else 0) { pages_read += reader.pace }
  }

  pages_read >= volume.pages
}

fn Model.could_have(self, reader: Reader, volume: Volume) -> Bool {
  is_overdue = @due[Int(volume)] is some(day) and day < @today
  @fits(reader, volume)
    and not is_overdue
    and not @is_held(volume)
    and not reader.ruled_out.has(volume.title)
}

fn Model.choices(self, reader: Reader) -> List<Text> {
  titles: List<Text> = ["Emma", "Walden"]
  titles.filter(title => Volume.all.any(it => it.title == title and @could_have(reader, it)))
}

fn Model.let_offers_lapse(edit self, step: Step) {
  for i in 0..@readers.size {
    if @readers[i].offer is some(volume)
        and not (@readers[i].is_open and @fits(@readers[i], volume)) {
      is_own_doing = step is :ask(who, _) | :cancel(who) | :collect(who) and Int(who) == i
      if is_own_doing { @readers[i].offer = none } else { @readers[i].lose_offer() }
    }
  }
}

fn Model.screen(self, reader: Reader) -> Text {
  if reader.in_hand is some(volume) {
    return "reading {volume.title} until {@due[Int(volume)] else 0}"
  }

  if not @is_asking(reader) { return "idle" }
  volume = reader.offer else return "choosing from {@choices(reader).join(", ")}"
  "offered {volume.title}, taken: {reader.has_taken}"
}

fn screen(visitor: TestClient) -> Text {
  match stage(visitor) {
    :reading(held) => "reading {held.book.title} until {held.due.day}"
    :not_asking(_) => "idle"
    :queued(it) => "choosing from {it.possibilities.map(one => one.book.title).sorted().join(", ")}"
    :offered(it) => "offered {it.offer.book.title}, taken: {it.offer.is_taken}"
  }
}

type Library { desk: TestClient, visitors: List<TestClient>, ids: List<Text>, opened: Checkpoint }

fn Library.shown(self, volume: Volume) -> Seen<ShownCopy> {
  Seen.of(@desk.send(Server.catalog.list()).flat_map(it => it.copies)[Int(volume)])
}

// Takes the step on both, and expects the server to accept just what the model does.
fn Library.take_step(self, edit model: Model, step: Step) {
  match step {
    :ask(who, speed) => {
      (visitor, reader) = (@visitors[Int(who)], copy model.readers[Int(who)])
      wishes = Wishes { ..a_week, pace: speed.pace, leaves: march(model.today + 7) }
      if model.is_asking(reader) {
        earlier = Wishes { ..a_week, pace: reader.pace, leaves: march(reader.leaves) }
        _ = visitor.send(Server.requests.change(Edit.of(earlier, wishes)))
      } else if not is_accepted(
        visitor.post_call(Server.requests.ask(wishes)),
        reader.in_hand is none,
      ) {
        return
      }

      model.readers[Int(who)] = Reader {
        ..reader,
        is_open: true,
        pace: speed.pace,
        leaves: model.today + 7,
      }
    }
    :cancel(who) => {
      visitor = @visitors[Int(who)]
      request = match stage(visitor) {
        :queued(it) => copy it.request
        :offered(it) => copy it.request
        else => return
      }

      visitor.send(Server.requests.cancel(Seen.of(request)))
      model.readers[Int(who)].is_open = false
    }
    :offer(who, volume) => {
      reader = copy model.readers[Int(who)]
      is_good =
        model.is_asking(reader) and reader.offer is none and model.could_have(reader, volume)
      reply = @desk.post_call(Server.offers.make(@ids[Int(who)], @shown(volume).value.id))
      if is_accepted(reply, is_good) {
        model.readers[Int(who)] = Reader { ..reader, offer: volume, has_taken: false }
        model.readers[Int(who)].mail.push(("A book for you", volume.title))
      }
    }
    :take_offer(who) => if model.readers[Int(who)].offer is not none {
      say_yes(@visitors[Int(who)])
      model.readers[Int(who)].has_taken = true
    }
    :decline(who) => if model.readers[Int(who)].offer.take() is some(volume) {
      say_no(@visitors[Int(who)])
      model.readers[Int(who)].ruled_out.push(volume.title)
    }
    :withdraw(who) => if model.readers[Int(who)].offer is not none {
      @desk.send(Server.offers.withdraw(@ids[Int(who)], Seen.of(offer_to(@visitors[Int(who)]))))
      model.readers[Int(who)].lose_offer()
    }
    :close(who) => if model.is_asking(model.readers[Int(who)]) {
      close_request(@desk, @ids[Int(who)])
      model.readers[Int(who)].is_open = false
    }
    :collect(who) => {
      reader = copy model.readers[Int(who)]
      volume = reader.offer else return
      reply =
        @desk.post_call(Server.offers.hand_over(@ids[Int(who)], offer_to(@visitors[Int(who)]).id))
      if not is_accepted(reply, reader.has_taken and model.due[Int(volume)] is none) { return }
      model.due[Int(volume)] = model.today + volume.pages.ceil_div(reader.pace)
      model.readers[Int(who)] = Reader {
        ..reader,
        is_open: false,
        in_hand: volume,
        ruled_out: reader.ruled_out + [volume.title],
      }
    }
    :lend(volume, days) => {
      (seen, due) = (@shown(volume), march(model.today + days))
      if model.due[Int(volume)] is not none {
        @desk.send(Server.loans.move_due(seen, due))
      } else if not is_accepted(
        @desk.post_call(Server.loans.lend(seen, due)),
        not model.is_held(volume),
      ) {
        return
      }

      model.due[Int(volume)] = model.today + days
    }
    :take_back(volume) => {
      reply = @desk.post_call(Server.loans.take_back(@shown(volume)))
      if not is_accepted(reply, model.due[Int(volume)].take() is not none) { return }
      for edit reader in model.readers {
        if reader.in_hand == volume { reader.in_hand = none }
        if reader.offer == volume and reader.has_taken {
          reader.mail.push(("Your book is back", volume.title))
        }
      }
    }
    :next_day => {
      wait(24h)
      model.today += 1
    }
  }
}

fn is_accepted(reply: Reply, is_allowed: Bool) -> Bool {
  expect if is_allowed { reply.status() == 200 } else { 400 <= reply.status() < 500 }
  is_allowed
}

fn title_in(text: Str) -> Text { (text.cut_text("“").1 else "").cut_text("”").0 }

fn Library.expect_to_match(self, model: Model) {
  wait(2s)  // for the mail
  queue = @desk.send(Server.desk.queue())
  for who in Who.all {
    (reader, id) = (model.readers[Int(who)], @ids[Int(who)])
    expect screen(@visitors[Int(who)]) == model.screen(reader)
    is_waiting = model.is_asking(reader) and reader.offer is none
    expect queue.waiting.first_where(it => it.asker.id == id)?.choice_count
      == if is_waiting { some(model.choices(reader).size) } else { none }
    expect queue.pending.any(it => it.asker.id == id) == (reader.offer is not none)
    mail = inbox(who.name, @opened).map(it => (it.subject, title_in(it.text)))
    expect mail.sorted() == reader.mail.sorted()
  }
}

fn play_out(steps: [Step]) {
  play(() => {
    desk = signed_in("admin")
    desk.send(Server.catalog.add_copy(shelve(desk, "Emma", 100)))
    _ = shelve(desk, "Walden", 300)
    visitors = Who.all.map(who => asking(who.name))
    ids = Who.all.map(who => id_of(desk, who.name))
    library = Library { desk, visitors, ids, opened: checkpoint() }
    var model = Model {}
    for step in steps {
      library.take_step(edit model, step)
      model.let_offers_lapse(step)
      library.expect_to_match(model)
    }
  })
}

// Generated steps seldom get as far as a loan by themselves, so some runs start further on.
test "the server agrees with a plain model of the library" (steps: Steps) with scenarios {
  set_time_limit(2m)
  opening: List<Step> = each(
    [],
    [:lend(:emma, 2), :offer(:ann, :emma), :offer(:bo, :walden), :take_offer(:bo)],
    [:offer(:ann, :emma), :take_offer(:ann), :collect(:ann), :offer(:bo, :emma)],
    [:lend(:emma, 2), :offer(:ann, :emma), :take_offer(:ann)],
  )

  play_out(opening + steps)
}
