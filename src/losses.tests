// Each way for an offer to end, played alike for an account and for a desk card.
import calls { Edit, Seen }
import server/scenarios { move_clock, wait }
import ./answers
import ./beach { Beach, Who, emma, waiting_for_emma }
import ./desk
import ./helpers {
  a_week, check_in, close_request, emma_is_back, emma_is_not_kept, hand_over, inbox,
  is_nobody_mailed, march, move_due, pending_offer, remove_copy, say_yes, signed_in, stage,
  withdraw,
}
import ./main { play }
import ./on_behalf
import ./people
import ./requests

with scenarios

// `is_news` says whether they have to be told, if they had taken the book.
table Ending      | is_news: Bool | needs_account: Bool {
  return_slips    | true          | false
  time_runs_out   | true          | false
  withdrawn       | true          | false
  closed          | true          | false
  copy_removed    | true          | false
  book_is_longer  | true          | false
  book_is_another | true          | false
  declined_late   | true          | false
  declined        | false         | false
  pace_drops      | false         | false
  handed_over     | false         | false
  canceled        | false         | true
  disabled        | false         | true
}

fn Beach.end(self, who: Who, ending: Ending) {
  (id, emma_id) = (@visitor_id(who), @book_id("Emma"))
  shown = pending_offer(@desk, id)
  match ending {
    :return_slips => move_due(@desk, emma_id, march(5))
    :time_runs_out => wait(96h)
    :withdrawn => withdraw(@desk, id)
    :closed => close_request(@desk, id)
    :copy_removed => remove_copy(@desk, emma_id)
    :book_is_longer => @correct_emma(Details { ..emma, pages: 400 })
    :book_is_another => @correct_emma(Details { ..emma, title: "Middlemarch", pages: 880 })
    :declined | :declined_late => {
      // Their time has then run out, but the decline comes before the change at midnight.
      if ending is :declined_late { move_clock(96h) }
      match who {
        :ann => @ann.send(Server.answers.decline(shown))
        :maria => @desk.send(Server.on_behalf.decline(id, shown))
      }
    }
    :pace_drops => {
      slower = Edit.of(a_week, Wishes { ..a_week, pace: 10 })
      match who {
        :ann => _ = @ann.send(Server.requests.change(slower))
        :maria => _ = @desk.send(Server.on_behalf.change(id, slower))
      }
    }
    :handed_over => {
      _ = check_in(@desk, emma_id)
      if who is :maria {
        @maria_borrows()
      } else {
        say_yes(@ann)
        hand_over(@desk, id)
      }
    }
    :canceled => {
      :offered(offered) = stage(@ann) else panic("she has no offer")
      @ann.send(Server.requests.cancel(Seen.of(offered.request)))
    }
    :disabled => @desk.send(Server.people.set_disabled(id, true))
  }

  expect @desk.send(Server.desk.queue()).pending.is_empty()
}

test "an account is mailed, and a card is listed, just when a book that they've taken is lost" {
  set_time_limit(3m)
  who = each(Who.all)
  ending = each(Ending.all.filter(it => who is :ann or not it.needs_account))
  play(() => {
    has_taken = each(true, false)
    scene = waiting_for_emma(who, has_taken)
    scene.end(who, ending)

    is_told = has_taken and ending.is_news
    if who is :ann {
      expect inbox("ann", scene.since).filter(it => it != emma_is_back)
        == if is_told { [emma_is_not_kept] } else { [] }
      expect scene.to_tell().is_empty()
    } else {
      expect scene.to_tell() == if is_told { ["Maria (card 1): Emma"] } else { [] }
      expect is_nobody_mailed(scene.since)
    }
  })
}

test "a librarian who ends their own offer at the desk is mailed too" {
  play(() => {
    (scene, ending) = (waiting_for_emma(:ann), each(Ending.return_slips, :withdrawn, :closed))
    scene.desk.send(Server.people.set_role(scene.visitor_id(:ann), :staff))
    ann = signed_in("ann")
    Beach { ..scene, desk: ann, ann }.end(:ann, ending)
    expect inbox("ann", scene.since) == [emma_is_not_kept]
  })
}
