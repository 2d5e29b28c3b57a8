// Plays generated changes to who works at the library, and checks who can still get in against a
// plain record of the invitations.
import server/scenarios { TestClient }
import ./helpers { invited, link_works, send_invitation, signed_in }
import ./main { play }
import ./people { Person }
import ./roles { Role }

with scenarios

// Vera starts as a head librarian and Lia as a librarian. The others have no account yet.
type Who = vera | lia | bo | cy

// Each of them can invite people once they're a librarian. The rest is done by the first head
// librarian, who is also the sender that's none.
type Step =
  | invite(Who?, Who, Role)
  | accept(Who)
  | withdraw(Who)
  | set_role(Who, Role)
  | set_disabled(Who, Bool)

type Steps = List<Step> where it.size <= 10

// Disabling the invitee ends the link too, though they stay on the list.
data Sent { sender: Who?, link: Text, is_paused: Bool = false }

type Office { head: TestClient, open: Map<Who, Sent> = Map(), ended_links: List<Text> = [] }

fn Office.person(self, who: Who) -> Person? {
  copy @head.send(Server.people.list()).first_where(it => it.name == who.name)
}

fn Office.end_invitation(edit self, who: Who) {
  if @open.swap_remove(who) is some(sent) { @ended_links.push(sent.link) }
}

fn Office.end_invitations_from(edit self, sender: Who) {
  for who in Who.all {
    if @open.get(who)?.sender == sender { @end_invitation(who) }
  }
}

fn Office.invite(edit self, sender: Who?, who: Who, role: Role) {
  if sender is some(name) and not (@person(name) is some(it) and can_sign_in(it)) { return }
  link = send_invitation(signed_in(sender?.name else "admin"), who.name, role) catch _ { return }
  @end_invitation(who)
  @open[who] = Sent { sender, link }
}

fn can_sign_in(person: Person) -> Bool { not person.is_invited and not person.is_disabled }

fn Office.take_step(edit self, step: Step) {
  match step {
    :invite(sender, who, role) => @invite(sender, who, role)
    :accept(who) => {
      sent = copy (@open.get(who) else return)
      expect link_works(sent.link) == not sent.is_paused
      if not sent.is_paused { @end_invitation(who) }
    }
    :withdraw(who) => {
      person = @person(who) else return
      is_withdrawn = @head.post_call(Server.people.withdraw(person.id)).status() == 200
      expect is_withdrawn == @open.has(who)
      @end_invitation(who)
    }
    :set_role(who, role) => {
      person = @person(who) else return
      @head.send(Server.people.set_role(person.id, role))
      if role.rank() < person.role.rank() { @end_invitations_from(who) }
    }
    :set_disabled(who, is_disabled) => {
      person = @person(who) else return
      @head.send(Server.people.set_disabled(person.id, is_disabled))
      if not is_disabled { return }
      @end_invitations_from(who)
      if edit @open.get(who) is some(sent) { sent.is_paused = true }
    }
  }
}

fn play_out(steps: [Step]) {
  play(() => {
    (_, _) = (invited("vera", :admin), invited("lia", :staff))
    var office = Office { head: signed_in("admin") }
    for step in steps {
      before = Who.all.filter(who => office.person(who)?.is_invited == false)
      office.take_step(step)
      expect before.all(who => office.person(who)?.is_invited == false)
      expect Who.all.filter(who => office.person(who)?.is_invited == true)
        == Who.all.filter(who => office.open.has(who))
    }

    expect not office.ended_links.any(link_works)
    for _, sent in office.open { expect link_works(sent.link) == not sent.is_paused }
  })
}

test "an invitation ends with its sender's place, whatever has become of the invitee" {
  set_time_limit(2m)
  meanwhile: Step = each(
    :accept(:bo),
    :withdraw(:bo),
    :set_role(:bo, :admin),
    :set_disabled(:bo, true),
    :invite(:lia, :bo, :member),
  )
  fall: Step = each(:set_disabled(:vera, true), :set_role(:vera, :staff), :set_role(:lia, :member))
  play_out([:invite(:vera, :bo, each(Role.all)), meanwhile, fall, :set_disabled(:bo, false)])
}

test "only an invitation whose sender has kept their place lets anyone in" (steps: Steps) {
  set_time_limit(2m)
  opening: List<Step> = [:invite(:vera, :bo, :admin), :invite(:lia, :cy, :member)]
  play_out(opening + steps)
}
