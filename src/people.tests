import tasks
import test_tabs { css }
import server/scenarios { TestClient, anonymous, checkpoint, kill, start, wait }
import ./helpers { id_of, invited, joined, link_works, mailed_code, send_invitation, signed_in }
import ./main { play }
import ./reset
import ./roles { Role }

test "an admin invites someone as staff, demotes them, and disables them"
    with scenarios, test_tabs {
  play(() => {
    (office, since) = (signed_in("admin").open_tab("/account"), checkpoint())
    office.click("People")
    office.click("Invite someone")
    office.type("Their name", "ann")
    office.type("Their email", "ann@example.com")
    office.type("Their role", "Librarian")
    office.click("Invite")
    anonymous().send(Server.reset.set_password(mailed_code("ann", since), "a-password"))

    ann = signed_in("ann")
    expect ann.send(Server.people.list()).size == 2
    office.reload()
    expect office.texts(css("tbody tr")) == [
      "ann ann@example.com Librarian Active",
      "Head librarian admin@example.com Head librarian Active",
    ]
    office.click("Change ann@example.com")
    office.click("Make visitor")
    expect ann.send(Server.people.list()) fails e and e.kind is :forbidden
    office.click("Change ann@example.com")
    office.click("Disable")
    expect ann.send(Server.people.list()) fails e and e.kind is :signed_out
  })
}

test "staff can't give a role, or change their equals or an admin" with scenarios {
  play(() => {
    ((ann, _), _) = (invited("ann", :staff), invited("bo", :staff))
    inviting = Server.people.invite("cy", "cy@example.com", :staff)
    expect ann.send(inviting) fails e and e.kind is :forbidden
    for person in ann.send(Server.people.list()) {
      expect ann.send(Server.people.set_disabled(person.id, true)) fails e and e.kind is :forbidden
    }
  })
}

test "an admin can disable another, even the first, but not themselves" with scenarios {
  play(() => {
    ((ann, ann_id), first) = (invited("ann", :admin), signed_in("admin"))
    ann.send(Server.people.set_disabled(id_of(ann, "admin"), true))
    expect first.send(Server.people.list()) fails e and e.kind is :signed_out
    expect ann.send(Server.people.set_disabled(ann_id, true)) fails e and e.kind is :forbidden
  })
}

// ## The invitations of someone who is disabled or demoted

fn roll(staff: TestClient) -> List<Text> {
  staff.send(Server.people.list()).map(it => "{it.name}: {it.role.name}").sorted()
}

test "disabling someone withdraws their invitations for good, and nobody else's" with scenarios {
  play(() => {
    (elena, (vera, vera_id)) = (signed_in("admin"), invited("vera", :admin))
    expect link_works(send_invitation(vera, "di", :staff))
    links = [send_invitation(vera, "vera2", :admin), send_invitation(vera, "bo", :member)]
    cys_link = send_invitation(elena, "cy", :member)
    kill()
    start([])
    elena.send(Server.people.set_disabled(vera_id, true))
    expect roll(elena) == ["Head librarian: admin", "cy: member", "di: staff", "vera: admin"]
    expect not links.any(link_works)

    wait(11m)  // A second link is never mailed within ten minutes of the first.
    since = checkpoint()
    for name in ["vera2", "bo"] {
      anonymous().send(Server.reset.send_link("{name}@example.com"))
    }

    wait(1m)
    expect since.outgoing_calls("MAIL").is_empty()
    expect link_works(cys_link) and signed_in("di").send(Server.account.me()).role is :staff

    elena.send(Server.people.set_disabled(vera_id, false))
    expect not links.any(link_works)
    expect joined("vera2").send(Server.account.me()).role is :member
  })
}

test "demoting someone withdraws the invitations that they sent last, and promoting them doesn't"
    with scenarios {
  play(() => {
    (elena, (vera, vera_id)) = (signed_in("admin"), invited("vera", :admin))
    second_link = send_invitation(vera, "vera2", :admin)
    _ = send_invitation(vera, "bo", :member)
    bos_link = send_invitation(elena, "bo", :member)
    elena.send(Server.people.set_role(vera_id, :staff))
    expect not link_works(second_link) and link_works(bos_link)

    (cys_link, role) = (send_invitation(vera, "cy", :member), each(Role.all))
    elena.send(Server.people.set_role(vera_id, role))
    expect link_works(cys_link) == (role is not :member)
  })
}

test "an invitation that's sent or accepted just as its sender loses their place isn't left open"
    with scenarios {
  play(() => {
    (elena, (vera, vera_id)) = (signed_in("admin"), invited("vera", :admin))
    (bos_link, is_demoted) = (send_invitation(vera, "bo", :admin), each(false, true))
    simulate(only: [], () => {
      statuses = tasks.map_index(3, i => match i {
        0 if is_demoted => elena.post_call(Server.people.set_role(vera_id, :staff)).status()
        0 => elena.post_call(Server.people.set_disabled(vera_id, true)).status()
        1 => vera.post_call(Server.people.invite("cy", "cy@example.com", :admin)).status()
        else => anonymous().post_call(Server.reset.set_password(bos_link, "a-password")).status()
      })

      expect statuses[0] == 200 and statuses.all(status => status < 500)
      everyone = elena.send(Server.people.list())
      expect not everyone.any(it => it.is_invited)
      expect everyone.any(it => it.name == "bo") == (statuses[2] == 200)
    })
  })
}
