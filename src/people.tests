import test_tabs { css }
import server/scenarios { anonymous, checkpoint, wait }
import ./main { play }
import ./people
import ./reset
import ./testing/cast { id_of, invited, mailed_code, signed_in }

test "an admin invites someone as staff, demotes them, and disables them"
    with scenarios, test_tabs {
  play(() => {
    (office, since) = (signed_in("admin").open_tab("/account"), checkpoint())
    office.click("Your menu")
    office.click("People")
    office.type("Their name", "ann")
    office.type("Their email", "ann@example.com")
    office.type("Their role", "staff")
    office.click("Invite")
    anonymous().send(Server.reset.set_password(mailed_code("ann", since), "a-password"))

    ann = signed_in("ann")
    expect ann.send(Server.people.list()).size == 2
    office.click("Make ann@example.com member")
    expect ann.send(Server.people.list()) fails e and e.kind is :forbidden
    office.click("Disable ann@example.com")
    office.click("Confirm")
    expect ann.send(Server.people.list()) fails e and e.kind is :signed_out
  })
}

test "deleting someone who is invited ends their link, and they can be invited again"
    with scenarios, test_tabs {
  play(() => {
    (admin, since) = (signed_in("admin"), checkpoint())
    inviting = Server.people.invite("ann", "ann@example.com", :member)
    admin.send(inviting)
    (first_link, office) = (mailed_code("ann", since), admin.open_tab("/people"))
    office.click("Delete ann@example.com")
    expect office.texts(css("main li")) == ["Admin (admin@example.com) admin"]
    expect anonymous().send(Server.reset.set_password(first_link, "a-password")) fails e
      and e.kind is :invalid

    wait(11m)
    later = checkpoint()
    admin.send(inviting)
    anonymous().send(Server.reset.set_password(mailed_code("ann", later), "a-password"))
    expect signed_in("ann").send(Server.account.me()).name == "ann"
  })
}

test "staff can't give a role, or change their equals or an admin" with scenarios {
  play(() => {
    ((ann, _), _) = (invited("ann", :staff), invited("bo", :staff))
    inviting = Server.people.invite("cy", "cy@example.com", :staff)
    expect ann.send(inviting) fails e and e.kind is :forbidden
    for person in ann.send(Server.people.list()) {
      expect ann.send(Server.people.set_disabled(person.id, true)) fails e and e.kind is :forbidden
    }
  })
}

test "an admin can disable another, even the first, but not themselves" with scenarios {
  play(() => {
    ((ann, ann_id), first) = (invited("ann", :admin), signed_in("admin"))
    ann.send(Server.people.set_disabled(id_of(ann, "admin"), true))
    expect first.send(Server.people.list()) fails e and e.kind is :signed_out
    expect ann.send(Server.people.set_disabled(ann_id, true)) fails e and e.kind is :forbidden
  })
}
