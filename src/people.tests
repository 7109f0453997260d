import calls { Edit }
import tasks
import test_tabs { open_tab }
import server/scenarios { TestClient, anonymous, checkpoint, start, wait }
import ./account { mailed_code, signed_in }
import ./main { play }
import ./people
import ./reset
import ./roles { Role }

// The settings in `play` add this chief.
pub fn the_chief() -> TestClient { signed_in("chief") }

pub fn recruiter(name: Str) -> TestClient { invited(name, :recruiter).0 }
pub fn observer(name: Str) -> TestClient { invited(name, :observer).0 }

// Returns someone whom the chief has invited, and their account's id.
pub fn invited(name: Str, role: Role) -> (TestClient, Text) {
  (chief, since) = (the_chief(), checkpoint())
  chief.send(Server.people.invite(name, address_of(name), role))
  anonymous().send(Server.reset.set_password(mailed_code(name, since), "a-password"))
  (signed_in(name), id_of(chief, name))
}

pub fn address_of(name: Str) -> Text { "{name.lower_ascii()}@example.com" }

pub fn id_of(chief: TestClient, name: Str) -> Text {
  everyone = chief.send(Server.people.list())
  copy (everyone.first_where(it => it.email == address_of(name)) else panic("not listed")).id
}

test "the chief invites another chief, demotes them, and disables them" with scenarios, test_tabs {
  play(() => {
    (office, since) = (the_chief().open_tab("/"), checkpoint())
    office.click("People")
    office.click("Invite someone")
    office.type("Their name", "ann")
    office.type("Their email", "ann@example.com")
    office.type("Their role", "chief")
    office.click("Invite")
    anonymous().send(Server.reset.set_password(mailed_code("ann", since), "a-password"))

    ann = signed_in("ann")
    expect ann.send(Server.people.list()).size == 2
    office.click("Change ann@example.com")
    office.click("Make observer")
    expect ann.send(Server.people.list()) fails e and e.kind is :forbidden
    office.click("Change ann@example.com")
    office.click("Disable")
    expect ann.send(Server.people.list()) fails e and e.kind is :signed_out
  })
}

test "a recruiter can't invite anyone, promote themselves or disable the chief" with scenarios {
  play(() => {
    (rae, rae_id) = invited("rae", :recruiter)
    call = each(
      Server.people.invite("cy", "cy@example.com", :observer),
      Server.people.set_role(rae_id, :chief),
      Server.people.set_disabled(id_of(the_chief(), "chief"), true),
    )
    expect rae.send(call) fails e and e.kind is :forbidden
  })
}

test "a chief can disable another, even the first, but not themselves" with scenarios {
  play(() => {
    ((ann, ann_id), first) = (invited("ann", :chief), the_chief())
    ann.send(Server.people.set_disabled(id_of(ann, "chief"), true))
    expect first.send(Server.people.list()) fails e and e.kind is :signed_out
    expect ann.send(Server.people.set_disabled(ann_id, true)) fails e and e.kind is :forbidden
  })
}

test "an invitation with another account's name is refused, and sends no mail" with scenarios {
  play(() => {
    (chief, (_, rita)) = (the_chief(), invited("Rita", :recruiter))
    if each(false, true) { chief.send(Server.people.set_disabled(rita, true)) }
    since = checkpoint()
    expect chief.send(Server.people.invite("Rita", "new@example.com", :observer)) fails e
      and e.field == "name"
    wait(1m)
    expect since.outgoing_calls("MAIL").is_empty() and chief.send(Server.people.list()).size == 2
  })
}

test "someone who is only invited has their name, until that's withdrawn" with scenarios {
  play(() => {
    (chief, rae) = (the_chief(), recruiter("rae"))
    chief.send(Server.people.invite("Sam", address_of("sam"), :observer))
    renaming = Server.account.rename(Edit.of("rae", "SAM"))
    expect rae.send(renaming) fails e and e.field == "name"
    chief.send(Server.people.withdraw(id_of(chief, "sam")))
    expect rae.send(renaming) == "SAM"
  })
}

test "of a renaming and an invitation that ask for one name at once, one gets it" with scenarios {
  play(() => {
    (chief, rae, first) = (the_chief(), recruiter("rae"), each(0, 1))
    replies = tasks.map_index(2, i => {
      if i == first {
        rae.post_call(Server.account.rename(Edit.of("rae", "Sam")))
      } else {
        chief.post_call(Server.people.invite("Sam", address_of("sam"), :observer))
      }
    })

    expect replies.count(reply => reply.contains("Another account has that name")) == 1
    expect chief.send(Server.people.list()).count(person => person.name == "Sam") == 1
  })
}

test "inviting the same person again sends a second link" with scenarios {
  play(() => {
    codes = [1, 2].map(_ => {
      since = checkpoint()
      the_chief().send(Server.people.invite("Sam", "sam@example.com", :observer))
      mailed_code("sam", since)
    })

    expect codes[0] != codes[1]
    anonymous().send(Server.reset.set_password(codes[1], "a-password"))
    expect signed_in("sam").send(Server.account.me()).name == "Sam"
  })
}

test "a chief whom the settings add gets a name that's free" with scenarios {
  play(() => {
    _ = recruiter("rae").send(Server.account.rename(Edit.of("rae", "chief 2")))
    start(["ADMIN_EMAIL=next@example.com"])
    me = signed_in("next").send(Server.account.me())
    expect me.name == "Chief 3" and me.role is :chief
  })
}
