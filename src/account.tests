import test_tabs { BrowserTab, open_tab }
import server/scenarios { Checkpoint, TestClient, anonymous, as_user, becomes_true, last_as_reply }
import ./main { play }
import ./people { recruiter }

// Returns the code at the end of the link in the newest mail to them.
pub fn mailed_code(name: Str, since: Checkpoint) -> Text {
  to_them: Text = "MAIL {name.lower_ascii()}@example.com"
  expect becomes_true(20s, () => not since.outgoing_calls(to_them).is_empty())
  line = copy last_as_reply(since.outgoing_calls(to_them)).body.lines()[0]
  Text(line.cut('#').1 else line)
}

pub fn signed_in(name: Str) -> TestClient {
  signing_in = Server.account.sign_in("{name}@example.com", "a-password")
  as_user(name).with_login(anonymous().post_call(signing_in))
}

pub fn sign_in_by_form(tab: BrowserTab, name: Str, password: Str) {
  tab.type("Email", "{name}@example.com")
  tab.type("Password", password)
  tab.click("Sign in")
}

test "signing in takes the right password, which its owner can change" with scenarios, test_tabs {
  play(() => {
    (_, tab) = (recruiter("ann"), open_tab("/"))
    sign_in_by_form(tab, "ann", "a-wrong-one")
    expect tab.is_visible("Those details don't match an account.")
    sign_in_by_form(tab, "ann", "a-password")
    tab.visit("/account")
    tab.type("Current password", "a-password")
    tab.type("New password", "another-password")
    tab.click("Change password")
    expect tab.is_visible("Your password has been changed.")
  })
}

test "a user changes their name, and the history says so" with scenarios, test_tabs {
  play(() => {
    tab = recruiter("rae").open_tab("/account")
    tab.type("Your name", "Rae Lindqvist")
    tab.click("Save name")
    tab.click("History")
    expect tab.is_visible("Changed their own name from rae to Rae Lindqvist")
    expect not tab.is_visible("People")
  })
}

test "a recruiter can't take the chief's name, but can change the capitals of their own"
    with scenarios, test_tabs {
  play(() => {
    rita = recruiter("Rita")
    tab = rita.open_tab("/account")
    tab.type("Your name", "chief ")
    tab.click("Save name")
    expect rita.send(Server.account.me()).name == "Rita"
    expect tab.is_visible("Name: Another account has that name. Add a last name or an initial.")
    tab.type("Your name", "RITA")
    tab.click("Save name")
    expect rita.send(Server.account.me()).name == "RITA"
  })
}

test "one of two accounts that were saved alike may keep its name, but not take the other's" {
  var db = State {}
  db.names.insert("first", "Chief")
  db.names.insert("second", "chief")
  set_name(edit db, "second", "chief")
  expect set_name(edit db, "second", "Chief") fails e and e.field == "name"
  set_name(edit db, "second", "Rita")
  expect (name_of(db, "first"), name_of(db, "second")) == ("Chief", "Rita")
}
