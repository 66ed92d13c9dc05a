// The people in a scene: their accounts, their households and their profiles as helpers.
import test_tabs { BrowserTab }
import server/scenarios {
  Checkpoint, Reply, TestClient, anonymous, as_user, becomes_true, checkpoint, last_as_reply,
}
import ../../share/joining { anyone_may_join }
import ../../share/words { Name }
import ../account
import ../helpers { Profile }
import ../households { HomeDetails }
import ../housemates
import ../people
import ../reset
import ../roles { Role }
import ../streets { Place }

// `Server.FILE.NAME(…)` makes the call that the page would. A client's `send` sends it and returns
// the result, or fails as it would on the page. `post_call` returns the whole reply.

// Their email address is made from `name`, so two people of one name need `shown_as`.
pub fn joined(name: Str, shown_as: Str? = none) -> TestClient {
  if not anyone_may_join { return invited(name, shown_as: shown_as).0 }
  since = checkpoint()
  _ = post_join(name, none, shown_as)
  as_user(name).with_login(post_join(name, mailed_code(name, since), shown_as))
}

pub fn post_join(name: Str, code: Text?, shown_as: Str? = none) -> Reply {
  anonymous()
    .post_call(Server.account.join(shown_as else name, "{name}@example.com", "a-password", code))
}

// Returns the code in the newest mail to them, which starts with that or with a link that ends in
// it.
pub fn mailed_code(name: Str, since: Checkpoint) -> Text {
  to_them: Text = "MAIL {name.lower_ascii()}@example.com"
  expect becomes_true(20s, () => not since.outgoing_calls(to_them).is_empty())
  line = copy last_as_reply(since.outgoing_calls(to_them)).body.lines()[0]
  Text(line.cut('#').1 else line)
}

// The settings in `play` add an admin, who is `signed_in("admin")`.
pub fn signed_in(name: Str) -> TestClient {
  signing_in = Server.account.sign_in("{name}@example.com", "a-password")
  as_user(name).with_login(anonymous().post_call(signing_in))
}

pub fn join_by_form(tab: BrowserTab, name: Str) {
  if not anyone_may_join {
    _ = invited(name)
    return sign_in_by_form(tab, name, "a-password")
  }

  tab.click("Create an account")
  tab.type("Email", "{name}@example.com")
  tab.type("Name", name)
  tab.type("Password", "a-password")
  since = checkpoint()
  tab.click("Join")
  tab.type("Code", mailed_code(name, since))
  tab.click("Join")
}

pub fn sign_in_by_form(tab: BrowserTab, name: Str, password: Str) {
  tab.type("Email", "{name}@example.com")
  tab.type("Password", password)
  tab.click("Sign in")
}

// Returns someone whom the admin has invited, and their account's id.
pub fn invited(name: Str, role: Role = :member, shown_as: Str? = none) -> (TestClient, Text) {
  (admin, since) = (signed_in("admin"), checkpoint())
  admin.send(Server.people.invite(shown_as else name, "{name}@example.com", role))
  anonymous().send(Server.reset.set_password(mailed_code(name, since), "a-password"))
  (signed_in(name), id_of(admin, name))
}

pub fn id_of(staff: TestClient, name: Str) -> Text {
  everyone = staff.send(Server.people.list())
  copy (everyone.first_where(it => it.email == "{name}@example.com") else panic("not listed")).id
}

// The household is called "Ann's house", or the like.
pub fn new_resident(name: Str, street: Name = "Elm Street") -> TestClient {
  resident = joined(name)
  resident.send(
    Server.households.set_up(Place { name: street, town: "Millbrook" }, home_details(name))
  )
  resident
}

pub fn home_details(name: Str, number: Name = "12") -> HomeDetails {
  HomeDetails { name: "{name}'s house", number, phone: "555-0123", directions: "Ask for {name}." }
}

pub fn new_housemate(resident: TestClient, name: Str) -> TestClient {
  housemate = joined(name)
  housemate.send(Server.housemates.move_in(resident.send(Server.housemates.new_code())))
  housemate
}

pub fn new_helper(name: Str, shown_as: Str? = none) -> TestClient {
  helper = joined(name, shown_as)
  helper.send(Server.helpers.start(Profile { about: "{name} mends things.", phone: "555-0100" }))
  helper
}
