import test_tabs { css }
import server/scenarios { TestClient }
import ./account { joined }
import ./main { play }

with scenarios

// The household is called "Ann's house", or the like.
pub fn new_resident(name: Str, street: Name = "Elm Street") -> TestClient {
  resident = joined(name)
  resident.send(
    Server.households.set_up(Place { name: street, town: "Millbrook" }, home_details(name))
  )
  resident
}

pub fn home_details(name: Str, number: Name = "12") -> HomeDetails {
  HomeDetails { name: "{name}'s house", number, phone: "555-0123", directions: "Ask for {name}." }
}

test "a newcomer picks their neighbors' street, and later corrects their number" with test_tabs {
  play(() => {
    (_, bo) = (new_resident("Ann"), joined("Bo"))
    tab = bo.open_tab("/")
    tab.click("I need a hand")
    tab.type("Street", "el")
    tab.click(css("[role=option]"))
    expect tab.value("Street") == "Elm Street" and tab.value("Town") == "Millbrook"
    tab.type("Household name", "The Okafors")
    tab.type("House or apartment number", "41")
    tab.click("Join the street")

    tab.visit("/household")
    expect tab.is_visible("Elm Street, Millbrook")
    tab.type("House or apartment number", "14")
    tab.click("Save")
    expect bo.send(Server.households.ours())?.details.number == "14"
  })
}

test "nobody is in two households" {
  play(() => {
    setting_up =
      Server.households.set_up(Place { name: "Oak Lane", town: "Oakham" }, home_details("Ann"))
    expect new_resident("Ann").send(setting_up) fails e
      and e.message == "You're already in a household."
  })
}
