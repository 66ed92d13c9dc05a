import test_tabs { css }
import server/scenarios
import ./main { play }
import ./testing/cast { home_details, joined, new_resident }

with scenarios

test "a newcomer picks their neighbors' street, and later corrects their number" with test_tabs {
  play(() => {
    (_, bo) = (new_resident("Ann"), joined("Bo"))
    tab = bo.open_tab("/")
    tab.click("I need a hand")
    tab.type("Street", "el")
    tab.click(css("[role=option]"))
    expect tab.value("Street") == "Elm Street" and tab.value("Town") == "Millbrook"
    tab.type("Household name", "The Okafors")
    tab.type("House or apartment number", "41")
    tab.click("Join the street")

    tab.visit("/household")
    expect tab.is_visible("Elm Street, Millbrook")
    tab.type("House or apartment number", "14")
    tab.click("Save")
    expect bo.send(Server.households.ours())?.details.number == "14"
  })
}

test "nobody is in two households" {
  play(() => {
    setting_up =
      Server.households.set_up(Place { name: "Oak Lane", town: "Oakham" }, home_details("Ann"))
    expect new_resident("Ann").send(setting_up) fails e
      and e.message == "You're already in a household."
  })
}
