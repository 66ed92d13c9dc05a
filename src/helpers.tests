import test_tabs
import server/scenarios
import ./main { play }
import ./testing/cast { joined, new_helper }

with scenarios

test "someone becomes a helper, and later changes their profile" with test_tabs {
  play(() => {
    sam = joined("Sam")
    tab = sam.open_tab("/")
    tab.click("I do odd jobs")
    tab.type("About you", "Retired joiner.")
    tab.click("Start helping")
    tab.click("Your menu")
    tab.click("Helper profile")
    tab.type("Phone", "555-0199")
    tab.click("Save")
    expect sam.send(Server.helpers.my_profile())
      == Profile { about: "Retired joiner.", phone: "555-0199" }
  })
}

test "a form that was left open can't replace a helper's profile" {
  play(() => {
    starting = Server.helpers.start(Profile { about: "", phone: "" })
    expect new_helper("Sam").send(starting) fails e and e.message == "You're already a helper."
  })
}
