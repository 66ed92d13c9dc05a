// The example in README.md, step by step in one tab. Keep the two alike.
import test_tabs { BrowserTab, css, open_tab }
import server/scenarios
import ./main { play }
import ./testing/cast { join_by_form, sign_in_by_form }
import ./testing/dates { tuesday_slot }

with scenarios

fn sign_out(tab: BrowserTab) {
  tab.click("Your menu")
  tab.click("Sign out")
}

fn set_up_and_post(tab: BrowserTab, name: Str, number: Str, title: Str) {
  join_by_form(tab, name)
  tab.click("I need a hand")
  tab.type("Street", "Elm Street")
  tab.type("Town", "Millbrook")
  tab.type("Household name", "{name}'s house")
  tab.type("House or apartment number", number)
  tab.click("Join the street")
  tab.click("Our jobs")
  tab.click("Post a job")
  tab.type("What needs doing?", title)
  tab.click("Post it")
  sign_out(tab)
}

fn open_own_job(tab: BrowserTab, name: Str, title: Str) {
  sign_in_by_form(tab, name, "a-password")
  tab.click("Our jobs")
  tab.click(title)
}

test "two neighbors share one fee, as README.md shows" with test_tabs {
  play(() => {
    tab = open_tab("/")
    set_up_and_post(tab, "Ann", "12", "Gate")
    set_up_and_post(tab, "Bo", "14", "Tap")

    join_by_form(tab, "Sam")
    tab.click("I do odd jobs")
    tab.click("Start helping")
    tab.click("Gate")
    tab.type("Price ($)", "30")
    tab.type("Minutes needed", "30")
    tab.type("Arriving", "2027-03-02T10:00")
    tab.type("Minutes you can stay", "120")
    tab.type("Call-out fee ($)", "40")
    tab.click("Send quote")
    tab.click("Tap")
    tab.type("Price ($)", "15")
    tab.type("Minutes needed", "15")
    tab.click("Send quote")
    sign_out(tab)

    open_own_job(tab, "Ann", "Gate")
    tab.click("Book a visit: {tuesday_slot}")
    tab.click("Confirm")
    expect tab.texts(css(".bill .amount"))
      == ["Gate $30.00", "Share of the call-out fee $40.00", "Total $70.00"]
    sign_out(tab)

    open_own_job(tab, "Bo", "Tap")
    tab.click("Join the visit: {tuesday_slot}")
    tab.click("Confirm")
    expect tab.texts(css(".bill .amount"))
      == ["Tap $15.00", "Share of the call-out fee $20.00", "Total $35.00"]
    sign_out(tab)

    sign_in_by_form(tab, "Ann", "a-password")
    tab.click("Bills")
    expect tab.texts(css(".stats div"))
      == ["Planned $50.00", "Due $0.00", "Paid $0.00", "Saved by sharing $20.00"]
  })
}
