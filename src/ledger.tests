import test_tabs { css }
import server/scenarios { wait }
import ./bills
import ./main { play }
import ./settling
import ./testing/scene { Scene, visit_for_one, visit_with_four_jobs }

with scenarios

test "both sides see what's planned, due and paid" with test_tabs {
  play(() => {
    Scene { ann, bo, di, sam, visit_id, gate, tap, .. } = visit_with_four_jobs()
    lamp = copy ann.send(Server.bills.on_visit(visit_id))[0].lines[1].job_id
    wait(27h)
    for job_id in [gate, tap, lamp] { sam.send(Server.settling.record(visit_id, job_id, true)) }
    bos_house = copy bo.send(Server.bills.on_visit(visit_id))[0].household_id
    sam.send(Server.settling.set_paid(visit_id, bos_house, true))

    anns = ann.open_tab("/bills")
    expect anns.texts(css(".stats div"))
      == ["Planned $0.00", "Due $52.34", "Paid $0.00", "Saved by sharing $26.66"]
    expect anns.texts(css("tbody td"))
      == ["Mar 2, 2027", "Sam", "Gate, Lamp", "$13.34", "$52.34", "Due"]

    sams = sam.open_tab("/schedule")
    expect sams.texts(css("h2")) == ["To wrap up", "Earnings"]
    expect sams.texts(css(".stats div")) == ["Planned $25.33", "Due $52.34", "Paid $28.33"]
    expect sams.texts(css("tbody .badge")) == ["Due", "Paid", "Planned"]
    expect di.open_tab("/bills").is_visible("No bills yet")
  })
}

test "a visit is to be wrapped up for just as long as a bill isn't marked paid" with test_tabs {
  play(() => {
    Scene { sam, visit_id, gate, .. } = visit_for_one()
    wait(28h)
    sam.send(Server.settling.record(visit_id, gate, true))
    (schedule, visit) = (sam.open_tab("/schedule"), sam.open_tab("/visits/{visit_id}"))
    owed: List<Text> = ["To wrap up", "Earnings", "Planned $0.00", "Due $70.00", "Paid $0.00"]
    expect schedule.texts(css("h2, .stats div")) == owed

    visit.click("Mark paid: Ann's house")
    wait(5s)
    expect schedule.is_visible("Nothing is booked") and not schedule.is_visible("To wrap up")
    expect schedule.texts(css(".stats div")) == ["Planned $0.00", "Due $0.00", "Paid $70.00"]

    visit.click("Mark unpaid: Ann's house")
    wait(5s)
    expect schedule.texts(css("h2, .stats div")) == owed
  })
}
