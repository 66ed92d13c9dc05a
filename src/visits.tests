import test_tabs { css }
import server/scenarios { anonymous, becomes_true, kill, start, wait }
import ./main { play }
import ./testing/cast { new_helper, new_resident }
import ./testing/dates { tuesday_slot }
import ./testing/steps { book, quoted_job }

with scenarios

const slot = "Tue, Mar 2, 10:00 AM – 12:00 PM"

test "each household that joins lowers the shares, and the first pays the odd cent" with test_tabs {
  play(() => {
    (ann, bo, cy, sam) =
      (new_resident("Ann"), new_resident("Bo"), new_resident("Cy"), new_helper("Sam"))
    anns = ann.open_tab("/jobs/{quoted_job(ann, sam, "Gate", 30)}")
    expect anns.texts(css(".offer")) == ["{slot} $30.00 + $40.00 call-out fee $70.00 Book a visit"]
    anns.click("Book a visit: {tuesday_slot}")
    anns.click("Confirm")
    expect anns.texts(css(".houses li")) == ["$40.00 You", "$20.00 Next to join"]

    _ = book(bo, quoted_job(bo, sam, "Tap", 15))
    cys = cy.open_tab("/jobs/{quoted_job(cy, sam, "Shelf", 12)}")
    expect cys.texts(css(".offer"))
      == ["{slot} $12.00 + $13.33 of the $40.00 fee, split 3 ways $25.33 Join the visit"]
    cys.click("Join the visit: {tuesday_slot}")
    expect cys.is_visible("Join the visit for $25.33?")
    cys.click("Confirm")

    bos = bo.open_tab("/jobs/{quoted_job(bo, sam, "Lamp", 9)}")
    expect bos.texts(css(".offer"))
      == ["{slot} $9.00, and no extra call-out fee $9.00 Add to the visit"]
    bos.click("Add to the visit: {tuesday_slot}")
    bos.click("Confirm")

    wait(5s)
    expect anns.texts(css(".houses li"))
      == ["$13.34 You", "$13.33 Bo's house", "$13.33 Cy's house", "$10.00 Next to join"]
    expect anns.texts(css(".time p")) == ["1 hr 6 min of 2 hr booked 54 min free"]
    expect anns.attribute(css(".bar .paint-1"), "style") == "width: 20%;"
    expect anns.texts(css(".round li"))
      == ["Ann's house Gate 30 min", "Bo's house Tap · Lamp 24 min", "Cy's house Shelf 12 min"]
  })
}

test "a resident whose neighbor beats them to the last minutes is told so" with test_tabs {
  play(() => {
    (ann, bo, sam) = (new_resident("Ann"), new_resident("Bo"), new_helper("Sam"))
    _ = book(ann, quoted_job(ann, sam, "Gate", 90))
    tab = bo.open_tab("/jobs/{quoted_job(bo, sam, "Tap", 30)}")
    tab.click("Join the visit: {tuesday_slot}")
    tab.set_network(:late_request(2s))
    tab.click("Confirm")
    _ = book(ann, quoted_job(ann, sam, "Lamp", 29))
    expect becomes_true(
      10s,
      () => tab.is_visible("That visit now has 1 minute left, and your job needs 30."),
    )
  })
}

test "a visit outlasts a restart, and is seen only on its street and by its helper" {
  play(() => {
    (ann, sam) = (new_resident("Ann"), new_helper("Sam"))
    looking = Server.visits.one(book(ann, quoted_job(ann, sam, "Gate", 90)))
    kill()
    start([])
    for insider in [ann, sam, new_resident("Bo")] {
      expect insider.send(looking).minutes_left == 30
    }

    for outsider in [new_resident("Cy", "Oak Lane"), new_helper("Tess")] {
      expect outsider.send(looking) fails e and e.kind is :not_found
    }

    expect anonymous().send(looking) fails e and e.kind is :signed_out
  })
}
