import test_tabs { css }
import server/scenarios { becomes_true, wait }
import ../share/terms { Terms }
import ../share/words { Name }
import ./main { play }
import ./testing/cast { new_helper, new_resident }
import ./testing/dates { tuesday }
import ./testing/steps { book, post_job, quoted_job }

with scenarios

test "the street shows a new visit, and just the quoted jobs that fit it" with test_tabs {
  play(() => {
    (ann, bo, cy, sam) =
      (new_resident("Ann"), new_resident("Bo"), new_resident("Cy"), new_helper("Sam"))
    _ = quoted_job(bo, sam, "Tap", 25)
    _ = quoted_job(cy, sam, "Shelf", 30)
    _ = quoted_job(cy, sam, "Too long", 31)
    _ = quoted_job(cy, new_helper("Tess"), "Another helper's", 5)
    _ = quoted_job(new_resident("Di", "Oak Lane"), sam, "Another street's", 5)
    _ = post_job(cy, "Not quoted")
    tab = bo.open_tab("/")
    expect tab.is_visible("Nobody is coming yet")

    _ = book(ann, quoted_job(ann, sam, "Gate", 90))
    expect becomes_true(5s, () => tab.is_visible("Sam is coming"))
    expect tab.texts(css(".houses li")) == ["$40.00 Ann's house", "$20.00 Next to join"]
    expect tab.texts(css(".offer"))
      == ["Tap $25.00 + $20.00 of the $40.00 fee, split 2 ways $45.00 Join the visit"]
    expect tab.texts(css(".fitting li")) == ["Shelf, 30 min (Cy's house)"]
    expect tab.texts(css(".waiting strong"))
      == ["Not quoted", "Another helper's", "Too long", "Shelf", "Tap"]

    wait(1s)
    tab.click("Join the visit: Tap")
    tab.click("Confirm")
    tab.click("Our street")
    expect tab.count(css(".offer")) == 0 and tab.count(css(".fitting li")) == 0
    expect tab.is_visible("Millbrook · 3 households · $40.00 saved by sharing")
  })
}

test "a visit takes no more jobs once it has started, and leaves the street when it's over" {
  play(() => {
    (ann, sam) = (new_resident("Ann"), new_helper("Sam"))
    _ = quoted_job(ann, sam, "Tap", 30)
    _ = book(ann, quoted_job(ann, sam, "Gate", 30))
    wait(25h)
    [visit] = (ann.send(Server.our_street.overview()) else never).visits else never
    expect visit.stage is :under_way and visit.could_join.is_empty() and visit.next_share is none
    wait(2h)
    expect ann.send(Server.our_street.overview())?.visits.size == 0
  })
}

test "visits are listed by date, and not by when they were booked" with test_tabs {
  play(() => {
    (ann, wednesday) = (new_resident("Ann"), Terms { ..tuesday(), starts: tuesday().starts + 24h })
    _ = book(ann, quoted_job(ann, new_helper("Sam"), "Gate", 30, wednesday))
    _ = book(ann, quoted_job(ann, new_helper("Tess"), "Hedge", 120))
    tab = ann.open_tab("/")
    expect tab.texts(css("h3, .time strong"))
      == ["Tess is coming", "Full", "Sam is coming", "1 hr 30 min free"]
  })
}

test "someone who is only a helper starts at the board" with test_tabs {
  play(() => { expect new_helper("Sam").open_tab("/").address() == "/work" })
}

test "neighbors who write their street differently still share its visits" {
  play(() => {
    (first, second): (Name, Name) =
      each(("Saxe-Coburg Place", "Saxe Coburg Place"), ("St Mary's Rd", "Saint Marys Road"))
    (ann, bo) = (new_resident("Ann", first), new_resident("Bo", second))
    _ = book(ann, quoted_job(ann, new_helper("Sam"), "Gate", 30))
    expect bo.send(Server.our_street.overview())?.visits.size == 1
  })
}
