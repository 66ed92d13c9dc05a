// The first screen. It's a resident's street, or else a choice of where to begin.
import icons { Icon }
import router
import ../../src/account
import ../../src/our_street
import ./shell { Shell }
import ./street_view { StreetView }

view Home() at "/" in Shell {
  live me = await Server.account.me()
  live street = await Server.our_street.overview()

  task send_helpers_to_work {
    run while @me.is_helper and not @me.is_resident

    router.replace("/work")
  }

  if @street is some(street) {
    <StreetView street={street}/>
  } else if not @me.is_helper {
    <FirstSteps name={@me.name}/>
  }
}

view FirstSteps(name: Str) {
  <hgroup><h1>"Welcome, {name}"</h1><p>"What brings you here? You can do both."</p></hgroup>
  <div class="columns">
    <a class="card choice" href="/household" aria-label="I need a hand">
      <span class="tile"><Icon name={icons.house}/></span>
      <h2>"I need a hand"</h2>
      <p>"Post small jobs, and share the call-out fee with your neighbors."</p>
    </a>
    <a class="card choice" href="/helper" aria-label="I do odd jobs">
      <span class="tile"><Icon name={icons.hammer}/></span>
      <h2>"I do odd jobs"</h2>
      <p>"Quote for small jobs, and do several on one street in a single trip."</p>
    </a>
  </div>
}
