// The first screen.
import icons { Icon }
import ../../src/account
import ./shell { Shell }

view Home() at "/" in Shell {
  live me = await Server.account.me()

  <hgroup><h1>"Welcome, {@me.name}"</h1><p>"What brings you here? You can do both."</p></hgroup>
  <div class="columns">
    <a class="card choice" href="/household" aria-label="I need a hand">
      <span class="tile"><Icon name={icons.house}/></span>
      <h2>"I need a hand"</h2>
      <p>"Post small jobs, and share the call-out fee with your neighbors."</p>
    </a>
    <a class="card choice" href="/helper" aria-label="I do odd jobs">
      <span class="tile"><Icon name={icons.hammer}/></span>
      <h2>"I do odd jobs"</h2>
      <p>"Quote for small jobs, and do several on one street in a single trip."</p>
    </a>
  </div>
}
