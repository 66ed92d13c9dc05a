// What a visitor sees: what the app is for, and the form to sign in.
import icons { Icon }
import ../../share/money { Price }
import ./layout { app_name }
import ./sign_in { SignInForm }
import ./visit_picture { HouseRow }
import ./wording { dollars }

const example_fee: Price = 50.00

pub view Welcome() {
  <main class="flow">
    <p class="brand row"><Icon name={icons.fence}/>{app_name}</p>
    <div class="hero">
      <div class="stack">
        <h1>"Someone's already coming. "<br/>"Add your odd job."</h1>
        <p class="lead">
          "When a neighbor books a helper, put your small job on the same visit, and split the call-out fee."
        </p>
      </div>
      <div class="entrance"><SignInForm/></div>
      <Example/>
    </div>
    <div class="columns">
      <section>
        <h2>"Post a job"</h2>
        <p>"A gate, a faucet, a shelf. Helpers answer with a price and the minutes they need."</p>
      </section>
      <section>
        <h2>"Book a visit"</h2>
        <p>"The first quote that's accepted sets the date, the length and the call-out fee."</p>
      </section>
      <section>
        <h2>"Share the fee"</h2>
        <p>"Neighbors whose jobs fit the time that's left can join, and everyone pays less."</p>
      </section>
    </div>
  </main>
}

view Example() {
  var households: Size = 3

  <div class="stack">
    <HouseRow shares={money.split(example_fee, @households)}/>
    <label>
      "A {dollars(example_fee)} call-out fee, paid by {@households.with_noun("household", "households")}"
      <input type="range" min="1" max="5" value={edit @households}/>
    </label>
  </div>
}
