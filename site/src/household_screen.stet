// Where someone sets up their household, and later looks after it.
import calls
import editing { Draft }
import icons { Icon }
import router
import widgets/combobox
import widgets/toasts
import ../../share/words { Name, as_search }
import ../../src/households { HomeDetails, OurHousehold }
import ../../src/streets { Place }
import ./housemate_views { Housemates, MoveInForm }
import ./layout { Field, LongField }
import ./shell { Shell }

view HouseholdScreen() at "/household" in Shell {
  live household = await Server.households.ours()

  <title>"Your household"</title>
  <div class="stack form-page">
    if @household is some(household) {
      <hgroup>
        <h1>"Your household"</h1><p>"{household.place.name}, {household.place.town}"</p>
      </hgroup>
      <HomeEditor details={household.details}/>
      <Housemates people={household.people}/>
    } else {
      <hgroup>
        <h1>"Where do you live?"</h1>
        <p>
          "You'll share visits with the households on your street. If yours is already here, move in with a code below."
        </p>
      </hgroup>
      <NewHomeForm/>
      <MoveInForm/>
    }
  </div>
}

view NewHomeForm() {
  var draft = Draft<HomeDetails>.blank()

  action set_up(details: HomeDetails, street: Name, town: Name) {
    skip if running

    await Server.households.set_up(Place { name: street, town }, details)
    router.push("/")
  }

  <form class="card" edits={edit @draft} key={1} on.submit={set_up(form)}>
    <PlaceFields/>
    <HomeFields home={edit @draft}/>
    <footer><button class="primary">"Join the street"</button></footer>
  </form>
}

// The streets that are already here are offered, so that neighbors end up on the same one.
view PlaceFields() {
  var street = ""
  var town = ""
  live found = Server.streets.suggest(as_search(@street))
  live known = calls.keep_previous(@found)

  <div class="columns fields">
    <div>
      <label>
        "Street"
        <combobox.Combobox
          name="street"
          placeholder="Elm Street"
          required
          no_options=""
          text={@street}
          options={@known.value else []}
          on.input={@street = value}
          on.pick={(@street, @town) = (value.name, value.town)}
        >
          view row(place) { "{place.name}, {place.town}" }
        </combobox.Combobox>
      </label>
      <small class="muted">"Leave out your house number here."</small>
    </div>
    <Field label="Town" name="town" value={edit @town} required autocomplete="address-level2"/>
  </div>
}

view HomeEditor(details: HomeDetails) {
  var draft = Draft.of(details)

  <form
    class="card"
    edits={edit @draft}
    key={1}
    on.submit={
      await Server.households.update(form)
      toasts.show("Your household is saved.", kind: :success)
    }
  >
    <HomeFields home={edit @draft}/>
    <footer><button class="primary">"Save"</button></footer>
  </form>
}

view HomeFields(edit home: Draft<HomeDetails>) {
  <Field
    label="Household name"
    hint="Your neighbors see this, and so do helpers who visit your street."
    placeholder="The Parkers"
    value={edit @home.name}
    required
  />
  <p class="aside">
    <Icon name={icons.lock}/>
    "The rest is shown only to a helper you've booked."
  </p>
  <div class="columns fields">
    <Field label="House or apartment number" value={edit @home.number} required/>
    <Field label="Phone" type="tel" autocomplete="tel" value={edit @home.phone}/>
  </div>
  <LongField
    label="Directions"
    placeholder="Blue door. The bell doesn't work, so knock."
    value={edit @home.directions}
  />
}
