// Where someone becomes a helper, and later edits their profile.
import editing { Draft }
import router
import widgets/toasts
import ../../src/helpers { Profile }
import ./layout { Field, LongField }
import ./shell { Shell }

view HelperScreen() at "/helper" in Shell {
  live profile = await Server.helpers.my_profile()

  <title>"Helper profile"</title>
  <div class="stack form-page">
    <hgroup>
      <h1>
        if @profile is none { "Become a helper" } else { "Helper profile" }
      </h1>
      <p>"Residents read this beside each of your quotes."</p>
    </hgroup>
    if @profile is some(profile) { <ProfileEditor profile={profile}/> } else { <NewProfileForm/> }
  </div>
}

view NewProfileForm() {
  var draft = Draft<Profile>.blank()

  <form
    class="card"
    edits={edit @draft}
    key={1}
    on.submit={
      await Server.helpers.start(form)
      router.push("/work")
    }
  >
    <ProfileFields profile={edit @draft}/>
    <footer><button class="primary">"Start helping"</button></footer>
  </form>
}

view ProfileEditor(profile: Profile) {
  var draft = Draft.of(profile)

  <form
    class="card"
    edits={edit @draft}
    key={1}
    on.submit={
      await Server.helpers.update(form)
      toasts.show("Your profile is saved.", kind: :success)
    }
  >
    <ProfileFields profile={edit @draft}/>
    <footer><button class="primary">"Save"</button></footer>
  </form>
}

view ProfileFields(edit profile: Draft<Profile>) {
  <LongField
    label="About you"
    placeholder="Retired joiner. I bring my own ladder."
    value={edit @profile.about}
  />
  <Field
    label="Phone"
    hint="Only households that have booked you see this."
    type="tel"
    autocomplete="tel"
    value={edit @profile.phone}
  />
}
