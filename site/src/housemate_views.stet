// The people in a household, and the code with which another moves in.
import avatar { Avatar }
import router
import widgets/dialog
import ../../src/housemates { Housemate }
import ./layout { Field }

pub view Housemates(people: List<Housemate>) {
  var code: Text? = none

  <div class="card stack">
    <h2>"Who lives here"</h2>
    <p class="aside">"You share your jobs and bills, and pay one share of a fee between you."</p>
    <ul class="list">
      for person in people {
        <HousemateRow person={person} is_last={people.size == 1}/>
      }
    </ul>
    if @code is some(code) {
      <Field
        label="Their code"
        hint="Send them this, to enter once they have an account. It works once, for a week."
        value={code}
        readonly
        data-never-store=""
      />
    }
    <div>
      <button on.click={@code = await Server.housemates.new_code()}>"Invite someone"</button>
    </div>
  </div>
}

view HousemateRow(person: Housemate, is_last: Bool) {
  live question = if person.is_me { Text("Leave this household?") } else { "Remove {person.name}?" }
  live effect = if is_last {
    "Nobody else lives here, so its open jobs will be removed."
  } else {
    "Coming back will take a new code."
  }

  <li>
    <Avatar name={person.name}/>
    <div>{person.name}</div>
    <button
      class="small ghost"
      aria-label="Move out: {person.name}"
      on.click={
        if await dialog.confirm(
          @question,
          detail: @effect,
          accept: "Confirm",
          is_destructive: true,
        ) {
          await Server.housemates.move_out(person.id)
        }
      }
    >
      "Move out"
    </button>
  </li>
}

pub view MoveInForm() {
  <form
    class="card"
    on.submit={
      await Server.housemates.move_in(form)
      router.push("/")
    }
  >
    <h2>"Is someone you live with already here?"</h2>
    <Field
      label="Household code"
      hint="They can make one on their Household page."
      name="code"
      required
      autocomplete="off"
      data-never-store=""
    />
    <footer><button>"Move in"</button></footer>
  </form>
}
