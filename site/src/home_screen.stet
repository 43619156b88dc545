// The first screen lists the classes that someone is in.
import widgets/dialog
import ../../src/account
import ../../src/classes { ClassCard }
import ./layout { Field, HomeLayout }

view HomeScreen() at "/" in HomeLayout {
  live is_staff = await Server.account.is_staff()
  live cards = await Server.classes.mine()
  var is_starting = false

  <title>"Your classes"</title>
  <header>
    <h1>"Your classes"</h1>
    if @is_staff {
      <button class="primary" on.click={@is_starting = true}>"Start a class"</button>
    }
  </header>
  <div class="class-cards">
    for card in @cards { <Card card={card}/> }
  </div>
  if @is_starting { <StartDialog on.close={@is_starting = false}/> }
}

view Card(card: ClassCard) {
  <div class="card class-card"><h2>{card.name}</h2></div>
}

view StartDialog(on.close) {
  <dialog.Dialog aria-label="New class" on.close={on.close()}>
    <form
      on.submit={
        _ = await Server.classes.start(form)
        on.close()
      }
    >
      <h2>"New class"</h2>
      <Field label="Class name" name="name" placeholder="Year 10 English" required autofocus/>
      <footer>
        <button type="button" on.click={on.close()}>"Cancel"</button>
        <button class="primary">"Start"</button>
      </footer>
    </form>
  </dialog.Dialog>
}
