// What the screens share.
import avatar { Avatar }
import drafts
import icons { Icon }
import router
import widgets/dialog
import widgets/toasts
import ../../src/account
import ./idle
import ./save_problems { RefusedTexts }
import ./sign_in { SignInAgain }
import ./text_saver

// Goes around every screen.
pub view Layout(children: view()) {
  <title>"Mark Yourself First"</title>
  if idle.is_locked { <SignInAgain/> }

  // An invisible screen keeps its typing and its scroll position.
  <div class.signed-out={idle.is_locked}>
    children()

    // This is outside Frame, which isn't drawn for a student who has been removed.
    <div class="leftovers"><drafts.UnsavedDrafts/><RefusedTexts/></div>
    <dialog.ConfirmDialog/>
    <toasts.ToastList/>
  </div>

  // The last title wins, and the screen's may be private.
  if idle.is_locked { <title>"Sign in again to Mark Yourself First"</title> }
}

// Goes around the screens that need no account.
pub view VisitorLayout(children: view()) in Layout { <main class="flow narrow">children()</main> }

// Goes around the screens that aren't about one class.
pub view HomeLayout(children: view()) in Layout {
  live name = await Server.account.my_name()
  live is_staff = await Server.account.is_staff()
  live section = Text(router.segments().first() else "")

  <Frame user_name={@name}>
    view links() {
      <NavLink href="/" label="Classes" icon={icons.library} is_current={@section == ""}/>
      if @is_staff {
        <NavLink
          href="/people"
          label="People"
          icon={icons.users}
          is_current={@section == "people"}
        />
      }
    }
    children()
  </Frame>
}

// The bar and the main column, for someone who is signed in.
pub view Frame(user_name: Str, links: view(), children: view()) {
  task live { await Server.follow_changes() }

  <div class="shell">
    <header>
      <a class="brand" href="/"><Icon name={icons.pencil_ruler}/>"Mark Yourself First"</a>
      <nav>links()</nav>
      <div class="row">
        <a href="/account" aria-label="Your account"><Avatar name={user_name}/></a>
        <button class="ghost small" on.click={await sign_out()}>"Sign out"</button>
      </div>
    </header>
    <main class="flow">
      <DraftLinks/>
      children()
    </main>
  </div>
}

// Nothing else leads to a draft whose assignment has gone.
view DraftLinks() {
  live others = drafts.on_other_screens()

  if not @others.is_empty() {
    <p class="alert warning unsaved">
      "You have unsaved work on this computer."
      for i, draft in @others key draft.id { <a href={safe_href(draft.path)}>"Draft {i + 1}"</a> }
    </p>
  }
}

// Signing out erases drafts, and any typing that hasn't reached the server.
pub fn sign_out() {
  may_erase = (await text_saver.save_all() and drafts.all.is_empty())
    or await dialog.confirm(
      "Erase your unsaved work?",
      detail: "You've begun work or marks that you haven't handed in or saved. Signing out erases them, so that the next person at this computer can't read them.",
      accept: "Erase and sign out",
      is_destructive: true,
    )
  if may_erase { Server.sign_out("/") }
}

pub view NavLink(label: Str, icon: icons.Drawing, is_current: Bool, ...a) {
  <a aria-current={if is_current { "page" }} ...>
    <Icon name={icon}/>{label}
  </a>
}

// Stands in for a list that has nothing in it yet.
pub view Empty(icon: icons.Drawing, title: Str, children: view()) {
  <div class="empty">
    <Icon name={icon}/>
    <h2>{title}</h2>
    <p>children()</p>
  </div>
}

// The end of a form that can be left without saving. `on.click` is for its Cancel button.
pub view FormButtons(submit: Str, ...button) {
  <footer>
    <button type="button" ...>"Cancel"</button>
    <button class="primary">{submit}</button>
  </footer>
}

// An input and its label. If what's typed is refused, Stet puts the reason after the label, inside
// the div.
pub view Field(label: Str, ...input) {<div><label>{label} <input .../></label></div>}
