// What the screens share.
import avatar { Avatar }
import drafts
import icons { Icon }
import router
import widgets/dialog
import widgets/shortcuts
import widgets/toasts
import ../../src/account
import ../../src/clashes
import ./jump { JumpPalette }
import ./sign_in { SignInAgain }

// Goes around every screen.
pub view Layout(children: view()) {
  <title>"The Device Quirk Book"</title>
  if Server.session_ended { <SignInAgain/> }

  // An invisible screen keeps its typing and its scroll position.
  <div class.signed-out={Server.session_ended}>children()</div>
  <drafts.UnsavedDrafts/>
  <dialog.ConfirmDialog/>
  <toasts.ToastList/>

  // The last title wins, and the screen's may be private.
  if Server.session_ended { <title>"Sign in again"</title> }
}

const jump_command = shortcuts.Command { id: 0, label: "Jump to a model or quirk", keys: "mod+k" }

// Goes around the screens that need an account.
pub view Shell(children: view()) in Layout {
  live name = await Server.account.my_name()
  live is_lead = await Server.account.is_lead()
  live clash_count = Server.clashes.count_on_supported()
  var is_jumping = false
  var listener = shortcuts.Listener()

  // Shows what colleagues do meanwhile.
  task live { await Server.follow_changes() }

  <div
    class="shell side"
    on.keydown={if @listener.press(event, [jump_command]) is not none { @is_jumping = true }}
  >
    <header class="dark">
      <a class="brand" href="/"><span class="color-bars"></span>"Quirk Book"</a>
      <nav aria-label="Sections">
        <a href="/" aria-current={current("")}><Icon name={icons.layout_dashboard}/>"Overview"</a>
        <a href="/models" aria-current={current("models")}><Icon name={icons.tv}/>"Models"</a>
        <a href="/quirks" aria-current={current("quirks")}><Icon name={icons.bug}/>"Quirks"</a>
        <a href="/clashes" aria-current={current("clashes")}>
          <Icon name={icons.zap}/>"Clashes"
          if @clash_count is some(count) and count > 0 {
            " " <span class="badge danger">"{count}"</span>
          }
        </a>
        <a href="/retire" aria-current={current("retire")}><Icon name={icons.archive}/>"Retire"</a>
        if @is_lead {
          <a href="/people" class="wide-only" aria-current={current("people")}>
            <Icon name={icons.users}/>"People"
          </a>
        }
        <button
          class="ghost wide-only jump"
          aria-label="Jump to a model or quirk"
          on.click={@is_jumping = true}
        >
          <Icon name={icons.search}/>"Jump to…"<shortcuts.KeyCaps keys={jump_command.keys}/>
        </button>
      </nav>
      <div class="row me">
        <a href="/account" aria-label="Your account">
          <Avatar name={@name}/><span class="wide-only">{@name}</span>
        </a>
        <button class="ghost icon" aria-label="Sign out" on.click={Server.sign_out("/")}>
          <Icon name={icons.log_out}/>
        </button>
      </div>
    </header>
    children()
    if @is_jumping { <JumpPalette on.close={@is_jumping = false}/> }
  </div>
}

fn current(section: Str) -> Str? {
  if (router.segments().first() else "") == section { "page" } else { none }
}

// The frame for signing in, and for whatever else is shown outside the shell.
pub view Doorway(children: view()) {
  <main class="flow doorway">
    <a class="brand" href="/"><span class="color-bars"></span>"The Device Quirk Book"</a>
    children()
  </main>
}

// An input and its label. If what's typed is refused, Stet puts the reason after the label, inside
// the div.
pub view Field(label: Str, ...input) {<div><label>{label} <input .../></label></div>}
