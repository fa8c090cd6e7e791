// Copying a dinner's link, and opening one.
import browser
import router
import widgets/dialog
import widgets/toasts
import ./game
import ./progress
import ./rules/design { Design }
import ./rules/link { code_of, read_code }

// The dinner goes after the #, which browsers never send to a server.
const marker = "dinner="

fn page_address() -> Text { router.url.cut('#').0 }

task open_link {
  restart on router.fragment()

  code = Text(router.fragment().strip_prefix(marker) else return)
  if read_code(code) is some(dinner) {
    refuse_link.stop()
    progress.add(dinner)
    game.open(:own(dinner))
  } else {
    refuse_link()
  }

  // A link acts once, so neither a reload nor Back may find it again.
  router.replace(Href.on_this_site(page_address()) else "/")
}

action refuse_link() {
  restart if running

  notice = "That link doesn't hold a dinner that can be served."
  _ = await toasts.show_with_button(notice, "OK", kind: :error, duration: 0s)
}

// The link that's on show, and what came of copying it.
var link: Text? = none
var copying = ""

pub action copy_link(dinner: Design) {
  restart if running

  address = "{window.origin}{page_address()}#{marker}{code_of(dinner)}"
  (@link, @copying) = (address, "Copying…")
  @copying = if await Clipboard.write(address) {
    "Copied. It holds the whole dinner, and none of your progress."
  } else {
    "This browser wouldn't copy it, so copy it from here."
  }
}

pub view Sharing() {
  if @link is some(link) {
    <dialog.Dialog class="link-dialog" aria-label="Send it to a friend" on.close={@link = none}>
      <h2>"Send it to a friend"</h2>
      <p role="status">{@copying}</p>
      <textarea aria-label="Link" readonly value={link}></textarea>
      <button on.click={@link = none}>"Done"</button>
    </dialog.Dialog>
  }
  <toasts.ToastList/>
}
