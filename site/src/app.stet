// A puzzle about fitting a tiny kitchen so that its doors can open.
import widgets/dialog
import widgets/tooltips
import ./board { Board }
import ./chooser { MenuButton }
import ./commands
import ./designer { Designer }
import ./game
import ./help { HelpButton }
import ./recipe { Recipe }
import ./sharing { Sharing }
import ./toolbar { Toolbar }
import ./verdict { Verdict }

view Page() {
  <div class="page" on.keydown={commands.hear(event)}>
    <header class="masthead">
      <h1>"Every Door " <em>"Must"</em> " Open"</h1>
      <HelpButton/>
      <MenuButton/>
    </header>
    <main>
      <div class="workshop"><Board/><Toolbar/></div>
      <aside>
        if game.draft is some(draft) { <Designer draft={draft}/> } else { <Recipe/> }
        <Verdict/>
      </aside>
    </main>
    <Sharing/>
    <dialog.ConfirmDialog/>
    <tooltips.Tooltips/>
  </div>
}
