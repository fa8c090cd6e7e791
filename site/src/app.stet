// A puzzle about fitting a tiny kitchen so that its doors can open.
import ./board { Board }
import ./recipe { Recipe }

view Page() {
  <div class="page">
    <header class="masthead">
      <h1>"Every Door " <em>"Must"</em> " Open"</h1>
    </header>
    <main>
      <div class="workshop"><Board/></div>
      <aside><Recipe/></aside>
    </main>
  </div>
}
