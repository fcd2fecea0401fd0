import ./lagoon { Lagoon }

view Page() {
  <main class="dark">
    <header><h1>"Rafts of Bubbles"</h1></header>
    <div class="stage"><Lagoon/></div>
  </main>
}
