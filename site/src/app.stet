import ./scene/board { Board }

view Page() {
  <div class="page light">
    <header>
      <h1>"Icing Holds It Up"</h1>
    </header>
    <main>
      <div class="stage"><Board/></div>
    </main>
  </div>
}
