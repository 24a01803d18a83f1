import ./views/shelves { Shelves }

view Page() {
  <main>
    <header><h1>"Copies of " <span>"Copies"</span></h1></header>
    <div class="workshop"><Shelves/></div>
  </main>
}
