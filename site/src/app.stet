import ./views/wall_view { WallView }

view Page() {
  <div class="page dark">
    <header><h1>"Antlers " <em>"Under the Midnight Sun"</em></h1></header>
    <main><WallView/></main>
  </div>
}
