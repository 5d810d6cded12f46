import ./views/panel { Panel }
import ./views/stage { Stage }

view Page() {
  <div class="page dark">
    <header><h1>"Remember the " <em>"First Key"</em></h1></header>
    <main>
      <Stage/>
      <Panel/>
    </main>
  </div>
}
