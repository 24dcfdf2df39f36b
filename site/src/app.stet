import ./outline { Outline }
import ./top_bar { TopBar }

view Page() {
  <div class="app">
    <TopBar/>
    <main><Outline/></main>
  </div>
}
