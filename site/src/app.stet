import ./rules/papers
import ./views/theater { Theater }

var exam = papers.paper(1).exam()

view Page() {
  <main class="dark">
    <h1>"The Rabbit Examination"</h1>
    <Theater hall={@exam.hall}/>
  </main>
}
