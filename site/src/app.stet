import widgets/tooltips { Tooltips }
import ./keys
import ./views/controls { Controls }
import ./views/desk { Desk }
import ./views/records { Records }
import ./views/syllabus { Syllabus }
import ./views/theater { Theater }

view Page() {
  <div class="page dark" on.keydown={keys.press(event)}>
    <header on.keydown={keys.keep_space(event)}>
      <h1>"The Rabbit Examination"</h1>
      <Syllabus/>
    </header>
    <main>
      <Desk/>
      <section class="play" aria-label="The hall"><Theater/><Controls/></section>
      <Records/>
    </main>
    <Tooltips/>
  </div>
}
