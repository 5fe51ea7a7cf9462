import icons { Icon }
import widgets/tooltips { Tooltips }
import ./aiming
import ./keys
import ./presses
import ./sound
import ./views/controls { Controls }
import ./views/desk { Desk }
import ./views/help { HelpButton }
import ./views/records { Records }
import ./views/syllabus { Syllabus }
import ./views/theater { Theater }
import ./views/wand { Wand }

view Page() {
  <div
    class="page dark"
    on.mount={
      presses.listen()
      keys.listen()
    }
    on.keydown={keys.press(event)}
    on.pointerdown={aiming.cancel_for_second_pointer(event)}
  >
    <header on.keydown={keys.keep_space(event)}>
      <h1>"The Rabbit Examination"</h1>
      <Syllabus/>
      <div class="tools"><MuteButton/><HelpButton/></div>
    </header>
    <main>
      <Desk/>
      <section class="play" aria-label="The hall"><Theater/><Controls/><Wand/></section>
      <Records/>
    </main>
    <Tooltips/>
  </div>
}

view MuteButton() {
  live label = if sound.is_muted { "Turn sound on" } else { "Turn sound off" }

  <button class="icon ghost" aria-label={@label} data-tip={@label} on.click={sound.toggle()}>
    <Icon name={if sound.is_muted { icons.volume_x } else { icons.volume_2 }}/>
  </button>
}
