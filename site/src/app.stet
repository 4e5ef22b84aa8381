// The page: the picture of the pass, with the controls over it.
import browser
import site
import widgets/dialog
import widgets/tooltips
import ./controls
import ./notices
import ./session

// As JavaScript, the search for one stone's seats would take several frames.
const config = site.Config { wasm: ["site/src/craft/mason"] }

view Page() {
  <main class="dark" on.keydown={controls.press_key(event)}>
    <canvas
      role="img"
      class.grabs={session.tool == :hand}
      aria-label="A misty mountain pass, where walkers each add a stone to the dry stonework."
      on.mount={await session.play(element)}
      on.pointerdown={session.press(event)}
      on.pointermove={session.move(event)}
      on.pointerup={session.lift(event, :release)}
      on.pointerleave={session.send(:leave)}
      on.pointercancel={session.lift(event, :leave)}
      on.wheel.prevent={session.turn_wheel(event)}
      on.contextmenu={event.prevent_default()}
    ></canvas>
    <notices.Heading tally={session.latest.tally} advice={session.latest.advice}/>
    if session.latest.story is some(story) { <notices.StoryCard story={story}/> }
    <controls.Toolbar/>
    <dialog.ConfirmDialog/>
    <tooltips.Tooltips/>
    if session.has_gpu == false { <p class="alert no-gpu">"This page needs WebGPU."</p> }
  </main>
}
