// The page: the picture of the pass, with the controls over it.
import browser
import site
import widgets/dialog
import widgets/tooltips
import ./controls
import ./notices
import ./session

// As JavaScript, the search for one stone's seats would take several frames.
const config = site.Config { wasm: ["site/src/craft/mason"] }

view Page() {
  <main class="dark" on.keydown={controls.press_key(event)}>
    <canvas
      role="application"
      tabindex="0"
      aria-describedby="keys"
      class.grabs={session.tool == :hand}
      aria-label="A misty mountain pass, where walkers each add a stone to the dry stonework."
      on.mount={await session.play(element)}
      on.pointerdown={session.press(event)}
      on.pointermove={session.move(event)}
      on.pointerup={session.lift(event, :release)}
      on.pointerleave={session.send(:leave)}
      on.pointercancel={session.lift(event, :leave)}
      on.wheel.prevent={session.turn_wheel(event)}
      on.contextmenu={event.prevent_default()}
      on.keydown={session.press_key(event)}
      on.blur={session.put_crosshair_away()}
    ></canvas>
    if session.aim is some(aim) {
      <div
        class="crosshair"
        class.down={aim.is_down}
        style.left="{aim.across * 100.0}%"
        style.top="{aim.down * 100.0}%"
      ></div>
    }
    <div class="notices">
      <notices.Heading tally={session.latest.tally} advice={session.latest.advice}/>
      if session.latest.story is some(story) { <notices.StoryCard story={story}/> }
    </div>
    <controls.Toolbar/>
    <dialog.ConfirmDialog/>
    <tooltips.Tooltips/>
    if session.has_gpu == false { <p class="alert no-gpu">"This page needs WebGPU."</p> }
  </main>
}
