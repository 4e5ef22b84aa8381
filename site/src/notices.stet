// The words on the page.
import ./life/report { Story, Tally }

pub view Heading(tally: Tally, advice: Str) {
  <header class="panel heading">
    <h1>"Everyone Adds a Stone"</h1>
    <dl class="figures">
      <Figure label="brought" number={tally.brought}/>
      <Figure label="set" number={tally.set}/>
      <Figure label="in the heap" number={tally.in_heap}/>
      <Figure label="in hands" number={tally.in_hands}/>
      <Figure
        label="carried on"
        number={tally.carried_on}
        tabindex="0"
        data-tip="This counts the stones that were carried on when the heap was full."
      />
    </dl>
    <p role="status">{advice}</p>
    <small id="keys">
      "Arrows move the crosshair, finely with Shift. Space clicks, or begins and ends a line. "
      "To take down one stone, press it twice. Escape cancels, and + and - zoom."
    </small>
  </header>
}

pub view StoryCard(story: Story) {
  <aside class="panel story">
    <h2>{story.title}</h2>
    <dl class="figures">
      <Figure label="score" number={story.merit.score()}/>
      <Figure label="contacts" number={story.merit.firmness}/>
      <Figure label="gaps" number={story.merit.closeness}/>
      <Figure label="joint" number={story.merit.bond}/>
      <Figure label="level" number={story.merit.coursing}/>
    </dl>
    <p>{story.detail}</p>
  </aside>
}

view Figure(label: Str, number: Int, ...div) {<div ...><dt>{label}</dt><dd>"{number}"</dd></div>}
