// The words on the page.
import ./life/report { Band, Part, Story, Tally }

pub view Heading(tally: Tally, advice: Str) {
  <header class="panel heading">
    <h1>"Everyone Adds a Stone"</h1>
    <dl class="figures">
      <Figure label="brought" number={tally.brought}/>
      <Figure label="set" number={tally.set}/>
      <Figure label="in the heap" number={tally.in_heap}/>
      <Figure label="in hands" number={tally.in_hands}/>
      <Figure
        label="carried on"
        number={tally.carried_on}
        tabindex="0"
        data-tip="This counts the stones that were carried on when the heap was full."
      />
    </dl>
    <p role="status">{advice}</p>
    <small id="keys">
      "Arrows move the crosshair, finely with Shift. Space clicks (twice to take down), or begins "
      "and ends a line. Escape cancels, and + and - zoom."
    </small>
  </header>
}

pub view StoryCard(story: Story) {
  <aside class="panel story">
    <h2>{story.title}</h2>
    <dl class="figures">
      <Figure label="score" number={story.merit.score()}/>
      for part in Part.all {
        <Figure label={part.name} number={part.points(story.merit)} band={part.band(story.merit)}/>
      }
    </dl>
    <p>{story.detail}</p>
  </aside>
}

view Figure(label: Str, number: Int, band: Band? = none, ...div) {
  <div ...>
    <dt>{label}</dt>
    <dd>"{number}"</dd>
    if band is some(word) { <dd class="band {word.name}">{word.name}</dd> }
  </div>
}
