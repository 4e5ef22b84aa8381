// The toolbar.
import icons { Drawing, Icon }
import ./life/viewer { Tool }
import ./session

pub view Toolbar() {
  <div class="toolbar">
    <div class="panel" role="group" aria-label="Tools">
      <ToolButton tool={:sketch} label="Sketch" icon={icons.pencil}/>
      <ToolButton tool={:opening} label="Opening" icon={icons.door_open}/>
      <ToolButton tool={:stamp(:cairn)} label="Cairn" icon={icons.triangle}/>
      <ToolButton tool={:stamp(:wall)} label="Wall" icon={icons.brick_wall}/>
      <ToolButton tool={:stamp(:shelter)} label="Shelter" icon={icons.house}/>
      <ToolButton tool={:hand} label="Stone" icon={icons.hand}/>
    </div>
    <div class="panel" role="group" aria-label="Changes">
      <button class="ghost" on.click={session.send(:undo)}>
        <Icon name={icons.undo_2}/>"Undo"
      </button>
      <button
        class="ghost"
        data-tip="Wipe the outline. The stones stay."
        on.click={session.send(:wipe)}
      >
        <Icon name={icons.eraser}/>"Wipe"
      </button>
    </div>
  </div>
}

view ToolButton(tool: Tool, label: Str, icon: Drawing) {
  <button class="ghost" aria-pressed={session.tool == tool} on.click={session.choose(tool)}>
    <Icon name={icon}/>
    {label}
  </button>
}
