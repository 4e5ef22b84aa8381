// The toolbar, and the keys that do the same.
import icons { Drawing, Icon }
import widgets/dialog
import widgets/shortcuts { Command }
import ./life/viewer { Tool }
import ./session

table Control | label: Str  | keys: Str | icon: Drawing      | tip: Str {
  sketch      | "Sketch"    | "1"       | icons.pencil       | "Draw a shape to build"
  opening     | "Opening"   | "2"       | icons.door_open    | "Cut a door or a window"
  cairn       | "Cairn"     | "3"       | icons.triangle     | "Outline a cairn"
  wall        | "Wall"      | "4"       | icons.brick_wall   | "Outline a wall"
  shelter     | "Shelter"   | "5"       | icons.house        | "Outline a shelter"
  stone       | "Stone"     | "6"       | icons.hand         | "Add a stone yourself"
  take_down   | "Take down" | "7"       | icons.pickaxe      | "Mark stones to come down"
  undo        | "Undo"      | "z"       | icons.undo_2       | "Undo a marking, or a change to the outline"
  wipe        | "Wipe"      | "w"       | icons.eraser       | "Wipe the outline and marks, and leave the stones"
  speed       | "Speed"     | "f"       | icons.fast_forward | "Change the speed"
  new_pass    | "New"       | "n"       | icons.mountain     | "Walk on to an empty pass"
}

table tool_of(control: Control) -> Tool? {
  :sketch    => Tool.sketch
  :opening   => Tool.opening
  :cairn     => Tool.stamp(:cairn)
  :wall      => Tool.stamp(:wall)
  :shelter   => Tool.stamp(:shelter)
  :stone     => Tool.hand
  :take_down => Tool.take_down
  else       => none
}

var listener = shortcuts.Listener()

pub fn press_key(event: KeyEvent) {
  commands = Control.all.map(id => Command { id, label: id.label, keys: id.keys })
  if @listener.press(event, commands) is some(control) { perform(control) }
}

fn perform(control: Control) {
  match control {
    :undo => session.send(:undo)
    :wipe => session.send(:wipe)
    :speed => session.change_speed()
    :new_pass => walk_on()
    else => if tool_of(control) is some(tool) { session.choose(tool) }
  }
}

action walk_on() {
  skip if running

  detail = "All that's built here will be left behind."
  if await dialog.confirm("Walk on to an empty pass?", detail: detail, accept: "Walk on") {
    session.start_afresh()
  }
}

pub view Toolbar() {
  <div class="toolbar">
    <Group label="Tools" members={Control.all.filter(control => tool_of(control) is not none)}/>
    <Group label="Changes" members={Control.all.filter(control => tool_of(control) is none)}/>
  </div>
}

view Group(label: Str, members: [Control]) {
  <div class="panel" role="group" aria-label={label}>
    for control in members {
      <button
        class="ghost"
        aria-pressed={tool_of(control).map(tool => tool == session.tool)}
        data-tip={control.tip}
        data-tip-keys={control.keys.upper_ascii()}
        on.click={perform(control)}
      >
        <Icon name={control.icon}/>
        if control == :speed { "{session.speed}×" } else { "{control.label}" }
      </button>
    }
  </div>
}
