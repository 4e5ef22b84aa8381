// What the page says about the world, in words and numbers.
import ../rules/seat { Merit }
import ../rules/works { Person }
import ./viewer { Viewer }
import ./world { Standing, World, day_seconds }
import ./yard { Setting, Yard }

// The stones that are `carried_on` are held by walkers who have left the pass.
pub data Tally {
  brought: Int = 0,
  set: Int = 0,
  in_heap: Int = 0,
  in_hands: Int = 0,
  carried_on: Int = 0,
}

// What there is to know about one stone's seat.
pub data Story { title: Text, detail: Text, merit: Merit }

// The four parts of a score, with the least points that are called fair, and good.
pub table Part | fair: Int | good: Int {
  contacts     | 15        | 25
  gaps         | -30       | 0
  joint        | 15        | 45
  level        | -35       | -10
}

pub fn Part.points(self, merit: Merit) -> Int {
  match self {
    :contacts => merit.firmness
    :gaps => merit.closeness
    :joint => merit.bond
    :level => merit.coursing
  }
}

pub type Band = poor | fair | good

pub fn Part.band(self, merit: Merit) -> Band {
  points = @points(merit)
  if points >= @good { :good } else if points >= @fair { :fair } else { :poor }
}

pub data Report { tally: Tally = Tally {}, advice: Text = "", story: Story? = none }

pub fn Report.of_world(world: World, you: Viewer) -> Report {
  spec holders = world.yard.works.hands.keys()
  claim result.tally.brought
    == result.tally.set + result.tally.in_heap + result.tally.in_hands + result.tally.carried_on
  claim result.tally.brought == world.yard.works.stones.size
  claim result.tally.set == world.yard.settings.size
  claim result.tally.in_heap == world.yard.works.heap.size
  claim result.tally.in_hands == holders.count(person => not has_left(person, world))
  claim result.tally.carried_on == holders.count(person => has_left(person, world))

  works = world.yard.works
  standing = you.in_reach(world.yard).map(setting => world.standing_of(setting.stone))
  in_hands = works.hands.keys().count(person => world.is_on_the_pass(person))
  Report {
    tally: Tally {
      brought: works.stones.size,
      set: works.laid.size,
      in_heap: works.heap.size,
      in_hands,
      carried_on: works.hands.size - in_hands,
    },
    advice: advice(world.yard, you, standing: standing),
    story: story(world, you),
  }
}

spec fn has_left(person: Person, world: World) -> Bool {
  person is :walker(number) and every passer in world.walkers { passer.number != number }
}

// `standing` is that of the set stone that's in the viewer's reach, if one is.
fn advice(yard: Yard, you: Viewer, standing: Standing? = none) -> Text {
  (marked, more) = (yard.works.marked().size, you.new_marks.size)
  left = if marked == 0 {
    ""
  } else {
    "{marked.with_noun("stone is", "stones are")} to come down. "
  }

  if standing is some(found) { return left + hint_on_stone(found) }
  if more == 0 { return left + hint(yard, you) }
  if marked == 0 {
    "This would mark {more.with_noun("stone", "stones")}."
  } else {
    "{left}This would mark {more} more."
  }
}

fn hint(yard: Yard, you: Viewer) -> Text {
  is_holding = yard.works.held_by(:viewer) is not none
  match you.tool {
    :sketch if yard.wanted.is_empty() => "Draw the shape that you'd like to see built."
    :sketch if yard.is_finished() =>
      "Little more will fit. Sketch something higher, or something new."
    :sketch | :opening | :take_down if yard.has_stopped() and not yard.is_finished() =>
      "The walkers can't fill what's left. Take some stones down there, and they'll try again."
    :sketch => "Draw a line in the air, and the walkers will build up to it."
    :opening => "Draw an arch for a doorway, or a loop for a window. Stones in its way come down."
    :take_down => "Click a stone to take it down, or draw a line through several."
    :stamp(design) => "Click where the {design.name} should stand."
    :hand if you.offer is not none => "This seat will hold. Click or let go to set the stone."
    :hand if is_holding =>
      "Find it a seat within the outline, or click the turf to put it on the heap."
    :hand => "Take a stone from the heap, pry a new one out of the turf, or pick up one that's set."
  }
}

table hint_on_stone(standing: Standing) -> Str {
  :free       => "Click to pick this stone up."
  :needed     => "You can't pick this stone up, since another needs it."
  :spoken_for => "You can't pick this stone up, since a walker has gone to lift it."
}

fn story(world: World, you: Viewer) -> Story? {
  if you.offer is some(attempt) {
    return Story {
      title: "Your stone",
      detail: choice(attempt.tried.size, attempt.seat().wedge is not none),
      merit: attempt.seat().merit,
    }
  }

  setting = try world.yard.setting_at(try you.pointer)
  story_of(setting, world.time, is_old: world.yard.is_old(setting.stone))
}

fn story_of(setting: Setting, now: F64, is_old: Bool = false) -> Story {
  has_waited = setting.setter is :walker(number) and number != setting.stone
  origin = if is_old {
    "It was set before, and taken down. "
  } else if has_waited {
    "It had waited in the heap. "
  } else {
    ""
  }

  Story {
    title: "Set by {name_of(setting.setter)}, {age(now - setting.time)}",
    detail: "{origin}{choice(setting.seats_tried, setting.seat.wedge is not none)}",
    merit: setting.seat.merit,
  }
}

fn choice(seats_tried: Int, is_wedged: Bool) -> Text {
  ending = if is_wedged { ", with a wedge." } else { "." }
  if seats_tried == 1 {
    "The only seat found{ending}"
  } else {
    "The best of {seats_tried} seats{ending}"
  }
}

fn age(seconds: F64) -> Text {
  days = (seconds / day_seconds).floor().to_int_clamped()
  if days == 0 { "not a day ago" } else { "{days.with_noun("day", "days")} ago" }
}

const names: List<Text> = [
  "Ailsa", "Bram", "Carys", "Dmitri", "Eilidh", "Farid", "Greta", "Hamish", "Ines", "Jun", "Kofi",
  "Lena", "Mateo", "Nima", "Oona", "Pavel", "Rhona", "Sanjay", "Tove", "Umar", "Vera", "Wen",
  "Yara",
]

fn name_of(person: Person) -> Text {
  match person {
    :viewer => "you"
    :walker(number) => names[number % names.size]
  }
}
