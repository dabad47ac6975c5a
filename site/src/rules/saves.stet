// A bicycle and its locks, in the form that the browser keeps.
import json { Json }
import ../catalog/parts { Slot }
import ./bench { Bench }
import ./code

pub data Saved { code: Text = "", locked: List<Text> = [], is_only_opened: Bool = false }
pub Saved is Json

pub fn saved_form(current: Bench) -> Saved {
  // It reads back as the same bicycle, with every one of its locks, and as work or not.
  claim bench_in(result) == current

  Saved {
    code: code.encode(current.bike),
    locked: names_of(current.locked),
    is_only_opened: current.is_only_opened,
  }
}

fn names_of(slots: [Slot]) -> List<Text> {
  claim slots_named(result) == slots

  var names = List<Text>()
  for slot in slots { names.push(slot.name) }
  names
}

fn slots_named(names: [Text]) -> List<Slot> { names.filter_map(name => Slot.from_name(name)) }

pub fn bench_in(form: Saved) -> Bench? {
  bike = code.decode(form.code) catch _ { return none }
  Bench(bike, locked: slots_named(form.locked), is_only_opened: form.is_only_opened)
}

// The code in a save that can't be opened, or "" if it has no code. It's none if the save opens.
pub fn unopened_code(stored: Str) -> Text? {
  if json.try_decode<Saved>(stored) is some(form) and bench_in(form) is not none { return none }

  document = json.parse(stored) catch _ { return "" }
  Text(document.at("code").as_text() else "")
}
