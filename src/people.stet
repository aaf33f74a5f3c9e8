// What the command line says about who is who.
import ./entries { Entry }
import ./lookalikes { name_key }
import ./safe_names { is_safe, whole_name }

pub table BadRename | message: LogLine {
  no_equals         | "--rename takes OLD=NEW"
  bad_name          | "--rename needs a new name that isn't empty and has no control character"
  renamed_twice     | "--rename was given twice for one person"
}

// A name on the command line that is nobody's in the input.
pub data Unmatched { name: Text }

// The senders whose messages count as notices. Each name is kept under its key.
pub type Ignored { by_key: Map<Text, Text> }

pub fn Ignored.new(names: [Text]) -> Ignored {
  Ignored { by_key: Map.of(names, name => (name_key(name), name)) }
}

pub fn Ignored.has(self, name: Str) -> Bool {
  not @by_key.is_empty() and @by_key.has(name_key(name))
}

pub fn Ignored.check_matched(self, senders: [Text]) { check_all_matched(@by_key.values(), senders) }

data Rename { old_name: Text, new_name: Text }

// Each rename is kept under the key of its old name.
pub type Renames { by_key: Map<Text, Rename> }
  claim every _, rename in @by_key { is_safe(rename.new_name) }

pub fn Renames.new() -> Renames { Renames { by_key: Map() } }

// Each argument is OLD=NEW.
pub fn Renames.parse(arguments: [Text]) -> Renames {
  var by_key = Map<Text, Rename>()
  for argument in arguments {
    (old_name, some(typed)) = argument.cut('=') else fail BadRename.no_equals
    new_name = whole_name(typed) catch _ { fail BadRename.bad_name }
    key = name_key(old_name)
    if by_key.has(key) { fail BadRename.renamed_twice }
    by_key[key] = Rename { old_name, new_name }
  }

  Renames { by_key }
}

// Each entry is looked up once, by the name that was written, so renames don't chain.
pub fn Renames.apply(self, take found: List<Entry>) -> List<Entry> {
  claim succeeds == @all_match(found)
  claim if succeeds { result == @applied_to(found) }
  claim if succeeds and every entry in found { is_safe(entry.name) } {
    every entry in result { is_safe(entry.name) }
  }

  if @by_key.is_empty() { return found }
  check_all_matched(@by_key.map((_, rename) => rename.old_name), found.map(entry => entry.name))
  found.map(entry => @renamed(entry))
}

pub fn Renames.renamed(self, entry: Entry) -> Entry {
  rename = @by_key.get(name_key(entry.name)) else return entry
  Entry { ..entry, name: rename.new_name }
}

pub spec fn Renames.applied_to(self, found: [Entry]) -> [Entry] {
  if @by_key.is_empty() { found } else { found.map(entry => @renamed(entry)) }
}

// Every old name is somebody's.
pub spec fn Renames.all_match(self, found: [Entry]) -> Bool {
  every _, rename in @by_key {
    any entry in found { name_key(entry.name) == name_key(rename.old_name) }
  }
}

// Fails with the first of `wanted` that isn't one of the people in `written`.
fn check_all_matched(wanted: [Text], written: [Text]) {
  claim succeeds == every name in wanted {
    any other in written { name_key(other) == name_key(name) }
  }

  keys = Set.of(Set.of(written).map(name => name_key(name)))
  for name in wanted {
    if not keys.has(name_key(name)) { fail Unmatched { name } }
  }
}
