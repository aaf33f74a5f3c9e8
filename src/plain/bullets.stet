// A line that was pasted from a list is refused. Its bullet would otherwise be taken for the name,
// as in "- 2024-03-01: Ada", or for part of it, as in "- Ada 2024-03-01".
import ./cells { after_lone_mark }
import ./dashes { is_dash }

// A bullet may be indented, and has a blank after it, so "+44 7700 900123" doesn't begin with one.
pub fn begins_with_bullet(line: Str) -> Bool {
  after_lone_mark(line, c => is_dash(c) or c is '*' | '+' | '•') is not none
}
