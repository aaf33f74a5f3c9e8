// What a poster should say, worked out slowly from the entries and the rules in README.md and
// NOTES.md. It shares no code with the program. Lengths of time are in seconds.
import ./entries { Entry }

fn moments(found: [Entry]) -> List<Moment> { Set.of(found.map(entry => entry.at)).keys().sorted() }

// What's left of all these entries' heat.
fn heat(found: [Entry], now: Moment, half_life: Duration) -> F64 {
  found.sum(entry => 0.5.pow((now - entry.at).float_seconds() / half_life.float_seconds()))
}

fn time_until_cold(warmth: F64, half_life: Duration) -> F64 {
  if warmth > 0.25 { half_life.float_seconds() * (warmth.ln() / 2.0.ln() + 2.0) } else { 0.0 }
}

// How long the fire could last unaided, just after any pushes at this moment.
pub fn in_hand(found: [Entry], now: Moment, half_life: Duration) -> F64 {
  time_until_cold(heat(found.filter(entry => entry.at <= now), now, half_life), half_life)
}

// How long the furnace is cold between the record's first entry and its last.
pub fn cold_time(found: [Entry], half_life: Duration, absent: Str = "") -> F64 {
  times = moments(found)
  var cold = 0.0
  for at in 1..times.size {
    (start, end) = (times[at - 1], times[at])
    present = found.filter(entry => entry.at <= start and entry.name != absent)
    warm = time_until_cold(heat(present, start, half_life), half_life)
    cold += max((end - start).float_seconds() - warm, 0.0)
  }

  cold
}

// The entries as they would be if the longest silence were only as long as the second longest.
pub fn shortened(found: [Entry]) -> List<Entry> {
  times = moments(found)
  silences = List.filled_by(times.size - 1, at => (times[at + 1] - times[at], times[at + 1]))
  [(longest, end), (second, _), ..] = silences.sorted().reversed() else return found.list()
  found.map(entry => {
    if entry.at < end { entry } else { Entry { ..entry, at: entry.at - (longest - second) } }
  })
}

pub data Credit { name: Text, minutes: Int, pushes: Int }

// The places on the bill from the top, with each tie in alphabetical order.
pub fn places(found: [Entry], half_life: Duration) -> List<List<Credit>> {
  cold = cold_time(found, half_life)
  credits = Set.of(found.map(entry => entry.name)).keys().map(name => Credit {
    name,
    minutes: ((cold_time(found, half_life, name) - cold) / 60.0).round().to_int() else panic("NaN"),
    pushes: found.count(entry => entry.name == name),
  })

  ranked = credits.sorted_by(credit => (-credit.minutes, credit.name.lower_ascii()))
  ranked.chunks_by(credit => credit.minutes).map(tie => tie.list())
}

// A person is summed up if `top` people or more have a bigger figure, and is otherwise named.
pub fn named_and_others(bill: [List<Credit>], top: Int?) -> (List<List<Credit>>, List<Credit>) {
  everyone = bill.flat_map(tie => tie)
  others = everyone.filter(credit => {
    top is some(count) and everyone.count(other => other.minutes > credit.minutes) >= count
  })

  (bill.filter(tie => not others.has(tie[0])), others)
}

// The heat that the pushes of one moment find.
fn heat_before(found: [Entry], now: Moment, half_life: Duration) -> F64 {
  heat(found.filter(entry => entry.at < now), now, half_life)
}

// The entries of the longest solo, in order. It lists every solo, the earliest first.
pub fn longest_solo(found: [Entry], half_life: Duration) -> List<Entry>? {
  times = moments(found)
  relit = times.filter(at => heat_before(found, at, half_life) < 0.25)
  var solos = List<List<Entry>>()
  for start in times {
    for end in times.filter(at => at > start) {
      during = found.filter(entry => start <= entry.at <= end)
      if relit.has(end) or during.any(entry => entry.name != during[0].name) { break }
      solos.push(during.sorted_by(entry => entry.at))
    }
  }

  solos.max_by(solo => solo[solo.size - 1].at - solo[0].at)
}

pub data Rescue { at: Moment, names: List<Text>, spare: F64 }

// The narrowest rescue, and any that are too close to it for floating point to tell apart.
pub fn narrowest_rescues(found: [Entry], half_life: Duration) -> List<Rescue> {
  rescues = moments(found)
    .filter(at => heat_before(found, at, half_life) >= 0.25)
    .map(at => Rescue {
      at,
      names: Set.of(found.filter(entry => entry.at == at).map(entry => entry.name)).keys().sorted(),
      spare: time_until_cold(heat_before(found, at, half_life), half_life),
    })

  rescues.filter(rescue => rescues.all(other => rescue.spare <= other.spare + 1e-6))
}
