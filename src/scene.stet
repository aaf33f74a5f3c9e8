// The crew at their bellows. Everyone stands upright and is drawn the same size, whatever their
// billing, in a robe of their own color. The picture is imagined, and copies no real site or dress.
import unicode
import ./picture { Picture }
import ./print { Ink, Line, gap, span }
import ./show { Show }
import ./wording

const height = 18
const worker_width = 10
const furnace_width = 12

// Both poses face right. One has drawn the bellows up, and the other has pushed them down.
const drawing_up = """
  ..hhh.....
  .hhhss....
  .hhsss....
  ..hsss....
  ...ss.....
  .wwwtt.ss.
  .wwtttssr.
  .wttt...r.
  .wttt...r.
  .wttt...r.
  .wttt...b.
  .tttt..bbb
  .tttt..bbb
  .ttttt.bbb
  .wwwww.ccc
  ..s.s..ccc
  ..s.ss..c.
  cccccccccc
  """

const pushing_down = """
  ..hhh.....
  .hhhss....
  .hhsss....
  .hhsss....
  ...ss.....
  .wwwtt....
  .wwttts...
  .wtttsss..
  .wttt..ss.
  .wttt...r.
  .wttt...r.
  .tttt...r.
  .tttt...r.
  .ttttt.bbb
  .wwwww.ccc
  ..s.s..ccc
  ..s.ss..c.
  cccccccccc
  """

const furnace = """
  ..y...e.....
  .....ee...y.
  ....eoe.e...
  ...eeooee...
  ...eoyyoe...
  ...oyyyyo...
  ..kkkkkkkk..
  ...kkkkkc...
  ...kkkkkc...
  ..kkkkkkcc..
  ..kkkkkkcc..
  ..kkkkkkcc..
  .kkkk..kkcc.
  .kkk.ee.kcc.
  .kk.eooe.cc.
  .kk.oyyo.cc.
  kkk.yyyy.ccc
  cccccccccccc
  """

table paint(mark: u8, robe: Ink) -> Ink? {
  'h' | _ => :hair
  's' | _ => :skin
  't' | _ => robe
  'w' | _ => :cream
  'r' | _ => :ash
  'b' | _ => :leather
  'c' | _ => :earth
  'k' | _ => :clay
  'e' | _ => :ember
  'o' | _ => :amber
  'y' | _ => :straw
  _   | _ => none
}

// As many as fit are drawn, with the top of the bill nearest the fire.
pub fn draw(show: Show, width: Int) -> List<Line> {
  acts = show.bill.acts.first_items((width - furnace_width) / (2 * worker_width) * 2)
  furnace_left = acts.size.ceil_div(2) * worker_width
  var picture = Picture(acts.size * worker_width + furnace_width, height)
  stamp(edit picture, furnace, furnace_left, :clay, is_mirrored: false)

  var labels: Line = [gap(furnace_width)]
  for position, act in acts {
    (rank, is_on_right) = (position / 2, position % 2 == 1)
    left = if is_on_right {
      furnace_left + furnace_width + rank * worker_width
    } else {
      furnace_left - (rank + 1) * worker_width
    }

    pose = if (rank + position) % 2 == 0 { pushing_down } else { drawing_up }
    robe = print.crew_ink(position)
    stamp(edit picture, pose, left, robe, is_mirrored: is_on_right)
    label = print.centered(
      [span(unicode.truncate(show.name(act.who), worker_width - 1), robe)],
      worker_width,
    )
    labels = if is_on_right { labels + label } else { label + labels }
  }

  var lines = picture.lines() + [labels]
  waiting = show.bill.acts.size - acts.size
  if waiting > 0 {
    lines.push([span("and {wording.counted(waiting, "other", "others")}, taking turns", :ash)])
  }

  lines
}

fn stamp(edit picture: Picture, sprite: Str, left: Int, robe: Ink, is_mirrored: Bool) {
  for y, row in sprite.lines() {
    for at, mark in row.bytes {
      ink = paint(mark, robe) else continue
      picture.fill(left + if is_mirrored { row.size - 1 - at } else { at }, y, 1, 1, ink)
    }
  }
}
