// Whole chats as phones export them. Each line is generated from what it means, so the test knows
// the right answer without asking the chat's reader.
import ./chat { Chat, LineCounts, Refusal, Settings }
import ./people { Ignored, Renames, Unmatched }
import ./samples { record_of }
import ./stamps { Order }

table Sender | person: Str | typed: Str                      | shown: Str {
  tom        | "tom"       | "Tom"                           | "Tom"
  tom_upper  | "tom"       | "TOM"                           | "TOM"
  oneil      | "o'neil"    | "O'Neil, Ife"                   | "O'Neil, Ife"
  curly      | "o'neil"    | "o’neil,  Ife"                  | "o’neil, Ife"
  plot       | "plot"      | `"Ann" - 10:00`                 | `"Ann" - 10:00`
  number     | "number"    | "\u{202a}+44\u{a0}7700\u{202c}" | "+44 7700"
  hyphen     | "010-0199"  | "010-0199"                      | "010-0199"
  no_break   | "010-0199"  | "010\u{2011}0199"               | "010\u{2011}0199"
}

type Phone = dashed | bracketed | year_first

// With so few, dates often read the same in both orders, differently, or in only one.
table Day | number: Int {
  first   | 1
  second  | 2
  late    | 28
}

type Month = Int where 1 <= it <= 2
type Hour = Int where 0 <= it <= 23

// A post with no sender is a notice. `more` is its continuing lines.
data Post {
  day: Day,
  month: Month,
  hour: Hour,
  phone: Phone,
  sender: Sender?,
  said: Text,
  more: List<Text>,
}

fn Post.date(self) -> Text { "2024-0{@month}-{@day.number.zero_pad(2)}" }

fn Post.stamp(self, order: Order) -> Text {
  (first, second) = if order is :dmy {
    (@day.number, Int(@month))
  } else {
    (Int(@month), @day.number)
  }

  half = if @hour < 12 { "AM" } else { "PM" }
  match @phone {
    :dashed => "{first.zero_pad(2)}.{second.zero_pad(2)}.2024 {@hour}:30 - "
    :bracketed => "\u{200e}[{first}/{second}/24, {(@hour + 11) % 12 + 1}:30:00\u{202f}{half}] "
    :year_first => "{@date()}, {@hour.zero_pad(2)}:30 - "
  }
}

fn Post.lines(self, order: Order) -> List<Text> {
  rest = if @sender is some(sender) { "{sender.typed}: {@said}" } else { "Tom added Ann" }
  (["{@stamp(order)}{rest}"] + @more).map(line => line.replace("\n", ""))
}

data Choices { order: Order, gives_order: Bool, ignored: Sender?, rename: (Sender, Sender)? }

fn Choices.settings(self) -> Settings {
  Settings {
    dates: if @gives_order { @order } else { none },
    ignored: Ignored(if @ignored is some(sender) { ["{sender.shown}"] } else { [] }),
    renames: Renames.parse(
      if @rename is some((from, to)) { ["{from.shown}={to.shown}"] } else { [] }
    ),
  }
}

fn has_post_by(posts: [Post], sender: Sender) -> Bool {
  posts.any(post => post.sender?.person == sender.person)
}

fn plain_line(message: Post, choices: Choices) -> Text {
  var sender = message.sender else panic("a message has a sender")
  if choices.rename is some((from, to)) and from.person == sender.person { sender = to }
  "{message.date()} {message.hour}:30 \"{sender.shown.replace(`"`, `""`)}\""
}

test "a chat is read as the plain record of its messages, or is refused for the right reason" (
  posts: List<Post>,
  choices: Choices,
) {
  lines = posts.flat_map(post => post.lines(choices.order))
  end = each("\n", "\r\n")
  input = lines.map(line => "{line}{end}").join("")
  settings = choices.settings()

  messages =
    posts.filter(post => post.sender is some(sender) and sender.person != choices.ignored?.person)
  is_settled = choices.gives_order
    or posts.any(post => post.phone is not :year_first and post.day is :late)
    or messages.all(post => post.phone is :year_first or post.day.number == post.month)
  is_unmatched = (choices.ignored is some(sender) and not has_post_by(posts, sender))
    or (choices.rename is some((from, _)) and not has_post_by(messages, from))

  if not is_settled {
    expect chat.parse(input, settings) fails Refusal.unsettled_order
  } else if messages.is_empty() {
    expect chat.parse(input, settings) fails Refusal.no_messages
  } else if is_unmatched {
    expect chat.parse(input, settings) fails Unmatched { .. }
  } else {
    expect chat.parse(input, settings) == Chat {
      record: record_of(messages.map(post => plain_line(post, choices)).join("\n")),
      counts: LineCounts {
        messages: messages.size,
        notices: posts.size - messages.size,
        other_lines: lines.size - posts.size,
      },
    }
  }
}
