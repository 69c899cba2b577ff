// A channel is one stream of samples at one rate, and is written as ALPS.HHZ@100.
import ./grid { Rate }

pub data Channel { name: Name, rate: Rate }

// A name becomes part of a folder's name and of CSV rows, so it has nothing that needs quoting.
pub type Name = Text where is_name(it)

fn is_name(text: Str) -> Bool {
  1 <= text.size <= 64
    and (text[0].is_letter() or text[0].is_digit())
    and text.bytes.all(c => c.is_letter() or c.is_digit() or c is '.' | '_' | '-')
}

pub Channel is Shown, FromText {
  misfit = "must be a name and a rate from 1 to 10000 Hz, such as ALPS.HHZ@100"

  fn text(self) -> Text { "{@name}@{@rate}" }

  fn read(text: Str) -> Channel? {
    (name, some(digits)) = text.cut('@') else return none
    if digits.starts_with("0") { return none }  // Each channel has only one spelling.
    Channel { name: try Name.of(name), rate: try Rate.of(try digits.parse_digits(10)) }
  }
}

test "a channel reads back from its text" {
  expect Channel.read("ALPS.HHZ@100") == Channel { name: "ALPS.HHZ", rate: 100 }
  expect "{Channel { name: "a-1_b", rate: 10_000 }}" == "a-1_b@10000"
}

test "a name may have 64 characters and no more" {
  expect Channel.read("{"A".repeat(64)}@1") is not none
  expect Channel.read("{"A".repeat(65)}@1") is none
}

test "a channel can't name another folder, or have an impossible rate" {
  text = each("", "A", "@1", "..@1", ".a@1", "a/b@1", "a,b@1", "A@0", "A@01", "A@-1", "A@10001")
  expect Channel.read(text) is none
}
