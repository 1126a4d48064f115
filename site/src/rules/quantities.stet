// The numbers that can be typed, and what each field accepts.
import unicode
import ./dance_file { latest_count, least_stride, most_dancers, most_stride, widest_spacing }
import ./holds { longest_hold }
import ./lateness { most_late }
import ./piece { fastest_tempo, slowest_tempo, widest_gap }
import ./refusal { Refusal }
import ./stage { longest_side, shortest_side }

type Tenths = Decimal(1)
type Hundredths = Decimal(2)

pub table Precision | parts: F64 | noun: Str        | limit: Str {
  whole             | 1.0        | "a whole number" | ""
  tenths            | 10.0       | "a number"       | ", to one decimal place"
  hundredths        | 100.0      | "a number"       | ", to two decimal places"
}

pub const cm_per_tenth = 10

const least_side = shortest_side / cm_per_tenth
const most_side = longest_side / cm_per_tenth

// A quantity is counted in its last place, so a gap is in ticks, and a side in tenths of a meter.
pub table Quantity | least: Int    | most: Int      | precision: Precision | unit: Str {
  gap              | 1             | widest_gap     | :hundredths          | " counts"
  stride           | least_stride  | most_stride    | :whole               | " cm"
  tempo            | slowest_tempo | fastest_tempo  | :whole               | " bpm"
  dancers          | 1             | most_dancers   | :whole               | ""
  spacing          | 1             | widest_spacing | :whole               | " counts"
  late             | 0             | most_late      | :whole               | " counts"
  count            | 1             | latest_count   | :whole               | ""
  hold             | 1             | longest_hold   | :whole               | " counts"
  side             | least_side    | most_side      | :tenths              | " m"
}

// The number that was typed, which is refused unless it's in range.
pub fn Quantity.read(self, typed: Str) -> Int {
  claim if succeeds { @least <= result <= @most }

  if @precision.read(typed) is some(number) and @least <= number <= @most { return number }
  fail Refusal.out_of_range(self)
}

fn Precision.read(self, typed: Str) -> Int? {
  text = respelled(typed)

  // "1,000" could be one or a thousand.
  if (text.cut('.').1 else "").size >= 3 { return none }
  match self {
    :whole => try text.to_int()
    :tenths => (try Tenths.read(text)).units
    :hundredths => (try Hundredths.read(text)).units
  }
}

// A keyboard may have another language's digits, or a comma for its decimal point.
fn respelled(typed: Str) -> Text {
  var text = ""
  for char in unicode.trim(typed).chars {
    if unicode.digit_value(char) is some(digit) {
      text.add("{digit}")
    } else {
      text.push_char(if char is ',' | '٫' { '.' } else { char })
    }
  }

  text
}

// A number as its field shows it, such as "1.50".
pub fn Quantity.write(self, number: Int) -> Text {
  match @precision {
    :whole => "{number}"
    :tenths => "{Tenths.units(number)}"
    :hundredths => "{Hundredths.units(number)}"
  }
}
