import random
import system { FakeDisk }
import ./history_csv
import ./samples

with Fs, Disk, FileInfo, FileControl = FakeDisk.new()

fn cells_of(periods: [Period]) -> List<(Text, List<F64?>)> {
  periods.map(period => ("{period.date}", period.returns.list()))
}

// Returns whether the quick reader took the file. If it did, the plain one has to agree.
fn is_read(text: [u8], names: [Str], sizes: Sizes = Sizes {}) -> Bool {
  Fs.files["returns"] = copy text
  periods = read("returns", names, sizes) else return false
  plain = history_csv.parse_rows(text.utf8() else panic("it isn't UTF-8"), names) catch e {
    panic("it isn't valid: {e.message}")
  }

  expect cells_of(periods) == cells_of(plain)
  true
}

const example: [u8] = embed "../example/returns.csv"

test "the example is read, however it's cut" {
  sizes = Sizes { share: each(7, 100, 1000, 99_999), piece: each(1, 150, 99_999) }
  expect is_read(example, ["Gold", "Cloud Fund", "Chip Maker"], sizes)
}

const valid_cells: List<Text> = [
  "", "0", "-1", "-0.0", "0.", "1.5", "25.25", "1e-3", " 0.25 ", "+0.5", ".5", "\"0.5\"", "\"\"",
  "0.123456789", "-0.12345678901234567", "0.1e1",
]

const odd_cells: List<Text> = [
  "-", "x", "é", "0.1x", "0.:", "0./", "0.1234567é", "--0.1", "-1.1", "1e7", "nan", "\"", "\"a,b\"",
  "\"0\"\"\"", "0\"", "0.1\r", "\r", ",", "\n", "\"\n\"",
]

fn any_cell(edit rng: random.Rng, odd_in: Int) -> Text {
  if odd_in > 0 and rng.below(odd_in) == 0 { return odd_cells[rng.below(odd_cells.size)] }
  if rng.below(12) == 0 { return valid_cells[rng.below(valid_cells.size)] }

  places = 1 + rng.below(8)
  "{"-".repeat(rng.below(2))}0.{rng.below(Int(10).pow(places)).zero_pad(places)}"
}

test "generated files are read as the plain reader does, or left to it" (seed: u16) {
  var rng = random.new(seed)
  (width, odd_in) = (each(1, 9, 40), each(0, 60))
  all_names = List.filled_by(width, i => "H{i}")
  ending = if rng.below(2) == 0 { "\n" } else { "\r\n" }
  var text = "date,{all_names.join(",")}"
  for day in 0..rng.below(6) {
    text += ending.repeat(1 + rng.below(5) / 4)
    text += if rng.below(5) == 0 { "\" {samples.day(day)}\"" } else { "{samples.day(day)}" }
    is_blank = rng.below(9) == 0
    for _ in 0..width {
      text += if is_blank { "," } else { ",{any_cell(edit rng, odd_in)}" }
    }
  }

  text += ending.repeat(rng.below(3))
  var names = all_names.map(name => name[..])
  if rng.below(2) == 0 {
    rng.shuffle(edit names)
    names.truncate(1 + rng.below(width))
  }

  sizes = Sizes { share: 1 + rng.below(500), piece: 1 + rng.below(500) }
  expect is_read(text, names, sizes) or odd_in > 0
}

test "what isn't valid is left to the plain reader, even in a column that's ignored" {
  line = each("0,\r", "0,\"", "0,a\"b", "0", "0,0,", "0{",".repeat(200)}", "x,0", "0,0\n\r")
  expect not is_read("date,A,B\n2026-01-31,{line}", ["A"])
  expect not is_read(concat(["date,A,B\n2026-01-31,0,", [u8(0xff)]]), ["A"])
  expect not is_read("\ndate,A\n2026-01-31,0", ["A"])
}

expect read("missing", ["A"]) is none
