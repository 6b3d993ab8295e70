// Reads a returns file on all cores, a piece at a time.
import cores
import io
import ./history { Period }
import ./lines { Layout, Scanner, margin }

const min_read = 8 * 1024

// A share of the file is what one core reads at a time, and it does so in pieces that fit its
// cache.
pub data Sizes { share: Int where it > 0 = 768 * 1024, piece: Int where it > 0 = 96 * 1024 }

// Returns the periods in the file's order, or none if history_csv.stet has to read it. That's so
// for any mistake or failure, for unusual quoting, and for a pipe, which can only be read once.
pub fn read(path: Path, names: [Str], sizes: Sizes = Sizes {}) -> List<Period>? {
  {
    if io.stat(path)?.kind != :file { return none }

    file = io.open(path)
    file.fail_if_changed(() => read_shares(file, names, sizes))
  } catch io.Error(_) {
    none
  }
}

fn read_shares(file: io.File, names: [Str], sizes: Sizes) -> List<Period>? {
  var top = Window.new(0, 0, sizes.piece)
  header_size = top.line_end(file)
  layout = try Layout.of(top.bytes[..min(header_size + 1, top.filled)], names)

  // A file that the system makes up as it's read has no size to share out.
  body_size = try Size.of(file.size() - header_size)
  starts = List.filled_by(body_size.ceil_div(sizes.share), i => header_size + i * sizes.share)
  shares = cores.map(starts, start => read_share(file, layout, start, sizes))

  var periods = List<Period>()
  for share in take shares { periods.append(try share) }
  periods
}

// Reads the line after each line feed in this share, though the last may run past its end.
fn read_share(file: io.File, layout: Layout, start: Size, sizes: Sizes) -> List<Period>? {
  var window = Window.new(start, start + sizes.share, sizes.piece), scanner = Scanner.new(layout)
  var periods = List<Period>(), end = window.line_end(file)
  while end < window.filled and window.offset + end < window.goal {
    window.next = end + 1
    end = window.line_end(file)
    if not scanner.add_line(window.bytes, window.next, end, edit periods) { return none }
  }

  periods
}

// The first `filled` bytes are the file's, from `offset` on. A margin always follows them.
// Past the offset `goal`, it only wants the rest of a line.
type Window { bytes: List<u8>, offset: Size, goal: Size, filled: Size = 0, next: Size = 0 }

fn Window.new(offset: Size, goal: Size, size: Size) -> Window {
  Window { bytes: List.filled(size + margin, u8(0)), offset, goal }
}

// Reads until it has the line that starts at `next`, and returns where that ends: at a line feed,
// or at `filled` if the file ends first.
fn Window.line_end(edit self, file: io.File) -> Size {
  loop {
    if @bytes[@next..@filled].find('\n') is some(size) { return @next + size }

    @bytes.copy_items(@next, 0, @filled - @next)
    (@offset, @filled, @next) = (@offset + @next, @filled - @next, 0)
    if 2 * @filled > @bytes.size - margin { @bytes.grow_by(2 * @filled, 0) }

    room = min(@bytes.size - margin, max(@goal - @offset, @filled) + min_read)
    count = file.read_at(@offset + @filled, edit @bytes[@filled..room])
    if count == 0 {
      @bytes[@filled] = 0  // What an earlier piece left here mustn't pass for a line feed.
      return @filled
    }

    @filled += count
  }
}
