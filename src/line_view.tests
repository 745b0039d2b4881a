import ./flashes { Flash }
import ./line { Line }

const alphabet = "abcdefghij"

fn drawn(pad: Pad, columns: Int, has_focus: Bool) -> Frame {
  var frame = Frame.new((columns, 2))
  draw(edit frame, pad, has_focus, 0s)
  frame
}

// The top row, and those of its characters that are flashing.
fn top_row(frame: Frame) -> (Text, Text) {
  runs = frame.runs()[0]
  (
    runs.map(run => run.text).join(""),
    runs.filter(run => run.style.reverse).map(run => run.text).join(""),
  )
}

test "however a line is scrolled, a flash lights its own letters, and the arrow to any that are hidden" {
  (columns, caret) = (each(3, 4, 7, 12, 13), each(0..=alphabet.size))
  line = Line { text: copy alphabet.bytes, caret }
  (plain, unlit) = top_row(drawn(Pad { line }, columns, true))
  expect unlit == ""

  // The end of the line is a place too, which is in sight if there's a column left for it.
  shown = places_in_sight(drawn(Pad { line }, columns, true), caret)
  for from in 0..=alphabet.size {
    for to in from..=alphabet.size {
      pad = Pad { line, flashes: [Flash { from, to, slot: 0, replaced: [], start: 0s }] }
      var wanted = List<Char>()
      for at in from..max(to, from + 1) {
        wanted.push_unique(
          if at < shown.0 {
            '‹'
          } else if at >= shown.1 {
            '›'
          } else {
            Char(alphabet.get(at) else ' ')
          }
        )
      }

      (row, lit) = top_row(drawn(pad, columns, true))
      expect lit.char_list() == wanted
      expect letters(row) == letters(plain)

      // The mark underneath is where the flash begins, or under the arrow that stands for that.
      under = drawn(pad, columns, true).text().lines()[1].find('^')
      expect under == if from < shown.0 { 0 } else { min(from - shown.0 + 1, columns - 1) }
      expect drawn(pad, columns, false).runs() == drawn(pad, columns, true).runs()
    }
  }
}

fn letters(row: Str) -> List<u8> { row.bytes.filter(char => char.is_letter()) }

// The places that are between the arrows' columns, going by where the cursor is.
fn places_in_sight(frame: Frame, caret: Size) -> (Int, Int) {
  (column, _) = frame.cursor else panic("there's no cursor")
  expect 1 <= column < frame.columns - 1
  first = caret - (column - 1)
  end = first + frame.columns - 2
  expect letters(top_row(frame).0) == alphabet.bytes[first..min(end, alphabet.size)]
  (first, end)
}
