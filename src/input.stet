// What's wrong with an input file, in words for the person who wrote it.
import csv

pub data BadInput { message: Text }

pub fn at_line(line: Int, message: Str) -> BadInput {
  BadInput { message: "line {line}: {message}" }
}

// Reads the first row. A named reader would refuse any name that's repeated, used or not.
pub fn read_headings(edit reader: csv.Reader) -> List<Text> {
  if reader.next() { copy reader.row } else { [] }
}
