// What's wrong with an input file, in words for the person who wrote it.

pub data BadInput { message: Text }

pub fn at_line(line: Int, message: Str) -> BadInput {
  BadInput { message: "line {line}: {message}" }
}
