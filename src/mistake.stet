// Something wrong in a file that the administrator wrote. The message doesn't name the file.
pub data Mistake { message: Text }

pub fn Mistake.on_line(self, line: Int) -> Mistake {
  Mistake { message: "{@message}, on line {line}" }
}
