// Reads a puzzle from standard input, and prints what test/recount.stet makes of it.
import io
import /test/recount

fn main() {
  for line in recount.expected_gist(io.read_stdin().utf8_lossy()) { Console.print(line) }
}
