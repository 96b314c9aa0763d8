// A program that uses the package. It flags the clashes in a small directory, and finds a code for
// a new channel.
import dcs { Code, CodeSet, Directory }

const channels: List<(Text, Text)> = [
  ("Ridge repeater", "023"),
  ("Harbor patrol", "114"),
  ("Quarry", "047"),
  ("School buses", "025"),
  ("Ski lift", "114"),
]

data NotAStandardCode { text: Text }

fn main() {
  var directory = Directory(), taken = CodeSet()
  for (_, text) in channels {
    code = Code.parse(text) else fail NotAStandardCode { text }
    directory.add(code)
    taken = taken.union(code.aliases())
  }

  for pair in directory.flagged_pairs() {
    (name, code) = channels[pair.first]
    (other_name, other_code) = channels[pair.second]
    Console.print("{name} ({code}) clashes with {other_name} ({other_code})")
  }

  Console.print("A new channel should avoid {taken}")
  if taken.complement().first() is some(code) { Console.print("The lowest free code is {code}") }
}
