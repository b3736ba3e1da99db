// The console's commands, and how a line is read as one.
import ./fields { Code, read_code }
import ./refusal { refusal }

pub table Verb | arguments: Str         | summary: Str {
  help         | ""                     | "list the commands"
  quit         | ""                     | "end the session"
  new          | "PARCEL [DESCRIPTION]" | "add a parcel, and open it"
  open         | "PARCEL"               | "open a parcel"
  parcels      | "[AFTER]"              | "list the parcels"
}

pub type Command =
  | help
  | quit
  | new(parcel: Code, description: Text)
  | open(parcel: Code)
  | parcels(after: Code?)

pub fn Verb.usage(self) -> Text { "{@name} {@arguments}".trim_end() }

// Control characters are refused, since what one agent types is printed on another's terminal.
pub fn split_words(line: [u8]) -> List<Text> {
  text = line.utf8() else fail refusal("that line isn't UTF-8")
  var words = List<Text>()
  for word in text.words() {
    if word.char_list().any(char => char.is_unsafe_to_print()) {
      fail refusal("that line has a control character")
    }

    words.push(word)
  }

  words
}

pub fn read_verb(word: Str) -> Verb {
  Verb.from_name(word.lower_ascii()) else fail refusal("there is no such command (try help)")
}

pub fn read_command(verb: Verb, words: [Text]) -> Command {
  match (verb, words) {
    (:help, []) => :help
    (:quit, []) => :quit
    (:new, [parcel, ..]) => :new(read_code(parcel), words[1..].join(" "))
    (:open, [parcel]) => :open(read_code(parcel))
    (:parcels, []) => :parcels(none)
    (:parcels, [after]) => :parcels(read_code(after))
    else => fail refusal("usage: {verb.usage()}")
  }
}
