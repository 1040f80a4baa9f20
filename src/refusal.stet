// Why a request was refused. A refused request changes nothing.
import ./names { Name }

pub type Refusal =
  | not_joined
  | not_text
  | unknown_command
  | usage(Text)
  | bad_name
  | no_such_service(Name)
  | service_exists(Name)
  | too_many(limit: Int, things: Text)

// The client gets "error" and then this. Its first word is a code for programs to match.
pub fn Refusal.message(self) -> Text {
  match self {
    :not_joined => "join begin with: join NAME"
    :not_text => "syntax a line has to be UTF-8, with no control characters"
    :unknown_command => "syntax there's no such command, so try: help"
    :usage(usage) => "syntax write: {usage}"
    :bad_name => "syntax a name is 1 to {names.max_name_size} of a-z 0-9 - _ ."
    :no_such_service(name) => "missing there's no service {name}"
    :service_exists(name) => "exists there's already a service {name}"
    :too_many(limit, things) => "quota a diagram has at most {limit} {things}"
  }
}
