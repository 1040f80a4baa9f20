// Why a request was refused. A refused request changes nothing.
import ./channels { Channel }
import ./event { EventId }
import ./names { Name }

pub type Refusal =
  | not_joined
  | not_text
  | unknown_command
  | usage(Text)
  | bad_name
  | bad_label
  | bad_id
  | bad_place
  | bad_view
  | no_such_service(Name)
  | no_such_event(EventId)
  | not_touched(id: EventId, name: Name)
  | service_exists(Name)
  | service_busy(Name)
  | same_service
  | same_event
  | not_a_receive(EventId)
  | cycle(chain: List<Text>)
  | overtake(fast: Text, slow: Text, channel: Channel)
  | too_many(limit: Int, things: Text)

// The client gets "error" and then this. Its first word is a code for programs to match.
pub fn Refusal.message(self) -> Text {
  match self {
    :not_joined => "join begin with: join NAME"
    :not_text => "syntax a line has to be UTF-8, with no control characters"
    :unknown_command => "syntax there's no such command, so try: help"
    :usage(usage) => "syntax write: {usage}"
    :bad_name => "syntax a name is 1 to {names.max_name_size} of a-z 0-9 - _ ."
    :bad_label => "syntax a label is at most {names.max_label_size} bytes"
    :bad_id => "syntax an event's ID is a number"
    :bad_place => "syntax a place is SERVICE, before:ID or after:ID"
    :bad_view => "syntax you can watch picture, layout, races or off"
    :no_such_service(name) => "missing there's no service {name}"
    :no_such_event(id) => "missing there's no event {id}"
    :not_touched(id, name) => "missing event {id} doesn't touch {name}"
    :service_exists(name) => "exists there's already a service {name}"
    :service_busy(name) => "busy {name} still has events"
    :same_service => "itself name two different services"
    :same_event => "itself name two different events"
    :not_a_receive(id) => "kind event {id} isn't a receive"
    :cycle(chain) => "cycle an event would come before itself: {chain.join(" -> ")}"
    :overtake(fast, slow, channel) =>
      "overtake {fast} would overtake {slow} on {channel.from} -> {channel.to}"
    :too_many(limit, things) => "quota a diagram has at most {limit} {things}"
  }
}
