// One point on a service's line.
import ./names { Label, Name }

// IDs count from 1 and are never used again, so an edit can't land on another event than the one
// that its author was looking at.
pub type EventId = distinct Int

pub data Event { id: EventId, service: Name, label: Label = "" }
