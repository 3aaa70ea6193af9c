// The rows that the server saves. A form shows the message that follows each `where`.

pub type Name = Text
  where not it.is_blank() and it.char_count() <= 100, "Enter a name of up to 100 characters."

pub type Place = Text
  where not it.is_blank() and it.char_count() <= 100, "Say where it is, in up to 100 characters."

// What an auditor enters about a factory. Its contacts may see all of this.
pub data Details {
  name: Name,
  place: Place,
  time_zone: Text? = none,  // An IANA name. With none, the factory's days are UTC's.
}

pub data Factory { details: Details }
