// Telling a visit from one that has taken its place. A withdrawn visit's number is used again, and
// the new visit may have the same day and findings too. So whatever can outlast a withdrawal, such
// as an open screen, a draft or a browser's copy of a photo, also goes by its visit's stamp.

// When the visit was first saved, which a correction doesn't change. It's none for an older row,
// but whatever replaces that one has a stamp, so the two still differ.
pub type VisitStamp = Moment?

// For a name or an address. A visit gives a higher number than the one that it has replaced,
// unless the clock was set back.
pub fn as_number(stamp: VisitStamp) -> Int { stamp?.ms() else 0 }
