// What leaves a parcel's ownership unresolved.
import unicode
import ./ownership { Ownership }
import ./parcel { Dispute }

pub type Defect = not_found(owner: Text) | dead(owner: Text) | disputed(Dispute)

// Every owner is a known, living person, and nobody disputes the title.
pub spec fn is_resolved(owners: Ownership, dead: Set<Text>, disputes: [Dispute]) -> Bool {
  disputes.size == 0
    and every owner, _ in owners.parts { not owner.starts_with("?") and not dead.has(owner) }
}

pub fn find(owners: Ownership, dead: Set<Text>, disputes: [Dispute]) -> List<Defect> {
  claim result.is_empty() == is_resolved(owners, dead, disputes)

  owners.parts.keys().sorted().filter_map(owner => of_owner(owner, dead))
    + disputes.map(dispute => Defect.disputed(dispute))
}

pub fn of_owner(owner: Str, dead: Set<Text>) -> Defect? {
  if is_placeholder(owner) {
    :not_found(owner)
  } else if dead.has(owner) {
    :dead(owner)
  } else {
    none
  }
}

pub fn is_placeholder(name: Str) -> Bool { name.starts_with("?") }

// Whether an agent would read this name as a placeholder, though it isn't one.
pub fn mimics_placeholder(name: Str) -> Bool {
  if is_placeholder(name) { return false }
  for char in name.chars {
    if char is '?' | '\u{ff1f}' { return true }  // The second is the full-width question mark.
    if unicode.is_default_ignorable(char) { continue }
    if unicode.is_letter(char) or unicode.is_digit(char) { return false }
  }

  false
}

pub Defect is Shown {
  fn text(self) -> Text {
    match self {
      :not_found(owner) => "find the owners behind {owner}"
      :dead(owner) => "convey the estate of {owner}"
      :disputed(dispute) => "settle dispute {dispute.number} ({dispute.reason})"
    }
  }
}
