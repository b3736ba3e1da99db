// What leaves a parcel's ownership unresolved, or its closing in doubt.
import time
import ./names { is_placeholder }
import ./ownership { Ownership }
import ./parcel { Dispute }

pub type Defect =
  | not_found(owner: Text)
  | dead(owner: Text)
  | disputed(Dispute)
  | owners_changed(on: time.Date)
  | had_died(owner: Text, closed_on: time.Date)

// Every owner is a known, living person, and nobody disputes the title.
pub spec fn is_resolved(owners: Ownership, dead: Set<Text>, disputes: [Dispute]) -> Bool {
  disputes.size == 0
    and every owner, _ in owners.parts { not is_placeholder(owner) and not dead.has(owner) }
}

pub fn find(owners: Ownership, dead: Set<Text>, disputes: [Dispute]) -> List<Defect> {
  claim result.is_empty() == is_resolved(owners, dead, disputes)
  claim every owner, _ in owners.parts {
    (any defect in result { defect.owner() == owner }) == (is_placeholder(owner) or dead.has(owner))
  }

  owners.parts.keys().sorted().filter_map(owner => of_owner(owner, dead))
    + disputes.map(dispute => Defect.disputed(dispute))
}

fn of_owner(owner: Str, dead: Set<Text>) -> Defect? {
  claim (result is none) == (not is_placeholder(owner) and not dead.has(owner))
  claim if result is some(defect) { defect.owner() == owner }

  if is_placeholder(owner) {
    :not_found(owner)
  } else if dead.has(owner) {
    :dead(owner)
  } else {
    none
  }
}

pub fn Defect.owner(self) -> Text? {
  match self {
    :not_found(owner) | :dead(owner) | :had_died(owner, _) => owner
    :disputed(_) | :owners_changed(_) => none
  }
}

pub Defect is Shown {
  fn text(self) -> Text {
    match self {
      :not_found(owner) => "find the owners behind {owner}"
      :dead(owner) => "convey the estate of {owner}"
      :disputed(dispute) => "settle dispute {dispute.number} ({dispute.reason})"
      :owners_changed(date) => "the owners on {date} have changed"
      :had_died(owner, date) => "{owner} had died by {date}"
    }
  }
}
