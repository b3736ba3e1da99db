// What leaves a parcel's ownership unresolved, or its closing in doubt.
import time
import ./names { is_placeholder, reading_key }
import ./ownership { Ownership }
import ./parcel { Dispute }

pub type Defect =
  | not_found(owner: Text)
  | dead(owner: Text)
  | read_alike(spellings: List<Text>)
  | disputed(Dispute)
  | owners_changed(on: time.Date)
  | had_died(owner: Text, closed_on: time.Date)

// Every owner is a known, living person, no two read alike, and nobody disputes the title.
pub spec fn is_resolved(owners: Ownership, dead: Set<Text>, disputes: [Dispute]) -> Bool {
  disputes.size == 0
    and every owner, _ in owners.parts { not is_placeholder(owner) and not dead.has(owner) }
    and read_differently(owners.parts.keys())
}

pub spec fn read_differently(owners: [Text]) -> Bool {
  every one in owners {
    every other in owners { one == other or reading_key(one) != reading_key(other) }
  }
}

pub fn find(owners: Ownership, dead: Set<Text>, disputes: [Dispute]) -> List<Defect> {
  claim result.is_empty() == is_resolved(owners, dead, disputes)
  claim every owner, _ in owners.parts {
    (any defect in result { defect.owner() == owner }) == (is_placeholder(owner) or dead.has(owner))
  }

  names = owners.parts.keys().sorted()
  names.filter_map(owner => of_owner(owner, dead))
    + of_spellings(names)
    + disputes.map(dispute => Defect.disputed(dispute))
}

fn of_owner(owner: Str, dead: Set<Text>) -> Defect? {
  claim (result is none) == (not is_placeholder(owner) and not dead.has(owner))
  claim if result is some(defect) { defect.owner() == owner }

  if is_placeholder(owner) {
    :not_found(owner)
  } else if dead.has(owner) {
    :dead(owner)
  } else {
    none
  }
}

// An earlier build may have saved one person under several spellings.
fn of_spellings(owners: [Text]) -> List<Defect> {
  proved require owners.all_distinct(owner => owner)
  claim result.is_empty() == read_differently(owners)
  claim every defect in result { defect is :read_alike(_) }

  groups = owners.group_by(owner => reading_key(owner))
  prove every key, group in groups {
    group.all_distinct(owner => owner)
      and every owner in group { owners.has(owner) and reading_key(owner) == key }
  }

  repeated = groups.values().filter(group => group.size > 1)
  prove if repeated.first() is some(group) {
    group[0] != group[1]
      and owners.has(group[0])
      and owners.has(group[1])
      and reading_key(group[0]) == reading_key(group[1])
  }

  repeated.map(spellings => Defect.read_alike(spellings))
}

// The owner whom it keeps from answering.
pub fn Defect.owner(self) -> Text? {
  match self {
    :not_found(owner) | :dead(owner) | :had_died(owner, _) => owner
    :read_alike(_) | :disputed(_) | :owners_changed(_) => none
  }
}

pub Defect is Shown {
  fn text(self) -> Text {
    match self {
      :not_found(owner) => "find the owners behind {owner}"
      :dead(owner) => "convey the estate of {owner}"
      :read_alike(spellings) => "{spellings.join(" and ")} may be one person"
      :disputed(dispute) => "settle dispute {dispute.number} ({dispute.reason})"
      :owners_changed(date) => "the owners on {date} have changed"
      :had_died(owner, date) => "{owner} had died by {date}"
    }
  }
}
