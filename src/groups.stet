// Groups the queued filings that compete for one parcel.
import ./docket { Docket, Filing, Hold }
import ./messages { Message }
import ./number_search { Numbers }
import ./parcels

// `parcel` is the normalized number, and `places` are positions in the queue.
pub data Group { parcel: Text, places: List<Size> }

// What a queued filing is flagged with. `group` is a position in the list of groups.
pub data Flags { group: Size?, is_named_by_held: Bool }

// `flags` has an item for each place in the queue. `may_name` has one for each held message, with
// the queued numbers that are in its refused values.
pub data Review { groups: List<Group>, flags: List<Flags>, may_name: List<Set<Text>> }

pub fn review(export: [Message], arranged: Docket) -> Review {
  spec queue = arranged.queue
  claim result.groups == competing(queue) and result.flags.size == queue.size

  // A filing is flagged with a group just when that group lists it.
  claim every place, flags in result.flags {
    (every index, group in result.groups { (flags.group == index) == group.places.has(place) })
      and if flags.group is some(index) { index < result.groups.size }
  }

  // Rivals are always flagged, and with the same group. Filings for different parcels never are.
  claim every j in 0..queue.size {
    every i in 0..j {
      (result.flags[i].group is not none and result.flags[i].group == result.flags[j].group)
        == (queue[i].parcel.normalized == queue[j].parcel.normalized)
    }
  }

  // A filing is flagged for the held list just when a held message names its parcel, or has its
  // number in a refused value.
  claim every place, flags in result.flags {
    flags.is_named_by_held
      == (arranged.held.any(hold => names(export[hold.index], queue[place].parcel.normalized))
        or arranged.held.any(hold => mentions(export[hold.index], queue[place].parcel.normalized)))
  }

  // Each held message is given just the queued numbers that are in its own refused values.
  claim result.may_name.size == arranged.held.size
  claim every at, hold in arranged.held {
    every number: Text {
      result.may_name[at].has(number)
        == (queue.any(filing => filing.parcel.normalized == number)
          and mentions(export[hold.index], number))
    }
  }

  groups = competing(arranged.queue)
  named = held_parcels(export, arranged.held)
  queued = numbers_of(arranged.queue)
  may_name = arranged.held.map(hold => mentioned(export[hold.index], queued))
  in_refused = union_of(may_name)
  numbers = group_by_place(groups, arranged.queue.size)
  flags = List.filled_by(arranged.queue.size, place => Flags {
    group: numbers[place],
    is_named_by_held: named.has(arranged.queue[place].parcel.normalized)
      or in_refused.has(arranged.queue[place].parcel.normalized),
  })

  Review { groups, flags, may_name }
}

fn group_by_place(groups: [Group], queue_size: Size) -> List<Size?> {
  claim result.size == queue_size
  claim every place, found in result {
    if found is some(index) { index < groups.size and groups[index].places.has(place) }
  }

  claim every group in groups {
    every place in group.places { place < queue_size and result[place] is not none }
  }

  var found = List<Size?>.filled(queue_size, none)
  for index, group in groups {
    for place in group.places { found[place] = index }
  }

  found
}

fn competing(queue: [Filing]) -> List<Group> {
  // Any two filings for the same parcel are in one group.
  claim every j in 0..queue.size {
    every i in 0..j {
      if queue[i].parcel.normalized == queue[j].parcel.normalized {
        any group in result { group.places.has(i) and group.places.has(j) }
      }
    }
  }

  // Nobody is flagged without a rival: a group has several filings for its parcel, in queue order.
  claim every group in result {
    group.places.size >= 2 and is_for_one_parcel(group.places, group.parcel, queue)
  }

  // A parcel has one group at most, and that has every filing for it.
  claim every j in 0..result.size {
    every i in 0..j { result[i].parcel != result[j].parcel }
  }

  claim every group in result {
    every place, filing in queue {
      group.places.has(place) == (filing.parcel.normalized == group.parcel)
    }
  }

  // The groups are in the order of their earliest filings.
  claim every j in 0..result.size {
    every i in 0..j { result[i].places[0] < result[j].places[0] }
  }

  var by_parcel = Map<Text, List<Size>>()
  for place, filing in queue {
    invariant every parcel, places in by_parcel {
      is_for_one_parcel(places, parcel, queue[..place])
    }

    invariant every i in 0..place {
      by_parcel.get(queue[i].parcel.normalized) is some(places) and places.has(i)
    }

    invariant every _, places in by_parcel { places.size > 0 }
    invariant every j in 0..by_parcel.size {
      every i in 0..j {
        by_parcel.entry_list()[i].value[0] < by_parcel.entry_list()[j].value[0]
      }
    }

    by_parcel.get_or_insert(filing.parcel.normalized, []).push(place)
  }

  by_parcel.filter_map((parcel, places) => if places.size >= 2 {
    Group { parcel, places }
  } else {
    none
  })
}

// Returns the normalized parcel numbers that held messages name. One of those messages may turn out
// to have come first, so the clerk has to see it before recording another deed for its parcel.
fn held_parcels(export: [Message], held: [Hold]) -> Set<Text> {
  claim every parcel: Text {
    result.has(parcel) == held.any(hold => names(export[hold.index], parcel))
  }

  var named = Set<Text>()
  for hold in held {
    for parcel in export[hold.index].details.parcels { named.add(parcel.normalized) }
  }

  named
}

fn numbers_of(queue: [Filing]) -> Numbers {
  claim every number: Text {
    result.has(number) == queue.any(filing => filing.parcel.normalized == number)
  }

  var numbers = Numbers.new()
  for filing in queue { numbers.add(filing.parcel.normalized) }
  numbers
}

// Returns the queued numbers that are in any of the message's refused values.
fn mentioned(message: Message, queued: Numbers) -> Set<Text> {
  claim every number: Text {
    result.has(number) == (queued.has(number) and mentions(message, number))
  }

  var found = Set<Text>()
  for refusal in message.details.refused {
    found.add_all(queued.find_in(parcels.normalize(refusal.value)))
  }

  found
}

fn union_of(sets: [Set<Text>]) -> Set<Text> {
  claim every number: Text { result.has(number) == sets.any(set => set.has(number)) }

  var all = Set<Text>()
  for set in sets { all.add_all(set) }
  all
}

spec fn is_for_one_parcel(places: [Size], parcel: Str, queue: [Filing]) -> Bool {
  (every place in places {
    place < queue.size and queue[place].parcel.normalized == parcel
  }) and every i in 1..places.size { places[i - 1] < places[i] }
}

spec fn names(message: Message, parcel: Str) -> Bool {
  message.details.parcels.any(each => each.normalized == parcel)
}

spec fn mentions(message: Message, number: Str) -> Bool {
  message.details.refused.any(refusal => parcels.normalize(refusal.value).contains(number))
}
