// Groups the queued filings that compete for one parcel.
import ./docket { Docket, Filing, Hold }
import ./messages { Message }
import ./number_search { Numbers }
import ./parcels

// `parcel` is the normalized number.
pub data Group { parcel: Text, members: List<Member> }

// `place` is a filing's position in the queue, and `written` is how it spells the group's parcel.
pub data Member { place: Size, written: Text }

// What a queued filing is flagged with. `groups` are positions in the list of groups.
pub data Flags { groups: List<Size>, is_named_by_held: Bool, is_corrected: Bool }

// `flags` has an item for each place in the queue. `may_name` has one for each held message, with
// the queued numbers that are in its refused values.
pub data Review { groups: List<Group>, flags: List<Flags>, may_name: List<Set<Text>> }

pub fn review(export: [Message], arranged: Docket) -> Review {
  spec queue = arranged.queue
  claim result.groups == competing(queue) and result.flags.size == queue.size

  // A filing is flagged with a group just when that group lists it, and in rising order.
  claim every place, flags in result.flags {
    (every index, group in result.groups { flags.groups.has(index) == lists(group.members, place) })
      and (every index in flags.groups { index < result.groups.size })
      and is_rising(flags.groups)
  }

  // Rivals are always flagged, and with the same group. Filings that share no parcel never are.
  claim every j in 0..queue.size {
    every i in 0..j {
      result.flags[i].groups.any(index => result.flags[j].groups.has(index))
        == queue[i].parcels.any(parcel => queue[j].is_for(parcel.normalized))
    }
  }

  // A filing is flagged for the held list just when a held message names one of its parcels, or has
  // such a number in a refused value.
  claim every place, flags in result.flags {
    flags.is_named_by_held == queue[place].parcels.any(parcel => {
      arranged.held.any(hold => names(export[hold.index], parcel.normalized))
        or arranged.held.any(hold => mentions(export[hold.index], parcel.normalized))
    })
  }

  claim every place, flags in result.flags {
    flags.is_corrected == (export[queue[place].index].clerk_action is :corrected)
  }

  // Each held message is given just the queued numbers that are in its own refused values.
  claim result.may_name.size == arranged.held.size
  claim every at, hold in arranged.held {
    every number: Text {
      result.may_name[at].has(number)
        == (queue.any(filing => filing.is_for(number)) and mentions(export[hold.index], number))
    }
  }

  groups = competing(arranged.queue)
  named = held_parcels(export, arranged.held)
  queued = numbers_of(arranged.queue)
  may_name = arranged.held.map(hold => mentioned(export[hold.index], queued))
  in_refused = union_of(may_name)
  numbers = groups_by_place(groups, arranged.queue.size)
  flags = List.filled_by(arranged.queue.size, place => Flags {
    groups: numbers[place],
    is_named_by_held: arranged.queue[place].parcels.any(parcel => {
      named.has(parcel.normalized) or in_refused.has(parcel.normalized)
    }),
    is_corrected: export[arranged.queue[place].index].clerk_action is :corrected,
  })

  Review { groups, flags, may_name }
}

fn groups_by_place(groups: [Group], queue_size: Size) -> List<List<Size>> {
  proved require every group in groups { is_in_queue_order(group.members) }

  claim result.size == queue_size
  claim every place, found in result {
    (every index, group in groups { found.has(index) == lists(group.members, place) })
      and (every index in found { index < groups.size })
      and is_rising(found)
  }

  var found = List<List<Size>>.filled(queue_size, [])
  for index, group in groups {
    for at, member in group.members {
      invariant every place, indexes in found {
        every i in 0..index { indexes.has(i) == lists(groups[i].members, place) }
      }

      invariant every place, indexes in found {
        indexes.has(index) == lists(group.members[..at], place)
      }

      invariant every indexes in found {
        (every i in indexes { i <= index }) and is_rising(indexes)
      }

      found[member.place].push(index)
    }
  }

  found
}

fn competing(queue: [Filing]) -> List<Group> {
  // Any two filings that share a parcel are both in that parcel's group.
  claim every j in 0..queue.size {
    every i in 0..j {
      every parcel in queue[i].parcels {
        if queue[j].is_for(parcel.normalized) {
          any group in result {
            group.parcel == parcel.normalized
              and lists(group.members, i)
              and lists(group.members, j)
          }
        }
      }
    }
  }

  // Nobody is flagged without a rival: a group has several filings for its parcel, in queue order.
  claim every group in result {
    group.members.size >= 2 and is_for_one_parcel(group.members, group.parcel, queue)
  }

  // A parcel has one group at most, and that has every filing for it.
  claim every j in 0..result.size {
    every i in 0..j { result[i].parcel != result[j].parcel }
  }

  claim every group in result {
    every place, filing in queue { lists(group.members, place) == filing.is_for(group.parcel) }
  }

  // The groups are in the order of their earliest filings, and then of that filing's parcels.
  claim every j in 0..result.size {
    every i in 0..j {
      comes_up_before(
        result[i].members,
        result[i].parcel,
        result[j].members,
        result[j].parcel,
        queue,
      )
    }
  }

  var by_parcel = Map<Text, List<Member>>()
  for place, filing in queue {
    invariant every number, members in by_parcel {
      members.size > 0 and is_for_one_parcel(members, number, queue)
    }

    invariant every _, members in by_parcel {
      every member in members { member.place < place }
    }

    invariant every i in 0..place { is_entered(queue[i].parcels, i, by_parcel) }
    invariant is_in_order(by_parcel, queue)

    for at, parcel in filing.parcels {
      invariant every number, members in by_parcel {
        members.size > 0 and is_for_one_parcel(members, number, queue)
      }

      invariant every _, members in by_parcel {
        every member in members { member.place <= place }
      }

      invariant every number, members in by_parcel {
        members[0].place < place or position(filing, number) < at
      }

      invariant every i in 0..place { is_entered(queue[i].parcels, i, by_parcel) }
      invariant is_entered(filing.parcels[..at], place, by_parcel)
      invariant is_in_order(by_parcel, queue)

      prove position(filing, parcel.normalized) <= at
      prove by_parcel.has(parcel.normalized) or position(filing, parcel.normalized) == at
      edit members = by_parcel.get_or_insert(parcel.normalized, [])

      // A filing is never its own rival.
      if members.last()?.place != place { members.push(Member { place, written: parcel.written }) }
    }
  }

  by_parcel.filter_map((parcel, members) => if members.size >= 2 {
    Group { parcel, members }
  } else {
    none
  })
}

// Returns the normalized parcel numbers that held messages name. One of those messages may turn out
// to have come first, so the clerk has to see it before recording another deed for its parcel.
fn held_parcels(export: [Message], held: [Hold]) -> Set<Text> {
  claim every parcel: Text {
    result.has(parcel) == held.any(hold => names(export[hold.index], parcel))
  }

  var named = Set<Text>()
  for hold in held {
    for parcel in export[hold.index].details.parcels { named.add(parcel.normalized) }
  }

  named
}

fn numbers_of(queue: [Filing]) -> Numbers {
  claim every number: Text {
    result.has(number) == queue.any(filing => filing.is_for(number))
  }

  var numbers = Numbers.new()
  for filing in queue {
    for parcel in filing.parcels { numbers.add(parcel.normalized) }
  }

  numbers
}

// Returns the queued numbers that are in any of the message's refused values.
fn mentioned(message: Message, queued: Numbers) -> Set<Text> {
  claim every number: Text {
    result.has(number) == (queued.has(number) and mentions(message, number))
  }

  var found = Set<Text>()
  for refusal in message.details.refused {
    found.add_all(queued.find_in(parcels.normalize(refusal.value)))
  }

  found
}

fn union_of(sets: [Set<Text>]) -> Set<Text> {
  claim every number: Text { result.has(number) == sets.any(set => set.has(number)) }

  var all = Set<Text>()
  for set in sets { all.add_all(set) }
  all
}

spec fn lists(members: [Member], place: Int) -> Bool {
  members.any(member => member.place == place)
}

spec fn is_for_one_parcel(members: [Member], number: Str, queue: [Filing]) -> Bool {
  is_in_queue_order(members) and every member in members {
    member.place < queue.size and any parcel in queue[member.place].parcels {
      parcel.normalized == number and parcel.written == member.written
    }
  }
}

spec fn is_in_queue_order(members: [Member]) -> Bool {
  every j in 0..members.size {
    every i in 0..j { members[i].place < members[j].place }
  }
}

spec fn is_rising(indexes: [Size]) -> Bool {
  every i in 1..indexes.size { indexes[i - 1] < indexes[i] }
}

spec fn is_entered(
  numbers: [parcels.Parcel],
  place: Int,
  by_parcel: Map<Text, List<Member>>,
) -> Bool {
  every parcel in numbers {
    by_parcel.get(parcel.normalized) is some(members) and lists(members, place)
  }
}

spec fn is_in_order(by_parcel: Map<Text, List<Member>>, queue: [Filing]) -> Bool {
  entries = by_parcel.entry_list()
  every j in 0..entries.size {
    every i in 0..j {
      comes_up_before(entries[i].value, entries[i].key, entries[j].value, entries[j].key, queue)
    }
  }
}

spec fn comes_up_before(
  a: [Member],
  number_a: Str,
  b: [Member],
  number_b: Str,
  queue: [Filing],
) -> Bool {
  a[0].place < b[0].place
    or (a[0].place == b[0].place
      and position(queue[a[0].place], number_a) < position(queue[a[0].place], number_b))
}

spec fn position(filing: Filing, number: Str) -> Int {
  filing.parcels.find_where(parcel => parcel.normalized == number) else filing.parcels.size
}

spec fn names(message: Message, parcel: Str) -> Bool {
  message.details.parcels.any(each => each.normalized == parcel)
}

spec fn mentions(message: Message, number: Str) -> Bool {
  message.details.refused.any(refusal => parcels.normalize(refusal.value).contains(number))
}
