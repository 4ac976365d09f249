// Rule 1 of NOTES.md, for the stamp that dates a message.
part of stamps

// The stamp that counts, if `above` is the one that was found above these fields.
spec fn stamp_after(above: Stamp, fields: [mime.Field], servers: [HostName]) -> Stamp {
  field = fields.first() else return above
  if not is_office_stamp(field, servers) {
    if above is not :missing and is_from_outside(field) { return above }
    return stamp_after(above, fields[1..], servers)
  }

  received = stamp_time(field.value, servers) else return :unreadable
  if not is_from_own_machine(field, servers) { return :at(received) }
  stamp_after(:at(received), fields[1..], servers)
}

// Reading a field builds lists, so the prover has to be told that it doesn't run out of memory.
spec fn reading_finishes(field: mime.Field, servers: [HostName]) -> Bool {
  is_office_stamp(field, servers) returns _
    and stamp_time(field.value, servers) returns _
    and is_from_own_machine(field, servers) returns _
    and is_from_outside(field) returns _
}

// Scans and deliveries add stamps of the office's that came from its own machine, and other fields
// that show no outside address.
spec fn is_from_scan_or_delivery(field: mime.Field, servers: [HostName]) -> Bool {
  if is_office_stamp(field, servers) {
    is_from_own_machine(field, servers)
  } else {
    not is_from_outside(field)
  }
}

spec fn is_unreadable(field: mime.Field, servers: [HostName]) -> Bool {
  is_office_stamp(field, servers) and stamp_time(field.value, servers) is none
}

// However many scans and deliveries are above one of the office's stamps, and whatever their times,
// the result is the same as with none. But if one of them can't be read, the message has no time.
pub proof fn scans_and_deliveries_are_ignored(fields: [mime.Field], at: Size, servers: [HostName]) {
  require at < fields.size, is_office_stamp(fields[at], servers)
  require every i in 0..at { is_from_scan_or_delivery(fields[i], servers) }
  require every field in fields { reading_finishes(field, servers) }

  claim if any i in 0..at { is_unreadable(fields[i], servers) } {
    find_stamp(fields, servers) is :unreadable
  } else {
    find_stamp(fields, servers) == find_stamp(fields[at..], servers)
  }

  scans_and_deliveries_are_passed(:missing, fields, at, servers)
}

proof fn scans_and_deliveries_are_passed(
  above: Stamp,
  fields: [mime.Field],
  at: Size,
  servers: [HostName],
) {
  require at < fields.size, is_office_stamp(fields[at], servers)
  require every i in 0..at { is_from_scan_or_delivery(fields[i], servers) }
  require every field in fields { reading_finishes(field, servers) }

  claim if any i in 0..at { is_unreadable(fields[i], servers) } {
    stamp_after(above, fields, servers) is :unreadable
  } else {
    stamp_after(above, fields, servers) == stamp_after(:missing, fields[at..], servers)
  }

  if at > 0 {
    scans_and_deliveries_are_passed(
      stamp_past(above, fields[0], servers),
      fields[1..],
      at - 1,
      servers,
    )
  }
}

spec fn stamp_past(above: Stamp, field: mime.Field, servers: [HostName]) -> Stamp {
  if is_office_stamp(field, servers) and stamp_time(field.value, servers) is some(received) {
    :at(received)
  } else {
    above
  }
}

// With no scans or deliveries, the time is the arrival's own. That's the office's only stamp, or
// else one that didn't come from its own machine.
pub proof fn arrival_gives_the_time(fields: [mime.Field], servers: [HostName]) {
  require fields.size > 0, is_office_stamp(fields[0], servers)
  require every field in fields { reading_finishes(field, servers) }
  require not is_from_own_machine(fields[0], servers)
    or every i in 1..fields.size { not is_office_stamp(fields[i], servers) }

  claim match stamp_time(fields[0].value, servers) {
    some(received) => find_stamp(fields, servers) == :at(received)
    none => find_stamp(fields, servers) is :unreadable
  }

  if is_from_own_machine(fields[0], servers) {
    others_change_nothing(stamp_past(:missing, fields[0], servers), fields[1..], servers)
  }
}

proof fn others_change_nothing(above: Stamp, fields: [mime.Field], servers: [HostName]) {
  require every field in fields { reading_finishes(field, servers) }
  require every field in fields { not is_office_stamp(field, servers) }

  claim stamp_after(above, fields, servers) == above

  if fields.size > 0 { others_change_nothing(above, fields[1..], servers) }
}

// Whatever is written below the stamp that took the message from outside, the result is the same.
pub proof fn lower_fields_are_ignored(
  a: [mime.Field],
  b: [mime.Field],
  at: Size,
  servers: [HostName],
) {
  require at < a.size,
    at < b.size,
    is_office_stamp(a[at], servers),
    not is_from_own_machine(a[at], servers)
  require every i in 0..=at { identical(a[i], b[i]) }

  claim find_stamp(a, servers) == find_stamp(b, servers)

  search_stops(:missing, a, b, at, servers)
}

proof fn search_stops(
  above: Stamp,
  a: [mime.Field],
  b: [mime.Field],
  at: Size,
  servers: [HostName],
) {
  require at < a.size,
    at < b.size,
    is_office_stamp(a[at], servers),
    not is_from_own_machine(a[at], servers)
  require every i in 0..=at { identical(a[i], b[i]) }

  claim stamp_after(above, a, servers) == stamp_after(above, b, servers)

  if at > 0 {
    search_stops(stamp_past(above, a[0], servers), a[1..], b[1..], at - 1, servers)
  }
}

// Adding, removing, moving or changing any number of Date fields doesn't change the result.
pub proof fn date_is_ignored(a: [mime.Field], b: [mime.Field], servers: [HostName]) {
  require identical(without_dates(a), without_dates(b))

  claim find_stamp(a, servers) == find_stamp(b, servers)

  dates_hide_no_stamp(:missing, a, servers)
  dates_hide_no_stamp(:missing, b, servers)
}

proof fn dates_hide_no_stamp(above: Stamp, fields: [mime.Field], servers: [HostName]) {
  claim stamp_after(above, without_dates(fields), servers) == stamp_after(above, fields, servers)

  if fields.size > 0 {
    dates_hide_no_stamp(stamp_past(above, fields[0], servers), fields[1..], servers)
  }
}

spec fn without_dates(fields: [mime.Field]) -> [mime.Field] {
  fields.filter(field => not is_date(field))
}

spec fn is_date(field: mime.Field) -> Bool { field.name.equals_no_case_ascii("Date") }
