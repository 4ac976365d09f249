// Builds the Received stamps that tests put in a header. Each time is on 4 January 2027, at -0500.

// The shortest stamp of the office's, which shows no address.
pub fn stamp(time: Str) -> Text {
  "Received: by mail.county.example; 4 Jan 2027 {time} -0500\n"
}

pub fn hop(from: Str, server: Str, time: Str) -> Text {
  "Received: from {from}\n\tby {server} with ESMTP id 4Xk9;\n\tMon, 4 Jan 2027 {time} -0500\n"
}

// The office's server takes a message from outside. The sender chooses its `name`.
pub fn arrival(time: Str, name: Str = "out.example") -> Text {
  hop("{name} ({name} [192.0.2.10])", "mail.county.example (Postfix)", time)
}

// The office's server takes a message from its own machine, as it does after a scan.
pub fn local_stamp(time: Str, address: Str = "127.0.0.1") -> Text {
  hop("localhost (localhost [{address}])", "mail.county.example (Postfix)", time)
}

pub fn scanner_stamp(time: Str, name: Str = "localhost", address: Str = "127.0.0.1") -> Text {
  hop("mail.county.example ([{address}])", "{name} (amavisd-new, port 10024)", time)
}

pub fn scanned(arrived: Str, taken: Str, returned: Str) -> Text {
  local_stamp(returned) + scanner_stamp(taken) + arrival(arrived)
}

pub fn delivery(time: Str) -> Text {
  "Received: from mail.county.example by mail.county.example with LMTP id aB1;"
    + " 4 Jan 2027 {time} -0500\n"
}

pub const forged_stamp =
  "Received: from desk (desk [198.51.100.7]) by mail.county.example; 4 Jan 2027 08:00:00 -0500\n"
