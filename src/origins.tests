fn origin_of(clause: Str, recipient: Str = "deeds") -> Origin {
  by_address(
    "{clause}\r\n\tby mail.county.example (Postfix) for <{recipient}@county.example>;\r\n"
      + "\tMon, 4 Jan 2027 09:07:00 -0500"
  )
}

test "knows the server's own machine, as common servers write it" {
  clause = each(
    "from localhost (localhost [127.0.0.1])",
    "from mail.county.example ([127.0.0.1])",
    "FROM localhost\r\n\t(localhost [IPv6:::1])",
    "from [192.0.2.10] (unknown [127.0.0.1])",
    "from localhost (localhost [127.0.0.1]) (using TLSv1.3 with cipher A (256/256 bits))",
    "from localhost (scan@localhost [127.0.0.1] (may be forged))",
    "from localhost ([::1]:40312 helo=scanner)",
    "from [127.0.0.1] (helo=localhost)",
    "from localhost (127.0.0.1)",
    "from 127.0.0.1 (EHLO localhost)",
    "from unknown (HELO {each("localhost", "127.0.0.1")}) (127.0.0.1)",
  )
  expect origin_of(clause) == :own_machine
}

test "any address but the server's own is outside, whatever its name" {
  address = each(
    "192.0.2.10",
    "127.0.0.10",
    "27.0.0.1",
    "10.0.0.1",
    "IPv6:2001:db8::1",
    "IPv6:::1:1",
    "IPv6:fe80::1%eth0",
  )
  name = each("", "localhost", "mail.county.example", "127.0.0.1", "127.0.0.1.a.example")
  expect origin_of("from localhost ({name} [{address}])") == :outside
}

test "a stamp that records no address has no known origin" {
  clause = each("", "from localhost", "from [127.0.0.1]", "from localhost (localhost)")
  expect origin_of(clause, recipient: each("deeds", `"([127.0.0.1]) by "`)) == :unknown
}

test "a greeting isn't an address that the server recorded" {
  clause = "from out.example ({each("HELO ", "ehlo ", "helo=")}{each("127.0.0.1", "[IPv6:::1]")})"
  expect origin_of(clause) == :unknown
}

test "the server's own address, after its name, isn't the origin" {
  ending = "by mail.county.example (mail.county.example [127.0.0.1]); 4 Jan 2027 09:07 GMT"
  expect by_address("from a.example {ending}") == :unknown
  expect by_address("from a.example ([192.0.2.10]) {ending}") == :outside
  expect by_address("from a ([127.0.0.1]) by mail.county.example (10.0.0.1); 4 Jan") == :own_machine
}

test "a stamp with no \"by\" can show an address, but its time of day isn't one" {
  date = "; 4 Jan 2027 09:07:00 -0500"
  expect by_address("from [192.0.2.10] with HTTP{date}") == :outside
  expect by_address("(qmail 12 invoked from network){date}") == :unknown
  expect by_address("from a ([127.0.0.1]) by b{date} (scanned by c; clean)") == :own_machine
}

// Pieces of the text that a sender can get into a stamp.
table Piece | text: Str {
  name      | "localhost"
  space     | " "
  address   | "[127.0.0.1]"
  record    | " (localhost [127.0.0.1])"
  exim      | "[127.0.0.1] (helo=a)"
  clause    | " by mail.county.example"
  date      | "; 1 Jan 2020 00:00 GMT"
  open      | "("
  close     | ")"
  quote     | `"`
  fed       | "\u{c}192.0.2.99"
}

// Wherever a server records an outsider's address, it's found, whatever the outsider wrote.
fn expect_no_disguise(greeting: Str, recipient: Str) {
  for address in ["192.0.2.10", "IPv6:2001:db8::1"] {
    for clause in [
      "from {greeting} (localhost [{address}])",
      "from {greeting} ([{address}]) (Client CN \"{recipient}\")",
      "from {greeting} ({address})",
      "from [{address}] (helo={greeting})",
      "from localhost ([{address}]:40312 helo={greeting})",
      "from unknown (HELO {greeting}) (a@{address})",
      "from [{address}] (HELO {greeting})",
      "from {address} (EHLO {greeting})",
      "from [{address}]:40312 (lhlo {greeting})",
      "from [{address}] (account jo HELO {greeting})",
      "from [{address}] (port=40312 helo={greeting})",
      "from {address} (proxying for {greeting})",
      "from {greeting} [{address}]",
      "from [{address}] (out.example)",
      "from [{address}]",
    ] {
      expect origin_of(clause, recipient) == :outside
    }
  }
}

test "no short greeting makes an outsider pass for the server's own machine" {
  greeting = "{each(Piece.all).text}{each(Piece.all).text}{each(Piece.all).text}"
  expect_no_disguise(greeting, recipient: greeting)
}

test "no long greeting makes an outsider pass for the server's own machine" (
  greeting: List<Piece>,
  recipient: List<Piece>,
) {
  expect_no_disguise(
    greeting.map(piece => piece.text).join(""),
    recipient.map(piece => piece.text).join(""),
  )
}
