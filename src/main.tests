// The command line, the exit codes and reading an export. Each other rule's tests are in the file
// that's named for its subject, and what they share is in helpers/.
import server/scenarios { run_command, start_command }
import ./helpers/command { flags_in, office_option, report_on, run_on, with_tool }
import ./helpers/exports { filing, mail, rival, separator_line }
import ./helpers/headers { stamp }

test "a sender's Content-Length can't swallow the next filing" with scenarios {
  body = "Parcel: 1\nGrantor: Ann Lee\n\n"
  rival = filing(stamp("09:00"), "1")
  greedy = filing(stamp("10:00") + "Content-Length: {body.size + rival.size - 1}\n", "1")
  with_tool(() => {
    expect report_on(greedy + rival).starts_with("RECORDING QUEUE: 2 filings\n")
  })
}

test "where the export writes Content-Length, a body can't pose as a message" with scenarios {
  body = "Parcel: 1\nGrantor: Ann Lee\n\n{filing(stamp("01:00"), "1")}"
  export =
    mail(stamp("10:00") + "Content-Length: {body.size + 1}\n", body) + filing(stamp("09:00"), "1")
  with_tool(() => {
    text = run_command("{office_option} --trust-content-length -", input: export).stdout
    expect text.starts_with("RECORDING QUEUE: 2 filings\n")
    expect text.contains("\n1  2027-01-04 14:00:00        2  1 ")
  })
}

test "a body that poses as a message stays part of its own filing, in its own place"
    with scenarios {
  body = "Parcel: 12-345\nGrantor: Ann Lee\n\n{filing(stamp("01:00"))}"
  export = mail(stamp("09:03") + "Content-Length: {body.size + 1}\n", body) + rival()
  with_tool(() => {
    expect run_command("{office_option} --trust-content-length -", input: export).stdout == """
      RECORDING QUEUE: 2 filings
      #  Received (UTC)       Message  Parcel  Review   From             Grantor
      1  2027-01-04 14:02:00        2  12-345  group 1  a@title.example  Ann Lee
      2  2027-01-04 14:03:00        1  12-345  group 1  a@title.example  Ann Lee

      COMPETING CLAIMS, FLAGGED FOR REVIEW: 1 group
      Group 1: parcel 12345
        #1  2027-01-04 14:02:00  12-345  Ann Lee
        #2  2027-01-04 14:03:00  12-345  Ann Lee

      HELD: 0 messages

      """
  })
}

test "a filing that the export cuts short is held" with scenarios {
  export = filing(stamp("09:00"), "12-345")
    + separator_line
    + stamp("10:00")
    + "\nGrantor: Bo Ek\nParcel: 12-34"
  with_tool(() => {
    text = report_on(export)
    expect text.starts_with("RECORDING QUEUE: 1 filing\n")
    expect text.contains("  the message is damaged: the export ends in the middle of a line\n")
  })
}

test "a filing that's cut short is listed with what's left of it" with scenarios {
  export = rival() + mail(stamp("09:03"), "Grantor: Ann Lee\nParcel: 12-34").trim_end()
  with_tool(() => {
    expect report_on(export) == """
      RECORDING QUEUE: 1 filing
      #  Received (UTC)       Message  Parcel  Review  From             Grantor
      1  2027-01-04 14:02:00        1  12-345          a@title.example  Ann Lee

      COMPETING CLAIMS, FLAGGED FOR REVIEW: 0 groups

      HELD: 1 message
      Message 2
        Reason:    the message is damaged: the export ends in the middle of a line
        Received:  2027-01-04 14:03:00 UTC
        From:      a@title.example
        Subject:   Deed
        Parcel:    12-34
        Grantor:   Ann Lee

      """
  })
}

test "wherever an export is cut, no filing is queued with part of a line" with scenarios {
  last = each("Grantor: Bo Ek\nParcel: 12-345\n", "Parcel: 12-345\r\nGrantor: Bo Ek\r\n")
  whole = "{separator_line}{stamp("10:00")}\n{last}"
  size = each(whole.size - last.size - 5..=whole.size)
  with_tool(() => {
    text = report_on(filing(stamp("09:00"), "12-345") + whole[..size])
    expect flags_in(text).size == if size == whole.size { 2 } else { 1 }
  })
}

test "an empty export has an empty queue" with scenarios {
  with_tool(() => {
    expect report_on("")
      == "RECORDING QUEUE: 0 filings\n\nCOMPETING CLAIMS, FLAGGED FOR REVIEW: 0 groups\n\nHELD: 0 messages\n"
  })
}

test "any of the named servers can date a filing" with scenarios {
  with_tool(() => {
    expect run_command("--server b.example in").stdout.contains("QUEUE: 0 filings\n")
    expect run_command("--server b.example {office_option} in").stdout.contains("QUEUE: 1 filing\n")
  })
}

test "a wrong command line or an unreadable export prints no queue" with scenarios {
  (arguments, complaint) = each(
    ("in", "--server"),
    ("--server 'a b' in", "must be a host name"),
    (office_option, "MAILBOX"),
    ("{office_option} absent", "no such file or folder"),
    ("{office_option} -", "mbox"),
  )
  with_tool(() => {
    outcome = run_command(arguments, input: "Subject: not a mailbox\n")
    expect outcome.exit_code == 2 and outcome.stdout == "" and outcome.stderr.contains(complaint)
  })
}

test "one message with no separator isn't an export" with scenarios {
  with_tool(() => {
    outcome = run_on("Subject: Deed\n\nParcel: 12-345\nGrantor: Ann Lee\n")
    expect outcome.exit_code == 2 and outcome.stdout == "" and outcome.stderr.contains("mbox")
  })
}

test "a reader that goes away ends the tool with 141" with scenarios {
  with_tool(() => {
    process = start_command("{office_option} in")
    process.close_output()
    expect process.wait_for_exit(1m) == 141
  })
}
