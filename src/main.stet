// deed-queue --server HOST [--parcel-format FORMAT] [--corrections FILE] MAILBOX
//
// Reads an exported mailbox one message at a time, and prints the recording queue.
import cli
import io
import system
import extra/mbox
import ./corrections
import ./docket
import ./messages { Message }
import ./parcels
import ./received_field { HostName }
import ./report

type Servers = List<HostName> where it.size > 0, "name the office's mail server"

// Prints the recording queue for a mailbox of deed filings.
data Options {
  mailbox: cli.FileOrDash,  // the exported mbox file, or - for standard input
  servers: Servers,  // the name after "by" in the office's Received stamps
  parcel_formats: List<parcels.Format>,  // the county's, such as 99-999 or A-99-99
  corrections_file: cli.File?,  // the clerk's entries for messages that were held or misread
  trust_content_length: Bool,  // for an export from Mutt or Dovecot, which write that field
}

Options is cli.Cli {
  mailbox as "MAILBOX",
  servers as "--server HOST",
  parcel_formats as "--parcel-format FORMAT",
  corrections_file as "--corrections FILE"
}

type WrongCorrection { file: Text, mistake: corrections.Mistake }

WrongCorrection is Shown {
  fn text(self) -> LogLine {
    "{@file}: line {@mistake.line_number}: {@mistake.fault.message}"
  }
}

fn read_export(options: Options) -> List<Message> {
  claim if succeeds {
    every message in result { message.details.all_fit(options.parcel_formats) }
  }

  var input = io.reader_or_stdin(options.mailbox.path()), reader = mbox.Reader.new()
  reader.max_message_bytes = system.no_limit

  // Most exports keep a sender's own Content-Length, which could swallow the rival filing that
  // comes next. Others write it themselves in place of quoting From lines, and ignoring it there
  // would let a body pose as another message, with a forged stamp. The file doesn't say which kind
  // it is.
  reader.trusts_content_length = options.trust_content_length

  var export = List<Message>(), is_mid_line = false
  while reader.next(() => input.next()) is some(message) {
    export.push(messages.parse(message.bytes, options.servers, options.parcel_formats))
    is_mid_line = not message.bytes.ends_with("\n")
  }

  // What's left of that line could pass for another parcel's number. A join keeps its reason, which
  // is all that tells the clerk of a lost message.
  if is_mid_line and edit export.last() is some(last) and last.damage != :joined {
    last.damage = :cut_mid_line
  }

  export
}

fn read_corrected_export(options: Options) -> List<Message> {
  claim if succeeds {
    every message in result { message.details.all_fit(options.parcel_formats) }
  }

  file = options.corrections_file else return read_export(options)
  {
    entries = corrections.parse(io.read_text(file.path()), options.parcel_formats)
    corrections.apply(read_export(options), entries)
  } catch corrections.Mistake(mistake) {
    fail WrongCorrection { file: file.text(), mistake }
  }
}

fn main() -> u8 {
  // Every filing in the report's queue fits the formats that the clerk gave.
  claim before report.render(_, arranged) {
    any cli.read<Options>(_, _, _, _, _) returned given {
      every filing in arranged.queue {
        every parcel in filing.parcels {
          parcels.fits_formats(parcel.written, given.parcel_formats)
        }
      }
    }
  }

  // The report is arranged from every message that was read, each with the stamp that it came with.
  claim before report.render(shown, arranged) {
    arranged == docket.arrange(shown) and any read_export(_) returned as_sent {
      shown.size == as_sent.size
        and every index, message in shown { message.stamp == as_sent[index].stamp }
    }
  }

  options = cli.read<Options>("deed-queue") catch e { return cli.report(e) }

  // Nothing is printed until all is read, since the last message could be first in the queue.
  export = read_corrected_export(options) catch e {
    return io.report(2, "deed-queue: {system.unquoted_line("{e}")}")
  }

  text = report.render(export, docket.arrange(export))
  io.with_stdout(add => add(text)) catch e {
    return io.report(3, "deed-queue: the output is incomplete: {e}")
  }

  0
}
