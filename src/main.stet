// spf-budget DOMAIN FILE [--full] [--ip ADDRESS]
// spf-budget DOMAIN FILE --flatten [--keep TERM]... [--networks-first]
//
// Reads the saved DNS records, and prints the report on the domain's SPF policy, or new records.
import addr
import cli
import io
import printf
import system
import ./dns
import ./flatten
import ./ordering
import ./policies
import ./report
import ./spf

// Traces a domain's SPF policy through saved DNS records, and reports broken includes, loops and
// the sending addresses that run out of lookups.
data Options {
  domain: Domain,
  file: cli.FileOrDash,  // DNS records, as in a zone file or dig's output, or - for standard input
  full: Bool,  // list every range and every loop, however many there are
  ip: addr.Addr?,  // report on this sending address alone
  flatten: Bool,  // print records that fit the budget, to publish in place of the domain's
  keep: List<cli.AnyText>,  // with --flatten, don't replace this term
  networks_first: Bool,  // with --flatten, put ip4 and ip6 ahead of the terms that cost a lookup
}
  where not flatten or (ip is none and not full), "--flatten can't be used with --ip or --full",
    flatten or keep.is_empty(), "--keep needs --flatten",
    flatten or not networks_first, "--networks-first needs --flatten"

Options is cli.Cli {
  domain as "DOMAIN", file as "FILE", ip as "--ip ADDRESS", keep as "--keep TERM"
}

type Domain = Text where spf.is_domain(it), "must be a domain name, such as example.com"

fn report_error(message: Str) -> u8 { io.report(2, "spf-budget: {system.unquoted_line(message)}") }

fn print(lines: [Text], exit_code: u8) -> u8 {
  io.with_stdout(add => {
    for line in lines { add("{printf.replace_control_chars(line)}\n") }
  }) catch e {
    return report_error("the report is incomplete: {e.text()}")
  }

  exit_code
}

fn main() -> u8 {
  options = cli.read<Options>("spf-budget") catch e { return cli.report(e) }
  bytes = io.reader_or_stdin(options.file.path()).read_all() catch e { return report_error("{e}") }
  zone = dns.parse(bytes.utf8_lossy()) catch e {
    return report_error("{options.file.text()}, line {e.line}: {e.message}")
  }

  gathered = policies.gather(zone, options.domain) catch e {
    return print(["No SPF policy for {options.domain}: {e.reason}."], 1)
  }

  made = match options.ip {
    some(sender) => report.on_address(gathered, sender)
    none if options.flatten => {
      order: ordering.Order = if options.networks_first { :networks_first } else { :as_read }
      keep = options.keep.map(term => term.text())
      flattened = flatten.flatten(zone, gathered, keep, order) catch unknown {
        return report_error("--keep {unknown.wanted} names none of the policy's terms")
      }

      flattened.report(gathered[0].domain)
    }
    none => report.on_policy(gathered, options.full)
  }

  print(made.lines, made.status.exit_code)
}
