// Compares the whole way from a zone file to the groups of senders with a plain receiver. That is
// written from RFC 7208, checks one address at a time, and shares no code with the program.
import ./fixtures { policies_of }
import ./senders

// A small world, so that terms often meet: four domains, and the addresses 0.0.0.0 to 0.0.0.8.
type Domain = Int where 0 <= it < 4
type Host = Int where 0 <= it < 8
type HostBits = Int where 0 <= it <= 2
type Repeats = Int where 1 <= it <= 6

table Sign | text: Str | result: Str {
  plain    | ""        | "pass"
  plus     | "+"       | "pass"
  minus    | "-"       | "fail"
  tilde    | "~"       | "softfail"
  question | "?"       | "neutral"
}

type Term =
  | ip4(Sign, Host, HostBits)
  | a(Sign, Host, Repeats)
  | mx(Sign, Host)
  | include(Sign, Domain)
  | include_next(Sign)  // This can't loop, so it makes for deeper checks.
  | all(Sign)
  | exists

data Record { terms: List<Term>, redirect: Domain? }

// The domain after the last record has none, so an include of it is broken.
fn zone_lines(records: [Record]) -> List<Text> {
  var lines = List<Text>()
  for domain, record in records {
    terms = record.terms.map(term => match term {
      :ip4(sign, host, bits) => "{sign.text}ip4:0.0.0.{host}/{32 - bits}"
      :a(sign, host, repeats) => "{sign.text}a:h{host}.test ".repeat(repeats)
      :mx(sign, host) => "{sign.text}mx:m{host}.test"
      :include(sign, target) => "{sign.text}include:d{target}.test"
      :include_next(sign) => "{sign.text}include:d{domain + 1}.test"
      :all(sign) => "{sign.text}all"
      :exists => "exists:e.test"
    })

    redirect = record.redirect.map(target => "redirect=d{target}.test") else ""
    lines.push("d{domain}.test {redirect} {terms.join(" ")}")
  }

  for host in 0..8 {
    lines.append(["h{host}.test A 0.0.0.{host}", "m{host}.test MX 1 h{host}.test"])
  }

  lines
}

type Stop = out_of_lookups | broken | undecided

fn spend(edit lookups: Int) {
  lookups += 1
  if lookups > 10 { fail Stop.out_of_lookups }
}

fn follow(records: [Record], domain: Int, ip: Int, edit lookups: Int) -> Text fails Stop {
  spend(edit lookups)
  if domain >= records.size { fail Stop.broken }
  check_host(records, domain, ip, edit lookups)
}

// Like a real receiver, this doesn't look for loops. It goes round until its lookups run out.
fn check_host(records: [Record], domain: Int, ip: Int, edit lookups: Int) -> Text fails Stop {
  for term in records[domain].terms {
    match term {
      :ip4(sign, host, bits) => if ip >> bits == host >> bits { return sign.result }
      :a(sign, host, repeats) => for _ in 0..repeats {
        spend(edit lookups)
        if ip == host { return sign.result }
      }
      :mx(sign, host) => {
        spend(edit lookups)
        if ip == host { return sign.result }
      }
      :include(sign, target) => if follow(records, target, ip, edit lookups) == "pass" {
        return sign.result
      }
      :include_next(sign) => if follow(records, domain + 1, ip, edit lookups) == "pass" {
        return sign.result
      }
      :all(sign) => return sign.result
      :exists => {
        spend(edit lookups)
        fail Stop.undecided
      }
    }
  }

  target = records[domain].redirect else return "neutral"
  follow(records, target, ip, edit lookups)
}

test "each address is in one group, with the result that a plain receiver gives it" (
  records: [Record; 4],
) {
  gathered = policies_of(zone_lines(records).map(line => line[..]))
  groups = senders.groups(gathered)
  for ip in [0, 1, 2, 3, 4, 5, 6, 7, 8, 0xffff_ffff] {
    holders = groups.filter(
      group => group.spans.any(span => span.family == :v4 and span.first <= ip <= span.last)
    )
    expect holders.size == 1
    verdict = holders[0].fate.verdict
    var lookups = 0
    expected = check_host(records, 0, ip, edit lookups) catch stop { "{stop.name}" }
    if verdict.outcome is :in_loop {
      expect expected == "out_of_lookups"
      continue
    }

    expect verdict.lookups == lookups
    expect expected == match verdict.outcome {
      :matched(qualifier) => qualifier.label
      :no_match => "neutral"
      :out_of_lookups => "out_of_lookups"
      :broken => "broken"
      :undecided => "undecided"
      :in_loop | :invalid => "neither is expected here"
    }
  }
}
