SPF report for example.com
  Reading the whole policy takes at least 12 lookups. A receiver allows 10.
  2 ranges of authorized senders run out of lookups.
  Found 1 broken include or redirect.

Expanded policy (lookups are numbered, with ! past the budget)
      example.com
   1    mx  = 192.0.2.25
   2    include:office.example
   3      include:v4.office.example
            ip4:198.51.100.0/25
            ~all
   4      include:v6.office.example
            ip6:2001:db8:1::/48
            ~all
          ~all
   5    include:crm.example
   6      a:out.crm.example  = 203.0.113.7
   7      include:office.example
   8        include:v4.office.example
              ip4:198.51.100.0/25
              ~all
   9        include:v6.office.example
              ip6:2001:db8:1::/48
              ~all
            ~all
          ~all
  10    include:news.example
          ip4:203.0.113.64/27
  11!     redirect=bulk.example
            ip4:203.0.113.128/25
            ip6:2001:db8:2::/48
            ~all
  12!   include:old-host.example  [broken]
        -all

Broken includes and redirects
  example.com -> include:old-host.example
      old-host.example has no SPF record in the file

Authorized senders that run out of lookups
  203.0.113.128/25
  2001:db8:2::/48
      permerror: out of lookups at example.com -> include:news.example -> redirect=bulk.example
      with more lookups: pass after 11 lookups, by example.com -> include:news.example -> redirect=bulk.example

Other addresses that run out of lookups
  every IPv4 address that isn't in another range of this report (6 ranges)
  every IPv6 address that isn't in another range of this report (2 ranges)
      permerror: out of lookups at example.com -> include:news.example -> redirect=bulk.example
      with more lookups: permerror: no policy to read at example.com -> include:old-host.example

Addresses that get an answer within the budget
  192.0.2.25
      pass after 1 lookup, by example.com -> mx
  198.51.100.0/25
      pass after 3 lookups, by example.com -> include:office.example -> include:v4.office.example
  2001:db8:1::/48
      pass after 4 lookups, by example.com -> include:office.example -> include:v6.office.example
  203.0.113.7
      pass after 6 lookups, by example.com -> include:crm.example -> a:out.crm.example
  203.0.113.64/27
      pass after 10 lookups, by example.com -> include:news.example
