; A company that has added one mail service too many.
$ORIGIN example.com.
@      TXT  ( "v=spf1 mx include:office.example include:crm.example"
              " include:news.example include:old-host.example -all" )
@      MX   10 mail
mail   A    192.0.2.25

; Lines from dig can be added as they are.
office.example.     300 IN TXT "v=spf1 include:v4.office.example include:v6.office.example ~all"
v4.office.example.  300 IN TXT "v=spf1 ip4:198.51.100.0/25 ~all"
v6.office.example.  300 IN TXT "v=spf1 ip6:2001:db8:1::/48 ~all"
crm.example.        300 IN TXT "v=spf1 a:out.crm.example include:office.example ~all"
out.crm.example.    300 IN A   203.0.113.7
news.example.       300 IN TXT "v=spf1 ip4:203.0.113.64/27 redirect=bulk.example"
bulk.example.       300 IN TXT "v=spf1 ip4:203.0.113.128/25 ip6:2001:db8:2::/48 ~all"
