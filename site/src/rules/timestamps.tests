test without_timestamp {
  "[<time>]at a.B.c(B.java:1)"              => "at a.B.c(B.java:1)"
  "Jan  8 <time> ERROR |    Caused by: a.B" => "    Caused by: a.B"
  "••••••••T021407Z   [cause]: Error"       => "   [cause]: Error"
  "<time> ---> IBM.DB2Exception: at <time>" => " ---> IBM.DB2Exception: at <time>"
  "[12.5]_csv.Error: bad"                   => "_csv.Error: bad"
  "<time> Marlow.May.Sun"                   => " Marlow.May.Sun"
  "web-1 [<time>]KeyError"                  => "web-1 [<time>] KeyError"
  "8 January 2027 at <time>   at 12 (a.js)" => "   at 12 (a.js)"
  "<time>"                                  => ""
}
