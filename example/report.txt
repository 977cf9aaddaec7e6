Read 6 messages: 2 endorsements, 2 to look at.

ENDORSEMENTS

HOM-2002  change address: 12 high street leeds LS14AB
  Effective  2027-01-05, the date of the first message
  Request    "We have moved to 12 High St, Leeds LS1 4AB. Could you update our address?"
  First      #2  2027-01-05  priya@home.example  HOM 2002

MOT-1001  add vehicle: AB12CDE
  Effective  2027-02-01, as asked
  Request    "Please add our Ford Transit AB12 CDE to policy MOT-1001 from 1 February."
  First      #1  2027-01-04  ann@acme.example  New van
  Quoted     #3  2027-01-06  ann@acme.example  Re: New van
  Resent     #4  2027-01-08  ann@acme.example  Van
  Check      #4 asks for 2027-02-08 instead.

TO LOOK AT

#5  2027-01-11  jo@bolt.example  Fwd: Limit
  Quotes a request on LIA-3003 that no earlier message makes: "Please raise the limit on LIA-3003 to £5m."

#6  2027-01-12  kim@cafe.example  Driver
  Names no policy on the book.
  Asks for a change, but its policy is unclear: "Please add Lee Wu as a driver on MOT-1010."
