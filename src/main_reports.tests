// Whole reports, to the letter. Registers know a change by its title, so none may be reworded.
import server/scenarios { write_file }
import ./main_helpers { letter, report_on, with_tool }

const book = """
  Policy,Client
  MOT-1001,Acme Deliveries
  MOT-1002,Birch Taxis
  HOM-2002,Priya Shah
  LIA-3003,Bolt Builders

  """

test "a request in base64 is found again in an HTML quote and in an attached message"
    with scenarios {
  with_tool(() => {
    write_file("book", book)
    mailbox = letter(
      "4 Jan 2027",
      "UGxlYXNlIGFkZCBBQjEyIENERSB0byBNT1QtMTAwMSBmcm9tIDEgRmVicnVhcnku",
      "Van",
      headers: "Content-Transfer-Encoding: base64\n",
    )
      + letter(
        "5 Jan 2027",
        "<p>Any news?</p><blockquote><p>Please add AB12 CDE to MOT-1001 from 1 February.</p></blockquote>",
        "Re: Van",
        headers: "Content-Type: text/html\n",
      )
      + letter(
        "6 Jan 2027",
        "--b\nContent-Type: text/plain\n\nFYI\n--b\nContent-Type: message/rfc822\n\n"
          + "Subject: Van\n\nPlease add AB12 CDE to MOT-1001 from 1 February.\n--b--",
        "Fwd: Van",
        headers: "MIME-Version: 1.0\nContent-Type: multipart/mixed; boundary=b\n",
      )
    expect report_on(mailbox) == """
      Read 3 messages: 1 endorsement, 0 to look at.

      ENDORSEMENTS

      MOT-1001  add vehicle: AB12CDE
        Effective  2027-02-01, as asked
        Request    "Please add AB12 CDE to MOT-1001 from 1 February."
        First      #1  2027-01-04  ann@x  Van
        Quoted     #2  2027-01-05  ann@x  Re: Van
        Quoted     #3  2027-01-06  ann@x  Fwd: Van

      """
  })
}

test "a subject gives a request, a policy or a date, but not as an absence or an automatic reply"
    with scenarios {
  with_tool(() => {
    write_file("book", book)
    mailbox = letter("4 Jan 2027", "Thanks", "Please add AB12 CDE to mot 1001")
      + letter("5 Jan 2027", "Please add XY34 ZZZ.", "MOT1001 van from 1 March")
      + letter("6 Jan 2027", "Please add Lee Wu as a driver.", "MOT-1002, I'm away from 5 March")
      + letter(
        "7 Jan 2027",
        "I'm out of the office.",
        "Automatic reply: Please add LM56 NOP to MOT-1001",
      )
    expect report_on(mailbox) == """
      Read 4 messages: 3 endorsements, 1 to look at.

      ENDORSEMENTS

      MOT-1001  add vehicle: AB12CDE
        Effective  2027-01-04, the date of the first message
        Request    "Please add AB12 CDE to mot 1001"
        First      #1  2027-01-04  ann@x  Please add AB12 CDE to mot 1001

      MOT-1001  add vehicle: XY34ZZZ
        Effective  2027-03-01, as asked
        Request    "Please add XY34 ZZZ."
        First      #2  2027-01-05  ann@x  MOT1001 van from 1 March

      MOT-1002  add driver: lee wu
        Effective  2027-01-06, the date of the first message
        Request    "Please add Lee Wu as a driver."
        First      #3  2027-01-06  ann@x  MOT-1002, I'm away from 5 March

      TO LOOK AT

      #4  2027-01-07  ann@x  Automatic reply: Please add LM56 NOP to MOT-1001
        No request was found in it.

      """
  })
}

test "a request takes its vehicle, its value or its driver from the sentence beside it"
    with scenarios {
  with_tool(() => {
    write_file("book", book)
    mailbox = letter(
      "4 Jan 2027",
      "We've bought a van, AB12 CDE. Please add it to MOT-1001 from 1 March.",
    )
      + letter("5 Jan 2027", "Please change the renewal date on HOM-2002. It should be 1 April.")
      + letter("6 Jan 2027", "Please add a driver to MOT-1002. She is Jo Roe.")
      + letter(
        "7 Jan 2027",
        "Please raise the indemnity period on LIA-3003. We need 24 months from 1 February.",
      )
    expect report_on(mailbox) == """
      Read 4 messages: 4 endorsements, 0 to look at.

      ENDORSEMENTS

      HOM-2002  change: renewal 2027-04-01
        Effective  2027-01-05, the date of the first message
        Request    "Please change the renewal date on HOM-2002. It should be 1 April."
        First      #2  2027-01-05  ann@x  Change

      LIA-3003  raise: indemnity period 24 months
        Effective  2027-02-01, as asked
        Request    "Please raise the indemnity period on LIA-3003. We need 24 months from 1 February."
        First      #4  2027-01-07  ann@x  Change

      MOT-1001  add vehicle: AB12CDE
        Effective  2027-03-01, as asked
        Request    "We've bought a van, AB12 CDE. Please add it to MOT-1001 from 1 March."
        First      #1  2027-01-04  ann@x  Change

      MOT-1002  add driver: she jo roe
        Effective  2027-01-06, the date of the first message
        Request    "Please add a driver to MOT-1002. She is Jo Roe."
        First      #3  2027-01-06  ann@x  Change

      """
  })
}

test "another next sentence is pointed out once in quotes, and is shown within one message"
    with scenarios {
  with_tool(() => {
    write_file("book", book)
    mailbox = letter("4 Jan 2027", "Please add another driver to MOT-1001. He is Tom Roe.")
      + letter("5 Jan 2027", "> Please add another driver to MOT-1001. He is Tom Roe.")
      + letter("6 Jan 2027", "> Please add another driver to MOT-1001. She is Jo Bolt.")
      + letter("7 Jan 2027", "> Please add another driver to MOT-1001. She is Jo Bolt.")
      + letter(
        "8 Jan 2027",
        "Please add another driver to MOT-1002. He is Tom Roe.\n\nPlease add another driver to MOT-1002. She is Jo Bolt.",
      )
    expect report_on(mailbox) == """
      Read 5 messages: 2 endorsements, 1 to look at.

      ENDORSEMENTS

      MOT-1001  add driver: another
        Effective  2027-01-04, the date of the first message
        Request    "Please add another driver to MOT-1001."
        First      #1  2027-01-04  ann@x  Change
        Quoted     #2  2027-01-05  ann@x  Change
        Quoted     #3  2027-01-06  ann@x  Change
        Quoted     #4  2027-01-07  ann@x  Change
        Check      #3 may be a different change: "She is Jo Bolt."

      MOT-1002  add driver: another
        Effective  2027-01-08, the date of the first message
        Request    "Please add another driver to MOT-1002."
        First      #5  2027-01-08  ann@x  Change
        Check      #5 is listed under TO LOOK AT.

      TO LOOK AT

      #5  2027-01-08  ann@x  Change
        May ask for something that isn't listed: "Please add another driver to MOT-1002. She is Jo Bolt."

      """
  })
}

test "another birth date is pointed out once in quotes, again in a resend, and within one message"
    with scenarios {
  with_tool(() => {
    write_file("book", book)
    mailbox = letter(
      "4 Jan 2027",
      "Please add John Smith, born 12 March 1960, as a driver on MOT-1001.",
    )
      + letter("5 Jan 2027", "> Please add John Smith, born 4 June 1995, as a driver on MOT-1001.")
      + letter("6 Jan 2027", "> Please add John Smith, born 4 June 1995, as a driver on MOT-1001.")
      + letter("7 Jan 2027", "Please add John Smith, born 4 June 1995, as a driver on MOT-1001.")
      + letter(
        "8 Jan 2027",
        "Please add John Smith, born 12 March 1960, as a driver on MOT-1002.\n\nPlease add John Smith, born 4 June 1995, as a driver on MOT-1002.",
      )
    expect report_on(mailbox) == """
      Read 5 messages: 2 endorsements, 1 to look at.

      ENDORSEMENTS

      MOT-1001  add driver: john smith
        Effective  2027-01-04, the date of the first message
        Request    "Please add John Smith, born 12 March 1960, as a driver on MOT-1001."
        First      #1  2027-01-04  ann@x  Change
        Quoted     #2  2027-01-05  ann@x  Change
        Quoted     #3  2027-01-06  ann@x  Change
        Resent     #4  2027-01-07  ann@x  Change
        Check      #2 may be a different change: "Please add John Smith, born 4 June 1995, as a driver on MOT-1001."
        Check      #4 may be a different change: "Please add John Smith, born 4 June 1995, as a driver on MOT-1001."

      MOT-1002  add driver: john smith
        Effective  2027-01-08, the date of the first message
        Request    "Please add John Smith, born 12 March 1960, as a driver on MOT-1002."
        First      #5  2027-01-08  ann@x  Change
        Check      #5 is listed under TO LOOK AT.

      TO LOOK AT

      #5  2027-01-08  ann@x  Change
        May ask for something that isn't listed: "Please add John Smith, born 4 June 1995, as a driver on MOT-1002."

      """
  })
}

test "a resend may have two Check lines, and a request with no details has one" with scenarios {
  with_tool(() => {
    write_file("book", book)
    mailbox = letter("4 Jan 2027", "Please add AB12 CDE to MOT-1001.")
      + letter("5 Jan 2027", "Please remove AB12 CDE from MOT-1001.")
      + letter("6 Jan 2027", "Please add AB12 CDE to MOT-1001 from renewal.")
      + letter("7 Jan 2027", "Please add a vehicle to MOT-1002.")
    expect report_on(mailbox) == """
      Read 4 messages: 3 endorsements, 0 to look at.

      ENDORSEMENTS

      MOT-1001  add vehicle: AB12CDE
        Effective  2027-01-04, the date of the first message
        Request    "Please add AB12 CDE to MOT-1001."
        First      #1  2027-01-04  ann@x  Change
        Resent     #3  2027-01-06  ann@x  Change
        Check      #3 asks for a date that's unclear.
        Check      #3 may be a new request, as it follows the change in #2.

      MOT-1001  remove vehicle: AB12CDE
        Effective  2027-01-05, the date of the first message
        Request    "Please remove AB12 CDE from MOT-1001."
        First      #2  2027-01-05  ann@x  Change

      MOT-1002  add vehicle
        Effective  2027-01-07, the date of the first message
        Request    "Please add a vehicle to MOT-1002."
        First      #4  2027-01-07  ann@x  Change
        Check      The request gives no details, so the messages may not all mean the same change.

      """
  })
}

test "a vague reminder and two requests with no clear policy are shown" with scenarios {
  with_tool(() => {
    write_file("book", book)
    mailbox = letter(
      "4 Jan 2027",
      "Please add our Ford Transit AB12 CDE to MOT-1001 from 1 February.",
      "Van",
    )
      + letter(
        "5 Jan 2027",
        "Could you add the Transit?\n\n> Please add our Ford Transit AB12 CDE to MOT-1001 from 1 February.",
        "Re: Van",
      )
      + letter("6 Jan 2027", "Please add Jo Roe to MOT-1001 and Al Bolt to MOT-1002.")
      + letter("7 Jan 2027", "Please add XY34 ZZZ to FLT-7788.", "MOT-1001")
    expect report_on(mailbox) == """
      Read 4 messages: 1 endorsement, 3 to look at.

      ENDORSEMENTS

      MOT-1001  add vehicle: AB12CDE
        Effective  2027-02-01, as asked
        Request    "Please add our Ford Transit AB12 CDE to MOT-1001 from 1 February."
        First      #1  2027-01-04  ann@x  Van
        Quoted     #2  2027-01-05  ann@x  Re: Van
        Check      #2 is listed under TO LOOK AT.

      TO LOOK AT

      #2  2027-01-05  ann@x  Re: Van
        May ask for something that isn't listed: "Could you add the Transit?"

      #3  2027-01-06  ann@x  Change
        Asks for a change, but its policy is unclear: "Please add Jo Roe to MOT-1001 and Al Bolt to MOT-1002."

      #4  2027-01-07  ann@x  MOT-1001
        Asks for a change, but its policy is unclear: "Please add XY34 ZZZ to FLT-7788."

      """
  })
}

test "a change's title has its currency, the order of its values and both registrations"
    with scenarios {
  with_tool(() => {
    write_file("book", book)
    mailbox = letter("4 Jan 2027", "Please change the excess on HOM-2002 to $500.")
      + letter("5 Jan 2027", "Please change the excess on MOT-1001 to £250 from £500.")
      + letter("6 Jan 2027", "Please replace AB12 CDE with XY34 ZZZ on MOT-1002 from 1 March.")
    expect report_on(mailbox) == """
      Read 3 messages: 3 endorsements, 0 to look at.

      ENDORSEMENTS

      HOM-2002  change excess (in $): 500
        Effective  2027-01-04, the date of the first message
        Request    "Please change the excess on HOM-2002 to $500."
        First      #1  2027-01-04  ann@x  Change

      MOT-1001  change excess (old value last): 250 500
        Effective  2027-01-05, the date of the first message
        Request    "Please change the excess on MOT-1001 to £250 from £500."
        First      #2  2027-01-05  ann@x  Change

      MOT-1002  replace: AB12CDE XY34ZZZ
        Effective  2027-03-01, as asked
        Request    "Please replace AB12 CDE with XY34 ZZZ on MOT-1002 from 1 March."
        First      #3  2027-01-06  ann@x  Change

      """
  })
}
